// The colors, and the pieces that the screens are drawn from.
import extra/tui { Frame, Run, Style }
import ./cards { Card }

// Text keeps the terminal's own color, and the others are mid tones, so that both a dark and a
// light background work.
pub const plain = Style {}
pub const strong = Style { bold: true }
pub const faint = Style { color: :numbered(244) }
pub const water = Style { color: :numbered(74) }

pub const card_width = 15

pub fn run(text: Str, style: Style = plain) -> Run { Run { text, style } }

// Draws a card four rows high, with `label` set into its top edge.
pub fn card(edit frame: Frame, column: Int, row: Int, image: Card, label: Str) {
  inner = card_width - 2
  frame.put(column, row, "╭{label}{"─".repeat(inner - label.char_count())}╮", water)
  for side in 1..=2 {
    frame.put(column, row + side, "│{" ".repeat(inner)}│", water)
  }

  frame.put(column, row + 3, "╰{"─".repeat(inner)}╯", water)
  frame.put(column + 1, row + 1, image.title(), strong)
  frame.put(column + 1, row + 2, "{image.first.title()} {image.second.title()}", plain)
}

test "every card's words fit inside its edges" {
  for image in Card.all {
    var frame = Frame.new((card_width, 4))
    card(edit frame, 0, 0, image, "")
    rows = frame.text().lines().map(line => Text(line))
    expect rows[1].ends_with("│") and rows[2].ends_with("│")
  }
}
