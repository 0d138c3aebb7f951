// The colors, and the pieces that the screens are drawn from.
import extra/tui { Frame, Run, Style }
import ./cards { Card, Theme }
import ./chain { Chain }
import ./game { Game, cups }
import ./link { has_theme }
import ./score { Reason }

// Every screen is laid out for this size.
pub const width = 80
pub const height = 24

// Text keeps the terminal's own color, and the others are mid tones, so that both a dark and a
// light background work.
pub const plain = Style {}
pub const strong = Style { bold: true }
pub const verse = Style { italic: true }
pub const faint = Style { color: :numbered(244) }
pub const water = Style { color: :numbered(74) }
pub const gold = Style { color: :numbered(172), bold: true }
pub const lacquer = Style { color: :numbered(167), bold: true }
pub const open = Style { color: :numbered(35), bold: true }
pub const stale = Style { color: :numbered(167) }

const card_width = 16

// This marks the present topic, and the cards that have it.
pub const topic_mark = "★"

pub fn run(text: Str, style: Style = plain) -> Run { Run { text, style } }

pub fn put_right(edit frame: Frame, row: Int, text: Str, style: Style) {
  frame.put(width - tui.display_width(text), row, text, style)
}

// Draws a line across the screen, with `title` set into it.
pub fn rule(edit frame: Frame, row: Int, title: Str, style: Style) {
  frame.put(0, row, "─".repeat(width), faint)
  frame.put(2, row, " {title} ", style)
}

// Every page says which cup this is, and of which deal.
pub fn heading(current: Game, deal_title: Str) -> Text {
  "Cup {current.cup} of {cups} · {deal_title}"
}

// Lists keys on the bottom row.
pub fn key_help(edit frame: Frame, keys: [(Str, Str)]) {
  runs = keys.flat_map(((key, action)) => [run(key, gold), run(" {action}  ", faint)])
  frame.put_row(0, frame.rows - 1, runs)
}

// The garden has other things to say beside a reason's second row, so that ends by this column.
pub const second_row_width = 51

// A long reason goes on to a second row. It breaks before a term, or if that would leave too much,
// between two words.
pub fn reason_rows(reason: Reason) -> List<Text> {
  text = "{reason}"
  if text.size <= width { return [text] }
  fits = text[..width + 1]
  (head, _) = fits.cut_last('+')
  between_words = fits.find_last(' ') else panic("a reason has many words")
  at = if text.size - head.size <= second_row_width { head.size - 1 } else { between_words }
  [text[..at], text[at + 1..]]
}

// Returns the row after the last one that it drew on.
pub fn put_reason(edit frame: Frame, row: Int, reason: Reason, style: Style) -> Int {
  rows = reason_rows(reason)
  for at, text in rows { frame.put(0, row + at, text, style) }
  row + rows.size
}

// What a theme would do in the next verse.
pub table Standing | style: Style {
  links            | open
  avoid            | stale
  fresh            | plain
}

pub fn standing(theme: Theme, poem: Chain) -> Standing {
  if has_theme(poem.before_last(), theme) { return :avoid }
  if has_theme(poem.last().cards, theme) { :links } else { :fresh }
}

// `key` goes before a card's title, and `note` under its themes.
pub data Edge { key: Text = "", note: Text = "", style: Style = faint }

// Draws a card three rows high, in one of the five slots across the screen.
pub fn card(edit frame: Frame, slot: Int, row: Int, image: Card, edge: Edge, current: Game) {
  column = slot * card_width
  (first, second) = (standing(image.first, current.chain), standing(image.second, current.chain))
  frame.put_row(column, row, [
    run("╭", edge.style),
    run(if edge.key.is_empty() { "" } else { "{edge.key} " }, gold),
    run(image.title(), strong),
  ])

  frame.put_row(column, row + 1, [
    run("│", edge.style),
    run(image.first.title(), first.style),
    run(" "),
    run(image.second.title(), second.style),
    run(if image.has(current.topic()) { " {topic_mark}" } else { "" }, gold),
  ])

  frame.put(column, row + 2, "╰{"─".repeat(card_width - 2)}", edge.style)
  if not edge.note.is_empty() { frame.put(column + 1, row + 2, "{edge.note} ", edge.style) }

  // The word says the same as the colors, for a terminal that has none.
  overall = if first is :avoid or second is :fresh { first } else { second }
  if overall is not :fresh {
    frame.put(column + 10, row + 2, " {overall.name}", overall.style)
  }
}
