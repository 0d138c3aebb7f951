// The two pages for reference: the rules, and the rivals with their hands.
import extra/tui { Frame }
import ./chain { Seat }
import ./game { Game, breaths_per_cup, cups, hand_limit }
import ./paint
import ./score { flow_points, fresh_points, link_points }

data Section { heading: Text, lines: List<Text> }

const rules = [
  Section {
    heading: "The cup",
    lines: [
      "Four poets sit by a garden stream in Kyoto. {cups} cups float down in turn,",
      "and each takes {breaths_per_cup} breaths to reach you. Recite before it arrives, or",
      "press x to drink the cup and score nothing. The most points wins.",
    ],
  },
  Section {
    heading: "A turn",
    lines: [
      "Whoever has spent the fewest breaths goes next. Take a card from the",
      "stream, and then recite or wait. The nearest card costs 1 breath and",
      "the farthest 5. You can hold {hand_limit}, and you keep them for the next cup.",
      "You can also recite without taking a card.",
    ],
  },
  Section {
    heading: "A verse",
    lines: [
      "One to three cards, in order, of one season at most. It has to",
      "  share a theme with the last verse (cards marked \"links\"),",
      "  share none with the verse before that (cards marked \"avoid\"),",
      "  and bring a fresh theme, for the next poet.",
    ],
  },
  Section {
    heading: "Points",
    lines: [
      "{link_points}  link   for each theme shared with the last verse",
      "{flow_points}  flow   for each card that shares a theme with the card before it.",
      "          Your first follows the last verse's final card, marked ~",
      "{fresh_points}  fresh  for each theme that the last verse doesn't have",
    ],
  },
]

pub fn draw_rules(edit frame: Frame) {
  var row = 2
  for section in rules {
    frame.put(0, row, section.heading, paint.gold)
    for at, line in section.lines { frame.put(10, row + at, line, paint.plain) }
    row += section.lines.size + 1
  }

  frame.put(
    10,
    row,
    "A good verse scores 10 or more. Waiting helps, but the chain moves on.",
    paint.verse,
  )
}

const characters: [(Seat, Str); 3] = [
  (:komachi, "is patient, and waits for a fine verse"),
  (:narihira, "is hasty, and seldom waits"),
  (:shonagon, "is sharp, and will give up points to deny you"),
]

pub fn draw_rivals(edit frame: Frame, current: Game) {
  for at, (seat, character) in characters {
    row = 2 + 6 * at
    paint.rule(edit frame, row, "{seat.title} {character}", paint.strong)
    for slot, card in current.poet(seat).hand {
      paint.card(edit frame, slot, row + 2, card, paint.Edge {}, current)
    }
  }

  frame.put(
    0,
    20,
    "All hands lie face up, so they can see yours too. Nobody sees the deck.",
    paint.faint,
  )
}

expect rules.all(section => section.lines.all(line => 10 + line.size <= paint.width))
