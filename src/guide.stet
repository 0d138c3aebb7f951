// The pages for reference: the rules, the points, and the rivals with their hands.
import extra/tui { Frame }
import ./chain { Seat }
import ./game { Game, breaths_per_cup, cups, hand_limit }
import ./paint
import ./score { flow_points, fresh_points, link_points, topic_points }

data Section { heading: Text, lines: List<Text> }

const rules = [
  Section {
    heading: "The cup",
    lines: [
      "Four poets sit by a garden stream in Kyoto. {cups} cups float down in turn,",
      "and each takes {breaths_per_cup} breaths to reach you. Recite before it arrives, or",
      "press x to drink the cup and score nothing. The most points wins.",
    ],
  },
  Section {
    heading: "A turn",
    lines: [
      "Whoever has spent the fewest breaths goes next. Take a card from the",
      "stream, and then recite or wait. The nearest card costs 1 breath and",
      "the farthest 5. You can hold {hand_limit}, and you keep them for the next cup.",
      "You can also recite without taking a card.",
    ],
  },
  Section {
    heading: "A verse",
    lines: [
      "One to three cards, in order, of one season at most. It has to",
      "  share a theme with the last verse (cards marked \"links\"),",
      "  share none with the verse before that (cards marked \"avoid\"),",
      "  and bring a fresh theme, for the next poet.",
    ],
  },
  Section {
    heading: "The form",
    lines: [
      "Each cup has a topic, and {paint.topic_mark} marks the cards that have it. A verse",
      "earns more if it has the topic, and if it's in measure: two cards",
      "after a verse of three, or three after a verse of one or two.",
    ],
  },
]

const scoring = [
  Section {
    heading: "Points",
    lines: [
      "{link_points}  link     for each theme shared with the last verse",
      "   measure  the link points a second time, for a verse in measure",
      "{flow_points}  flow     for each card that shares a theme with the card before it.",
      "            Your first follows the last verse's final card, marked ~",
      "{fresh_points}  fresh    for each theme that the last verse doesn't have",
      "{topic_points}  topic    once, for a verse that has the topic of the cup it answers",
    ],
  },
  Section {
    heading: "Topics",
    lines: [
      "Cups 1, 3 and 5 carry the three seasons after the host's, and cups 2",
      "and 4 two other themes. You can see all five, so draft for later cups.",
      "Nobody has to use the topic. While it's in the verse before last, it's",
      "barred, and has to be left behind like any theme.",
    ],
  },
  Section {
    heading: "Measure",
    lines: [
      "Long and short alternate. Two cards are in measure after a verse of",
      "three, and three after a verse of one or two. A single line never is.",
      "The host's verse has three. A drunk cup or a new cup changes nothing.",
    ],
  },
]

pub fn draw_rules(edit frame: Frame) {
  draw_sections(edit frame, rules, "Press Space for the points, on the second page.")
}

pub fn draw_points(edit frame: Frame) {
  advice = "A good verse scores 15 or more. Waiting helps, but the chain moves on."
  draw_sections(edit frame, scoring, advice)
}

fn draw_sections(edit frame: Frame, sections: [Section], closing: Str) {
  var row = 2
  for section in sections {
    frame.put(0, row, section.heading, paint.gold)
    for at, line in section.lines { frame.put(10, row + at, line, paint.plain) }
    row += section.lines.size + 1
  }

  frame.put(10, row, closing, paint.verse)
}

const characters: [(Seat, Str); 3] = [
  (:komachi, "is patient, and waits for a fine verse"),
  (:narihira, "is hasty, and seldom waits"),
  (:shonagon, "is sharp, and will give up points to deny you"),
]

pub fn draw_rivals(edit frame: Frame, current: Game) {
  for at, (seat, character) in characters {
    row = 2 + 6 * at
    paint.rule(edit frame, row, "{seat.title} {character}", paint.strong)
    for slot, card in current.poet(seat).hand {
      paint.card(edit frame, slot, row + 2, card, paint.Edge {}, current)
    }
  }

  frame.put(
    0,
    20,
    "All hands lie face up, so they can see yours too. Nobody sees the deck.",
    paint.faint,
  )
}

expect rules.all(section => section.lines.all(line => 10 + line.char_count() <= paint.width))
