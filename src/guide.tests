import ./samples { expect_marks, on_cards, positions, rows_of }

test "each rival's own hand is shown under their name" (seed: u32) {
  for state in positions(seed) {
    rows = rows_of((edit frame) => draw_rivals(edit frame, state.game))
    for seat in [Seat.komachi, :narihira, :shonagon] {
      at = rows.find_where(row => row.contains(seat.title)) else panic("a rival is missing")
      expect on_cards(rows[at + 2]) == state.game.poet(seat).hand.map(card => card.title())
      expect_marks(rows[at + 3], state.game.poet(seat).hand, state.game.topics[state.game.cup - 1])
    }
  }
}

test "the rules fit the screen, and give the real numbers" {
  points = rows_of((edit frame) => draw_points(edit frame))
  page = (rows_of((edit frame) => draw_rules(edit frame)) + points).join("\n")
  expect points[22].is_empty()
  for phrase in [
    "5 cups",
    "takes 6 breaths",
    "hold 5",
    "3  link",
    "2  flow",
    "1  fresh",
    "5  topic",
    "link points a second time",
    "scores 15 or more",
  ] {
    expect page.contains(phrase)
  }
}

test "the rules say how to drink and that you needn't draft, and leave a row for a notice" {
  rows = rows_of((edit frame) => draw_rules(edit frame))
  expect rows.any(row => row.contains("press x to drink the cup"))
  expect rows.any(row => row.contains("recite without taking a card"))
  expect rows[22].is_empty()
}
