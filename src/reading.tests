import ./samples { cells, positions, rows_of }

fn expect_standings(row: Str, state: App) {
  poem = state.game.chain
  expect cells(row, 0, 29) == if state.game.is_over() { outcome(poem.leaders()) } else { "" }
  entries = cells(row, 29, 80).split_text(" · ").map(entry => Text(entry))
  expect entries.sorted() == Seat.all.map(seat => "{seat.title} {poem.points_of(seat)}").sorted()
  expect row.words().filter_map(word => word.to_int()).reversed().is_sorted()
}

// Each verse has its poet, its lines beside their cards' themes, and its own reason.
fn expect_verse(rows: [Text], poem: Chain, at: Size) {
  verse = poem.verses[at]
  expect cells(rows[0], 60, 80) == verse.signature()
  for number, card in verse.cards {
    expect cells(rows[number], 0, 45) == words.lines_of(verse.cards)[number]
    expect cells(rows[number], 45, 60) == "{card.first.title()} {card.second.title()}"
  }

  reason = if at == 0 { "" } else { "{poem.reason_at(at)}" }
  expect rows[verse.cards.size..].join(" ") == reason
}

fn mark_before(state: App, at: Size) -> Text {
  verses = state.game.chain.verses
  number = verses[at].cup?.number else return ""
  if verses[..at].any(verse => verse.cup?.number == number) { return "" }
  "Cup {number}: {state.game.topics[number - 1].title()}"
}

fn expect_page(state: App, first: Size) {
  poem = state.game.chain
  rows = rows_of((edit frame) => draw(edit frame, state))
  expect_standings(rows[1], state)
  end = min(first + 3, poem.verses.size)
  expect rows[2].contains(" Verses {first + 1} to {end} of {poem.verses.size} ")
  var row = 3
  for at in first..end {
    expect rows[row].replace("─", "").trim() == mark_before(state, at)
    size = rows[row + 1..].find_where(each => each.is_empty() or each.starts_with("─"))
      else panic("the page has no end")
    expect_verse(rows[row + 1..row + 1 + size], poem, at)
    row += 1 + size
  }

  // The last row before the keys is kept for a notice.
  expect row <= 22 and rows[row..].all(each => each.is_empty())
}

test "an unfinished poem opens at its end, with everyone's own score" (seed: u32) {
  var all = positions(seed)
  for edit state in all {
    if state.game.is_over() { break }
    state.toggle(:poem)
    expect_page(state, max(state.game.chain.verses.size - 3, 0))
  }
}

test "a finished poem can be read from its beginning, a verse at a time" (seed: u32) {
  var all = positions(seed)
  var state = all.pop() else panic("there's no game")
  for first in 0..state.game.chain.verses.size {
    expect_page(state, min(first, max(state.game.chain.verses.size - 3, 0)))
    state.scroll(1)
  }
}

test "your name is in gold, and no other poet's is" {
  for state in positions(1) {
    poem = state.game.chain
    var frame = Frame.new((80, 5))
    _ = draw_verse(edit frame, 0, poem, poem.verses.size - 1)
    gold = frame.runs()[0].filter(each => each.style == paint.gold).map(each => each.text)
    expect gold.join("") == if poem.last().author == :you { "You" } else { "" }
  }
}
