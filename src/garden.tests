import ./chain { first_cup }
import ./cards { Season }
import ./deal_name { DealName }
import ./samples {
  cells, expect_marks, notes_on_cards, on_cards, positions, reason_on, rows_of, your_topic,
}

test describe {
  Deed {}                                    => ""
  Deed { took: :owl }                        => "took Owl"
  Deed { took: :owl, is_aimed_at_you: true } => "took Owl, eyeing you"
  Deed { took: :owl, outcome: :recited(9) }  => "took Owl, recited +9"
  Deed { outcome: :recited(12) }             => "recited +12"
  Deed { took: :owl, outcome: :drank }       => "took Owl, drank the cup"
}

test "whatever a poet did, with whichever card, it fits on their row" {
  // No verse scores more than five links in measure, a flow, a fresh theme and the topic.
  outcome = each(app.Outcome.waited, :recited(38), :drank)
  is_aimed_at_you = each(false, true)
  for took in Card.all {
    expect deed_column + describe(Deed { took, outcome, is_aimed_at_you }).size <= 80
  }
}

test "a poet's row tells every part of any deed" {
  (outcome, answer) = each((app.Outcome.waited, ""), (:recited(38), "+38"), (:drank, "drank"))
  is_aimed_at_you = each(false, true)
  dealt = App.new(1)
  for at in 0..=Card.all.size {
    took = Card.all.get(at)  // The last is none.
    state = app.with_every_deed(dealt, Deed { took, outcome, is_aimed_at_you })
    row = rows_of((edit frame) => draw_poet(edit frame, 0, state, :shonagon, 0))[0]
    expect row.contains("eyeing you") == is_aimed_at_you
    expect row.contains(answer) and row.contains("6 breaths") and row.contains(cup_picture)
    if took is some(card) { expect row.contains(card.title()) }
  }
}

fn themes_of(verse: [Card]) -> List<Theme> {
  Theme.all.filter(theme => verse.any(card => card.has(theme)))
}

fn expect_verse(rows: [Text], from: Size, heading: Str, verse: Verse) {
  shown = rows[..4].map(row => cells(row, from, from + 40)).filter(line => not line.is_empty())
  expect shown[0] == "{heading} · {verse.signature()}"
  expect shown[1..] == words.lines_of(verse.cards)
}

fn expect_chain(rows: [Text], poem: Chain, is_over: Bool) {
  count = poem.verses.size
  last = poem.verses[count - 1]
  var stale = List<Theme>()
  if count == 1 {
    expect cells(rows[0], 0, 40) == "Nothing to leave behind yet"
  } else {
    stale = themes_of(poem.verses[count - 2].cards)
    expect_verse(
      rows,
      0,
      if is_over { "Before last" } else { "Leave behind" },
      poem.verses[count - 2],
    )
    expect reason_on(rows[5..]) == "{poem.reason_at(count - 1)}"
  }

  expect cells(rows[4], 0, 40) == stale.map(theme => theme.title()).join(" ")
  expect_verse(rows, 40, if is_over { "Last verse" } else { "Link to" }, last)
  final_image = last.cards[last.cards.size - 1]
  open = themes_of(last.cards).filter(theme => not stale.has(theme))
  marked = open.map(theme => theme.title() + if final_image.has(theme) { "~" } else { "" })
  expect cells(rows[4], 40, 80) == marked.join(" ")
}

fn expect_poet(row: Str, state: App, seat: Seat) {
  poet = state.game.poet(seat)
  marker = if state.game.turn() == seat { "▸ " } else { "" }
  expect cells(row, 0, 11) == "{marker}{seat.title}"
  expect cells(row, 11, 14).to_int() == state.game.chain.points_of(seat)
  expect cells(row, 35, 80) == describe(state.deeds[Int(seat)])
  if poet.has_answered {
    expect cells(row, 24, 35) == "answered" and not row.contains(`\_/`)
  } else {
    left = 6 - poet.spent
    expect cells(row, 24, 35) == left.with_noun("breath", "breaths")
    expect cells(row, 15 + left, 18 + left) == `\_/`
  }
}

fn expect_stream(rows: [Text], state: App) {
  you = state.game.poet(:you)
  titles = state.game.stream.map(card => card.title())
  if state.game.is_over() {
    expect on_cards(rows[8]) == titles
    return
  }

  for place, title in titles {
    is_too_far = not you.has_answered and you.spent + place >= 6
    expect on_cards(rows[8])[place] == if is_too_far { title } else { "{place + 1} {title}" }
    expect notes_on_cards(rows[10])[place]
      == if state.reaching_for == place {
        "taking"
      } else if is_too_far {
        "too far"
      } else {
        (place + 1).with_noun("breath", "breaths")
      }
  }
}

// The prompt only asks for what the game would accept.
fn expect_prompt(row: Str, state: App) {
  (current, is_free) = (state.game, state.reaching_for is none)
  has_time = current.poet(:you).spent < 6
  expect row.contains("Take ") == (is_free and has_time and current.may_draft(:you))
  expect row.contains("drink") == (current.turn() == :you and not has_time)
  expect row.contains("let go") == not is_free
  expect row.contains(" {prompt(state)} ")
}

fn expect_topics(rows: [Text], state: App) {
  (current, verses) = (state.game, state.game.chain.verses)
  expect rows[6].ends_with(" Cup {current.cup} of 5 · deal {state.deal_name.seed}")
  expect rows[7].starts_with("near ") and rows[7].ends_with(" upstream") and rows[7].count("★") == 1
  for at, topic in current.topics {
    mark = if at + 1 == current.cup { "★" } else { "" }
    expect rows[7].contains(" {at + 1} {topic.title()} {mark}")
  }

  present = current.topics[current.cup - 1]
  expect_marks(rows[9], current.stream, present)
  expect_marks(rows[17], current.poet(:you).hand, present)
  is_barred = verses.size > 1 and themes_of(verses[verses.size - 2].cards).has(present)
  expect rows[15].ends_with(" {present.title()} is barred") == (is_barred and not current.is_over())
}

fn expect_hand(rows: [Text], state: App) {
  hand = state.game.poet(:you).hand
  expect on_cards(rows[16]).size == hand.size
  if state.game.is_over() {
    expect on_cards(rows[16]) == hand.map(card => card.title())
    return
  }

  for slot, card in hand {
    expect on_cards(rows[16])[slot] == "{"abcde"[slot..slot + 1]} {card.title()}"
    note = if state.verse.find(card) is some(at) { "line {at + 1}" } else { "" }
    expect notes_on_cards(rows[18])[slot] == note
  }

  if not state.verse.is_empty() {
    reason = score.reason_for(state.verse, state.game.chain.last().cards, your_topic(state.game))
    expect reason_on(rows[21..]) == "{reason}"
  }

  cards = if state.game.chain.last().cards.size == 3 { 2 } else { 3 }
  expect cells(rows[22], paint.second_row_width, 80) == "{cards} cards would be in measure"
}

test "all through a game, the garden fits the screen and agrees with the game" (seed: u32) {
  for state in positions(seed) {
    rows = rows_of((edit frame) => draw(edit frame, state, 0))
    expect_chain(rows, state.game.chain, state.game.is_over())
    expect_topics(rows, state)
    expect_stream(rows, state)
    for seat in Seat.all { expect_poet(rows[11 + Int(seat)], state, seat) }
    expect_prompt(rows[15], state)
    expect_hand(rows, state)
  }
}

test "every line of every card fits in its half of the screen" {
  for card in Card.all {
    // Three images use both the short line and the long one, and they're indented by two.
    for line in words.lines_of([card, card, card]) {
      expect 2 + line.size <= link_column and link_column + 2 + line.size <= 80
    }
  }
}

test "the longest name of a deal stays clear of a reason's second row, however long that is" {
  state = App.new(u32.max_value(), :spring)
  expect heading_beside(0, state) == "Cup 1 of 5 · deal 4294967295 in spring"
  for taken in 0..=paint.second_row_width {
    expect taken < 80 - heading_beside(taken, state).char_count()
  }
}

// Returns how many spaces would lie between the reason and the deal's whole name.
fn expect_name_beside_reason(state: App, season: Season) -> Int {
  poem = state.game.chain
  rows = rows_of((edit frame) => draw(edit frame, state, 0))
  (beside, some(name)) =
    rows[6].cut_text(" Cup {state.game.cup} of 5 · ") else panic("no deal is named")
  if poem.verses.size > 1 {
    expect "{rows[5]} {beside}".trim() == "{poem.reason_at(poem.verses.size - 1)}"
  }

  whole = "deal {state.deal_name.seed} in {season}"
  spaces = 80 - "{beside.trim()}Cup 1 of 5 · {whole}".char_count()
  expect name == if spaces > 0 { whole } else { "deal {state.deal_name.seed}" }
  spaces
}

test "every reason is whole beside the longest name of a deal" {
  for state in positions(u32.max_value(), :spring) { _ = expect_name_beside_reason(state, :spring) }
}

test "a deal's season is left out just while it would touch the reason" {
  // This reason's second row is "+ 2 fresh (Summer Memory) + 5 topic (Summer)".
  var poem = Chain.new([:hazy_moon, :petal_raft, :heron])
  poem.add(:you, [:empty_nest, :lost_bridge, :fireflies], chain.Cup { number: 1, topic: :summer })
  current = game.position(poem, [], :summer)
  seeds: [u32; 3] = [1_000_000, 10_000_000, 100_000_000]
  spaces = seeds.map(
    seed => expect_name_beside_reason(app.playing(current, DealName.new(seed, :spring)), :spring)
  )
  expect spaces == [1, 0, -1]
}

test "the longest list of themes to leave behind stays clear of those to link to" {
  var poem = Chain.new([:exile, :ginkgo_leaves, :fishing_boats])
  poem.add(:you, [:heron], first_cup)
  rows = rows_of((edit frame) => draw_chain(edit frame, 0, poem))
  expect rows[4] == "Autumn Night Water Travel Temple Memory Birds~"
}

test "gold marks whose turn it is, and red a cup that's about to arrive" (seed: u32) {
  for state in positions(seed) {
    for seat in Seat.all {
      var frame = Frame.new((80, 1))
      draw_poet(edit frame, 0, state, seat, 0)
      (runs, poet) = (frame.runs()[0], state.game.poet(seat))
      expect runs.any(each => each.style == paint.gold) == (state.game.turn() == seat)
      expect runs.any(each => each.style == paint.lacquer and each.text.contains("breath"))
        == (poet.spent >= 5 and not poet.has_answered)
    }
  }
}

test "a verse's fault stands out once you've tried to recite it" {
  var state = App.new(1)
  state.choose_card(1)
  has_tried = each(false, true)
  if has_tried { state.recite() }
  var frame = Frame.new((80, 24))
  draw(edit frame, state, 0)
  style = if has_tried { paint.lacquer } else { paint.stale }
  expect frame.runs()[21].has(run("It shares no theme with the last verse.", style))
}
