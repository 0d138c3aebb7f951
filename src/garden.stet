// The main screen. From the top, it has the last two verses, the topics, the stream, the four poets
// with their cups, and the player's hand.
import extra/tui { Frame, Run }
import ./app { App, Deed }
import ./cards { Card, Theme }
import ./chain { Chain, Seat, Verse }
import ./game { Game, breaths_per_cup, cost_of }
import ./keys { hand_keys }
import ./link { has_theme }
import ./paint { run }
import ./reading
import ./score
import ./words

const cup_picture = `\_/`
const ripples = "~  ~~   ≈ ~    ~~~  ~   ≈~  "

// Where the last verse begins. The longest line just fits on each side of it.
const link_column = 40

// Where the topics begin, on the water.
const topics_column = 7

// Where the parts of a poet's row begin. The longest deed ends at the edge of the screen.
const score_column = 11
const lane_column = 15
const breaths_column = 25
const deed_column = 35

// The ripples have moved `drift` cells downstream.
pub fn draw(edit frame: Frame, state: App, drift: Int) {
  // A tall terminal gets a blank row between the parts.
  gap = Int(frame.rows >= paint.height + 5)
  draw_chain(edit frame, gap, state.game.chain, state.game.is_over())
  draw_reason_and_deal(edit frame, 5 + gap, state)
  draw_stream(edit frame, 7 + 2 * gap, state, drift)
  for seat in Seat.all {
    draw_poet(edit frame, 11 + 3 * gap + Int(seat), state, seat, drift)
  }

  draw_hand(edit frame, 15 + 4 * gap, state)
  draw_foot(edit frame, 19 + 5 * gap, state)
}

fn draw_chain(edit frame: Frame, row: Int, poem: Chain, is_finished: Bool = false) {
  (older, newer) = if is_finished {
    ("Before last", "Last verse")
  } else {
    ("Leave behind", "Link to")
  }

  count = poem.verses.size
  if count == 1 {
    frame.put(0, row, "Nothing to leave behind yet", paint.faint)
  } else {
    draw_verse(edit frame, 0, row, run(older, paint.lacquer), poem.verses[count - 2])
    stale = Theme.all.filter(theme => has_theme(poem.before_last(), theme))
    frame.put(0, row + 4, stale.map(theme => theme.title()).join(" "), paint.stale)
  }

  draw_verse(edit frame, link_column, row, run(newer, paint.open), poem.last())
  frame.put(link_column, row + 4, open_themes(poem), paint.open)
}

fn draw_verse(edit frame: Frame, column: Int, row: Int, heading: Run, verse: Verse) {
  frame.put_row(column, row, [heading, run(" · {verse.signature()}", paint.faint)])
  for at, line in words.lines_of(verse.cards) {
    frame.put(column + 2, row + 1 + at, line, paint.verse)
  }
}

// A ~ marks the themes of the verse's final image, which the next verse can flow from.
fn open_themes(poem: Chain) -> Text {
  final_image = poem.last().cards.last_items(1)
  open = Theme.all.filter(theme => paint.standing(theme, poem) is :links)
  open.map(theme => theme.title() + if has_theme(final_image, theme) { "~" } else { "" }).join(" ")
}

// The last verse's reason may run on to the row that names the cup and the deal.
fn draw_reason_and_deal(edit frame: Frame, row: Int, state: App) {
  last = state.game.chain.verses.size - 1
  reason: List<Text> = if last == 0 {
    []
  } else {
    paint.reason_rows(state.game.chain.reason_at(last))
  }

  for at, text in reason { frame.put(0, row + at, text, paint.faint) }
  taken = if reason.get(1) is some(second_row) { second_row.size } else { 0 }
  paint.put_right(edit frame, row + 1, heading_beside(taken, state), paint.faint)
}

// The deal's season is left out if it would touch the `taken` columns at the start of its row.
fn heading_beside(taken: Int, state: App) -> Text {
  whole = paint.heading(state.game, state.deal_name.title())
  if taken + tui.display_width(whole) < paint.width { return whole }
  paint.heading(state.game, state.deal_name.short_title())
}

fn draw_water(edit frame: Frame, column: Int, row: Int, cells: Int, drift: Int) {
  pattern = ripples.char_list()
  for cell in 0..cells {
    frame.put(
      column + cell,
      row,
      "{pattern[(cell + drift + 11 * row) % pattern.size]}",
      paint.water,
    )
  }
}

fn draw_topics(edit frame: Frame, row: Int, current: Game) {
  frame.put(topics_column, row, "  Topics:", paint.faint)
  for at, topic in current.topics {
    is_present = at + 1 == current.cup
    frame.append(" {at + 1} {topic.title()} ", if is_present { paint.gold } else { paint.plain })
    if is_present { frame.append("{paint.topic_mark} ", paint.gold) }
  }
}

fn draw_stream(edit frame: Frame, row: Int, state: App, drift: Int) {
  current = state.game
  draw_water(edit frame, 0, row, paint.width, drift)
  frame.put(0, row, "near ", paint.water)
  paint.put_right(edit frame, row, " upstream", paint.water)
  draw_topics(edit frame, row, current)
  you = current.poet(:you)
  for place, card in current.stream {
    edge = if current.is_over() {
      paint.Edge {}
    } else if state.reaching_for == place {
      paint.Edge { key: "{place + 1}", note: "taking", style: paint.gold }
    } else if you.has_answered or you.can_reach(place) {
      paint.Edge { key: "{place + 1}", note: breaths(cost_of(place)), style: paint.water }
    } else {
      paint.Edge { note: "too far" }
    }

    paint.card(edit frame, place, row + 1, card, edge, current)
  }
}

fn breaths(count: Int) -> Text { count.with_noun("breath", "breaths") }

// Each poet sits at the left of a lane of water, and the cup floats down it from the right.
fn draw_poet(edit frame: Frame, row: Int, state: App, seat: Seat, drift: Int) {
  poet = state.game.poet(seat)
  is_up = state.game.turn() == seat
  name = "{if is_up { "▸" } else { " " }} {seat.title}"
  frame.put(0, row, name, if is_up { paint.gold } else { paint.plain })
  frame.put(score_column, row, "{state.game.chain.points_of(seat)}".pad_start(3), paint.strong)
  draw_water(edit frame, lane_column, row, breaths_per_cup + cup_picture.size, drift)
  if poet.has_answered {
    frame.put(breaths_column, row, "answered", paint.faint)
  } else {
    frame.put(lane_column + state.cup_steps[Int(seat)], row, cup_picture, paint.lacquer)
    style = if poet.breaths_left() <= 1 { paint.lacquer } else { paint.plain }
    frame.put(breaths_column, row, breaths(poet.breaths_left()), style)
  }

  frame.put(deed_column, row, describe(state.deeds[Int(seat)]), paint.faint)
}

fn describe(deed: Deed) -> Text {
  var parts = List<Text>()
  if deed.took is some(card) { parts.push("took {card.title()}") }
  match deed.outcome {
    :recited(points) => parts.push("recited +{points}")
    :drank => parts.push("drank the cup")
    :waited => {}
  }

  if deed.is_aimed_at_you { parts.push("eyeing you") }
  parts.join(", ")
}

fn prompt(state: App) -> Text {
  if state.rival_to_move() is some(seat) { return "{seat.title} is composing…" }
  if state.game.has_ended_early() { return reading.why_it_ended_early }
  if state.game.is_over() { return "The last cup has passed" }
  if state.reaching_for is not none { return "Your hand is full. Which card do you let go?" }
  if state.game.poet(:you).is_out_of_time() {
    return "The cup is arriving! Recite now, or drink it"
  }

  if state.game.drafter is none { return "Your turn. Take a card from the stream, or recite" }
  if state.game.may_draft(:you) {
    return "You've still spent the least time. Take another, or recite"
  }

  "Recite now, or wait for another turn"
}

fn draw_hand(edit frame: Frame, row: Int, state: App) {
  paint.rule(
    edit frame,
    row,
    prompt(state),
    if state.game.turn() == :you { paint.gold } else { paint.faint },
  )

  topic = state.game.topic()
  if not state.game.is_over() and paint.standing(topic, state.game.chain) is :avoid {
    paint.put_right(edit frame, row, " {topic.title()} is barred", paint.lacquer)
  }

  for slot, card in state.game.poet(:you).hand {
    key = hand_keys[slot..slot + 1]
    edge = if state.game.is_over() {
      paint.Edge {}
    } else if state.verse.find(card) is some(at) {
      paint.Edge { key, note: "line {at + 1}", style: paint.gold }
    } else {
      paint.Edge { key }
    }

    paint.card(edit frame, slot, row + 1, card, edge, state.game)
  }
}

// The four rows under the hand. A long verse shares its second row with any notice, and a long
// reason shares its second row with the measure.
fn draw_foot(edit frame: Frame, row: Int, state: App) {
  if state.game.is_over() {
    frame.put(0, row + 2, reading.outcome(state.game.chain.leaders()), paint.gold)
  } else {
    draw_your_verse(edit frame, row, state.verse)
    draw_reason_or_fault(edit frame, row + 2, state)
    draw_measure(edit frame, row + 3, state.game.chain)
  }

  // A verse's fault is on the screen already.
  if state.notice is not some(:faulty_verse(_)) {
    paint.put_right(edit frame, row + 1, state.notice_text(), paint.lacquer)
  }
}

// A long verse has its last line on a second row.
fn draw_your_verse(edit frame: Frame, row: Int, verse: [Card]) {
  lines = words.lines_of(verse)
  whole = lines.join(" / ")
  if whole.size <= paint.width {
    frame.put(0, row, whole, paint.verse)
  } else {
    frame.put(0, row, "{lines[..lines.size - 1].join(" / ")} /", paint.verse)
    frame.put(0, row + 1, lines[lines.size - 1], paint.verse)
  }
}

// Says what your verse would score, or why it can't be recited, which stands out if you try to.
fn draw_reason_or_fault(edit frame: Frame, row: Int, state: App) {
  if state.verse.is_empty() {
    frame.put(0, row, "Arrange a verse with the letters on your cards.", paint.faint)
  } else if state.game.chain.fault(state.verse) is some(fault) {
    style = if state.notice is some(:faulty_verse(_)) { paint.lacquer } else { paint.stale }
    frame.put(0, row, "{fault}", style)
  } else {
    _ = paint.put_reason(edit frame, row, state.reason(), paint.open)
  }
}

fn draw_measure(edit frame: Frame, row: Int, poem: Chain) {
  if score.measure_after(poem.last().cards) is some(cards) {
    paint.put_right(edit frame, row, "{cards} cards would be in measure", paint.plain)
  }
}
