// Whole games for the tests of the screens to look at, and ways to read a screen.
import random
import extra/tui { Frame }
import ./app { App }
import ./cards { Card, Season, Theme }
import ./game { Game }
import ./paint
import ./score { Reason }

// Returns the state after each step of a game in which the player chooses at random.
pub fn positions(seed: u32, season: Season? = none) -> List<App> {
  var state = App.new(seed, season), rng = random.new(seed)
  state.toggle(:garden)
  var found: List<App> = [state]
  while not state.game.is_over() {
    step(edit state, edit rng)
    for _ in 0..6 { state.drift_cups() }
    found.push(state)
    if found.size > 1000 { panic("the game doesn't end") }
  }

  found
}

fn step(edit state: App, edit rng: random.Rng) {
  breaths = state.game.poet(:you).breaths_left()
  if state.rival_to_move() is not none { return state.move_rival() }
  if state.reaching_for is not none { return state.choose_card(rng.below(5)) }
  if not state.verse.is_empty() { return state.recite() }
  if state.best_verse() is not none and rng.below(2) == 0 { return state.suggest() }
  if breaths == 0 { return state.drink() }
  if state.game.may_draft(:you) { state.reach(rng.below(min(5, breaths))) } else { state.wait() }
}

// The topic of the cup that your next verse would answer, worked out from your answers so far.
pub fn your_topic(current: Game) -> Theme? {
  recited = current.chain.verses.count(verse => verse.author == :you)
  current.topics.get(recited + current.poet(:you).cups_drunk)
}

// Returns the rows of a page. It's drawn on a frame that's too large, so that anything shows that
// would fall off an 80 by 24 screen, or land on the row that lists the keys.
pub fn rows_of(draw: fn(edit Frame)) -> List<Text> {
  var frame = Frame.new((90, 26))
  draw(edit frame)
  var rows = frame.text().lines().map(line => Text(line))
  rows.grow_to(26, "")
  for at, row in rows {
    if row.char_count() > if at < 23 { 80 } else { 0 } { panic("row {at} doesn't fit: {row}") }
  }

  rows
}

// Returns the text between two columns of a row, without the spaces around it.
pub fn cells(row: Str, from: Size, to: Size) -> Text {
  var text = ""
  for column, cell in row.char_list() {
    if from <= column < to { text.push_char(cell) }
  }

  text.trim()
}

// Returns what's on one row of the cards that lie side by side.
pub fn on_cards(row: Str) -> List<Text> {
  var found = List<Text>()
  for column in 0..row.char_count() by 16 { found.push(cells(row, column + 1, column + 16)) }
  found
}

// Returns the price or the place in a verse that's on the bottom row of each card.
pub fn notes_on_cards(row: Str) -> List<Text> {
  bottoms = on_cards(row.replace("─", " "))
  bottoms.map(text => Text(text.trim_suffix("links").trim_suffix("avoid").trim()))
}

// Just the cards that have the topic are marked, on their middle row.
pub fn expect_marks(row: Str, cards: [Card], topic: Theme) {
  expect on_cards(row).map(text => text.ends_with("★")) == cards.map(card => card.has(topic))
}

// Returns the reason that begins on the first of two rows. Other things may be beside its end.
pub fn reason_on(rows: [Text]) -> Text {
  "{rows[0]} {cells(rows[1], 0, paint.second_row_width)}".trim()
}

// Whether a screen has the whole of this reason, on one row or two.
pub fn shows_reason(screen: Str, reason: Reason) -> Bool {
  rows = screen.lines().map(line => Text(line))
  for at, row in rows {
    if row == "{reason}" or (at > 0 and reason_on(rows[at - 1..]) == "{reason}") { return true }
  }

  false
}
