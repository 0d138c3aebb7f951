// The page that shows the whole poem, with the reason for every link, and who has won.
import extra/tui { Frame }
import ./app { App, verses_per_page }
import ./chain { Chain, Seat }
import ./paint { run }
import ./words

pub const why_it_ended_early = "No card is left that can link"

pub fn draw(edit frame: Frame, state: App) {
  poem = state.game.chain
  standings = Seat.all.sorted_by(seat => -poem.points_of(seat))
  scores = standings.map(seat => "{seat.title} {poem.points_of(seat)}").join(" · ")
  paint.put_right(edit frame, 1, scores, paint.plain)
  if state.game.is_over() { frame.put(0, 1, outcome(poem.leaders()), paint.gold) }

  end = min(state.first_shown + verses_per_page, poem.verses.size)
  title = "Verses {state.first_shown + 1} to {end} of {poem.verses.size}"
  paint.rule(edit frame, 2, title, paint.faint)
  if state.game.has_ended_early() {
    paint.put_right(edit frame, 2, " {why_it_ended_early}", paint.gold)
  }

  // The row above each verse is blank, unless a cup's verses begin there.
  var row = 3
  for at in state.first_shown..end {
    if poem.cup_beginning_at(at) is some(cup) {
      paint.rule(edit frame, row, cup.title(), paint.strong)
    }

    row = draw_verse(edit frame, row + 1, poem, at)
  }

  if state.notice is none and state.saved_as is some(name) {
    frame.put(0, frame.rows - 2, "Saved as {name}", paint.open)
  }
}

// Returns the row after the last one that it drew on.
fn draw_verse(edit frame: Frame, row: Int, poem: Chain, at: Size) -> Int {
  verse = poem.verses[at]
  lines = words.lines_of(verse.cards)
  style = if verse.author == :you { paint.gold } else { paint.plain }
  paint.put_right(edit frame, row, verse.signature(), style)
  for number, line in lines {
    card = verse.cards[number]
    frame.put(2, row + number, line, paint.verse)
    frame.put(46, row + number, "{card.first.title()} {card.second.title()}", paint.faint)
  }

  if at == 0 { return row + lines.size }
  paint.put_reason(edit frame, row + lines.size, poem.reason_at(at), paint.water)
}

pub fn outcome(leaders: [Seat]) -> Text {
  match leaders {
    [:you] => "You take the prize!"
    [winner] => "{winner.title} takes the prize."
    else => if leaders.has(:you) { "You share the prize!" } else { "Your rivals share the prize." }
  }
}

expect outcome([:you]) == "You take the prize!"
expect outcome([:komachi]) == "Komachi takes the prize."
expect outcome([:you, :shonagon]) == "You share the prize!"
expect outcome([:komachi, :shonagon]) == "Your rivals share the prize."
