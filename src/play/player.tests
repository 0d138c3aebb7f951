// Someone at the keyboard, for the tests in this folder and in view.tests. A Session runs the view
// with no terminal.
import extra/term_ui as ui
import ../app { App }
import ../cards { Card, Season, Theme }
import ../chain { Chain, Seat }
import ../game
import ../samples
import ../view { show }

pub type Player { pub state: App, session: ui.Session }

// Where a player starts

pub fn Player.at(state: App, size: (Int, Int) = (80, 24)) -> Player {
  Player { state, session: ui.Session.new(size) }
}

// Returns a player who has gone past the rules.
pub fn Player.new(seed: u32, size: (Int, Int) = (80, 24), season: Season? = none) -> Player {
  var state = App.new(seed, season)
  state.toggle(:garden)
  Player.at(state, size)
}

// Returns a player who has played to the end, and hasn't saved the poem.
pub fn Player.finished(seed: u32, season: Season? = none) -> Player {
  var player = Player.new(seed, season: season)
  player.play_to_the_end()
  player
}

pub fn Player.playing(current: game.Game) -> Player { Player.at(app.playing(current)) }

// Returns a player on their first turn, with this hand, this poem so far and this topic.
pub fn Player.holding(hand: [Card], poem: Chain, topic: Theme) -> Player {
  Player.playing(game.position(poem, hand, topic))
}

// What a player does

// Returns the screen after these keys.
pub fn Player.press(edit self, typed: Str) -> Text {
  _ = @screen()
  @session.send_keys(typed, uses_alt: false)
  @screen()
}

pub fn Player.let_pass(edit self, time: Duration) -> Text {
  _ = @screen()
  @session.advance(time)
  @screen()
}

pub fn Player.resize(edit self, size: (Int, Int)) { @session.resize(size) }

pub fn Player.hurry_rivals(edit self) {
  while @state.rival_to_move() is not none { _ = @press(" ") }
}

// Takes the nearest card on each turn, and recites the best verse as soon as there is one.
pub fn Player.play_to_the_end(edit self) {
  while not @state.game.is_over() {
    _ = @press(
      if @state.rival_to_move() is not none {
        " "
      } else if @state.best_verse() is not none {
        "\t\r"
      } else if @state.game.poet(:you).is_out_of_time() {
        "x"
      } else if not @state.game.may_draft(:you) {
        " "
      } else if @state.game.poet(:you).hand.size == game.hand_limit {
        "1a"
      } else {
        "1"
      }
    )
  }
}

// What a player sees

pub fn Player.has_quit(self) -> Bool { @session.has_quit() }

pub fn Player.screen(edit self) -> Text {
  frame = @session.render((edit provider) => with ui.View = edit provider { show(edit @state) })
  frame.text()
}

pub fn Player.row_of(edit self, seat: Seat) -> Text {
  screen = @screen()
  screen.lines().first_where(line => samples.cells(line, 2, 10) == seat.title)
    else panic("{seat.title} has no row")
}

// The reason for the verse that's being arranged.
pub fn Player.reason_after(edit self, typed: Str) -> Text {
  samples.reason_on(@press(typed).lines()[21..].map(line => Text(line)))
}
