// cup [--seed N] [--season NAME]
//
// Before the Cup Arrives, a card drafting game of linked verse.
import cli
import io
import screen_io { ScreenIo }
import terminal
import extra/term_ui as ui
import ./app { App }
import ./cards { Season }
import ./game { Game }
import ./poem_file
import ./rival
import ./view

// No file is ever replaced or removed.
claim never uses files except [io.save_new]

// So that App.save's claims cover every file that's written.
claim never uses io.save_new except [poem_file.save]
claim never uses poem_file.save except [App.save]

// So that take_turn's claims cover every cup that a rival drinks.
claim never uses Game.drink except [App.drink, rival.take_turn]

// Before the Cup Arrives: a card drafting game of linked verse.
data Options {
  seed: u32?,       // deal the same cards as an earlier game
  season: Season?,  // have the host open in spring, summer, autumn or winter
}

Options is cli.Cli { seed as "--seed N", season as "--season NAME" }

// A seed that's chosen for the player is short enough to pass on to a friend.
const fresh_seeds = 1_000_000

// How long the program has to finish after a signal such as SIGTERM.
const time_to_stop = 5s

// Takes over the terminal, runs the view until it ends, and then puts the terminal back.
fn run_on_screen(edit app: App) -> ui.Ending {
  // No key uses Alt, so Esc and a quick second key are two keys.
  options = ui.Options { uses_alt: false, uses_mouse: false }
  (ending, received) = terminal.full_screen(time_to_stop, screen => with ScreenIo = screen.io() {
    ui.run(edit app, options, (edit draft, edit provider) => with ui.View = edit provider {
      view.show(edit draft)
    })
  })

  // If a signal stopped the program, it exits by that signal once main has returned.
  if received is some(signal) { Signals.exit_with_signal(signal) }
  ending
}

fn main() -> u8 {
  options = cli.read<Options>("cup") catch e { return cli.report(e) }
  var app = App.new(options.seed else u32(Random.below(fresh_seeds)), options.season)
  ending = run_on_screen(edit app) catch e {
    return io.report(1, "cup: can't use the terminal: {e}")
  }

  match ending {
    :quit => 0
    :interrupted => 130  // as a shell reports Ctrl-C
  }
}
