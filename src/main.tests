// These tests run the real main on a fake terminal. Time is simulated, so waiting takes no time.
import io
import sockets { FakeSignals }
import system { FakeDisk, FakeEnv, FakeLog, FakeStdin, FakeStdout }
import unix { FakeTerminal }
import extra/tui { Key }
import ./keys

with Env = FakeEnv.new(),
  Fs, Disk, FileInfo, FileControl = FakeDisk.new(),
  Log = FakeLog.new(),
  Signals = FakeSignals.new(),
  Stdin = FakeStdin { input: [], stays_open: true },
  Stdout, Console = FakeStdout.new(),
  Terminal = FakeTerminal.new()

test "q quits, and the terminal is put back" {
  // If the q were lost, the program would rightly keep running.
  run_as_written()
  Stdin.after(2s, "q")
  expect main() == 0 and Terminal.mode is :normal
  expect Stdout.out.contains("Before the Cup Arrives")
}

test "q exits with 0 once it's confirmed" {
  run_as_written()
  Env.arguments = ["--seed", "41"]
  Stdin.after(1s, "\r1q\x0cq")
  expect main() == 0
}

test "the mouse is left to the terminal, so that a verse can be selected and copied" {
  run_as_written()
  Stdin.after(1s, "q")
  expect main() == 0

  // These modes ask for clicks, drags and all motion.
  for mode in [1000, 1002, 1003] { expect not Stdout.out.contains("\x1b[?{mode}h") }
}

test "Ctrl-C isn't a success" {
  run_as_written()
  Stdin.after(1s, "\x03")
  expect main() == 130
}

// These keys leave the rules, and play any deal to its end.
const whole_game = "\r" + "1a\t\rx ".repeat(140)

test "Ctrl-C asks before it discards a finished poem, which can then be saved" {
  run_as_written()
  Env.arguments = ["--seed", "41"]
  is_saved = each(false, true)
  Stdin.after(1s, whole_game + "\x03")
  Stdin.after(2s, if is_saved { "s\x03" } else { "\x03" })
  expect main() == 130 and io.exists("poem-41.txt") == is_saved
  expect Stdout.out.contains("This poem isn't saved. Press Ctrl-C again to quit.")
}

test "the terminal is put back after SIGTERM" {
  run_as_written()  // If the signal were lost, the program would rightly keep running.
  Signals.after(1s, :term)
  _ = main()
  expect Terminal.mode is :normal and Signals.exit_signal == :term
}

test "a signal or a closed terminal ends an unsaved game without asking" {
  run_as_written()
  Stdin.after(1s, "\r1")
  if each(false, true) {
    Signals.after(2s, each(:int, :term, :hup))
  } else {
    Stdin.stays_open = false
  }

  expect main() == 130 and Stdout.out.contains("took ") and not Stdout.out.contains("isn't saved")
}

test "it says so if there's no terminal" {
  Terminal.attached = false
  expect main() == 1 and Log.lines.any(line => line.contains("can't use the terminal"))
}

test "--seed chooses the deal" {
  run_as_written()
  Env.arguments = ["--seed", "42"]
  Stdin.after(1s, "q")
  expect main() == 0 and Stdout.out.contains("deal 42")
}

test "a seed that's out of range is refused" {
  Env.arguments = ["--seed", each("-1", "4294967296", "moon")]
  expect main() == 2
}

test "--season chooses the opening, in any capitals, before or after --seed or without it" {
  run_as_written()
  (name, word) =
    each(("Spring", "hazy"), ("summer", "firefly"), ("auTUmn", "geese"), ("WINTER", "woodcutter"))
  Env.arguments =
    each(["--season", name], ["--seed", "43", "--season", name], ["--season", name, "--seed", "43"])

  // The poem's page has the host's verse, and no other cards.
  Stdin.after(1s, "p")
  Stdin.after(2s, "q")
  expect main() == 0 and Stdout.out.contains(word)
  expect Env.arguments.size == 2 or Stdout.out.contains("deal 43")
}

test "any other season is refused in a line that lists the four, and nothing is drawn" {
  Env.arguments = ["--season", each("fall", "night", "", "win", "winter ", "0", "spring\nsummer")]
  expect main() == 2 and Stdout.out.is_empty() and Log.lines.size == 1
  expect Log.lines[0].contains("spring, summer, autumn or winter")
}

test "--season needs a name" {
  Env.arguments = each(["--season"], ["--season", "--seed", "41"], ["--seed", "41", "--season"])
  expect main() == 2 and Stdout.out.is_empty() and Log.lines.size == 1
}

test "the help gives --season and its names" {
  _ = cli.parse<Options>("cup", ["--help"]) catch e { expect cli.report(e) == 0 }

  expect Stdout.out.contains(
    "--season NAME  have the host open in spring, summer, autumn or winter"
  )
}

// Returns the state after these keys arrive all at once, as they can over a slow connection.
fn after_typing(typed: Str) -> App {
  var state = App.new(1)
  state.toggle(:garden)
  Stdin.after(1s, typed)
  Stdin.after(1500ms, "\x03\x03")  // This comes before a rival's pause is over.
  expect run_on_screen(edit state) == :interrupted
  state
}

test "Esc and a key just after it both count" {
  run_as_written()
  expect after_typing("p\x1ba").verse == [:inn_rooster]
}

test "Backspace works on a terminal that sends it as Ctrl-H" {
  run_as_written()
  expect after_typing("ab\x08").verse == [:inn_rooster]
}

const named_keys: [(Str, Key); 8] = [
  ("\x1b", :escape),
  ("\r", :enter),
  ("\n", :enter),
  ("\t", :tab),
  ("\x7f", :backspace),
  ("\x08", :backspace),
  ("\x1b[A", :up),
  ("\x1b[6~", :page_down),
]

test "every key that the terminal sends counts, however fast they come" (choices: List<u8>) {
  set_time_limit(120s)
  run_as_written()
  all = named_keys.map(((sent, key)) => (Text(sent), key))
    + "15abcx pr?".char_list().map(letter => ("{letter}", Key.char(letter)))
  var expected = App.new(1), typed = ""
  expected.toggle(:garden)
  for choice in choices {
    (sent, key) = all[Int(choice) % all.size]
    typed.add(sent)
    keys.press(edit expected, key)
  }

  found = after_typing(typed)
  expect (found.game, found.page, found.verse) == (expected.game, expected.page, expected.verse)
}
