// q, n and Ctrl-C, which ask before they discard a poem. main.tests has the exit codes.
import system { FakeDisk }
import ../app { App }
import ../game
import ../samples { positions }
import ./player { Player }

with Fs, Disk, FileInfo, FileControl = FakeDisk.new()

const ctrl_c_warning = "This poem isn't saved. Press Ctrl-C again to quit."

test "q asks before it throws a game away" {
  var player = Player.new(1)
  expect player.press("1 q").contains("Press q again to quit")
  expect player.let_pass(1m).contains("Press q again to quit")
  _ = player.press("aq")
  expect not player.has_quit()
  _ = player.press("q")
  expect player.has_quit()
}

test "a key withdraws q's warning, but a combination that the game doesn't use doesn't" {
  (between, quits) = each(("z", false), ("\x0c", true))
  var player = Player.new(41)
  screen = player.press("1q{between}q")
  expect player.has_quit() == quits and (quits or screen.contains("Press q again to quit anyway."))
}

test "q still asks in a window that's too small" {
  var player = Player.new(1)
  _ = player.press("1")
  player.resize((70, 20))
  expect player.press("q").contains("Press q again to quit")
  _ = player.press("q")
  expect player.has_quit()
}

test "n deals again only after the end, and asks first if the poem isn't saved" {
  var player = Player.new(u32.max_value())
  expect player.press("nn").contains("deal 4294967295")
  player.play_to_the_end()
  expect player.press("n").contains("Press n again to deal")
  expect player.press("n").contains("Cup 1 of 5 · deal 0")
  player.play_to_the_end()
  expect player.press("sn").contains("Cup 1 of 5 · deal 1")
}

test "before the end, n says nothing, even while you choose a card to let go" {
  var player = Player.new(41)
  for _ in 0..2 {
    _ = player.press("1 ")
    player.hurry_rivals()
  }

  screen = player.press("1")
  expect screen.contains("Which card do you let go?") and player.press("n") == screen
}

test "Ctrl-C asks just when q would, on any page and in a window that's too small" {
  var player = Player.new(41)
  stage = each("dealt", "begun", "finished", "saved")
  if stage == "begun" {
    _ = player.press("1")
  } else if stage != "dealt" {
    player.play_to_the_end()
  }

  if stage == "saved" { _ = player.press("s") }
  is_at_risk = stage == "begun" or stage == "finished"
  for page in app.Page.all {
    if player.state.page != page { player.state.toggle(page) }
    for size in [(80, 24), (60, 10)] {
      for (key, warning) in [("q", "Press q again to quit anyway."), ("\x03", ctrl_c_warning)] {
        var other = Player.at(player.state, size)
        expect other.press(key).contains(warning) == is_at_risk
        expect other.has_quit() != is_at_risk
      }
    }
  }
}

test "rivals wait while Ctrl-C asks, and q and Ctrl-C each confirm only their own warning" {
  var player = Player.new(41, season: :summer)
  expect player.press("1d\r\x03").contains(ctrl_c_warning)
  screen = player.let_pass(1h)
  expect screen.contains(ctrl_c_warning) and screen.contains("Komachi is composing")
  expect player.press("q").contains("Press q again to quit")
  expect player.press("\x03").contains(ctrl_c_warning) and not player.has_quit()
  _ = player.press("\x03")
  expect player.has_quit()
}

test "q, n and Ctrl-C each confirm only their own warning" {
  var player = Player.playing(game.before_fireflies(3, is_cuckoo_left: false))
  (first, second) = (each("q", "n", "\x03"), each("q", "n", "\x03"))
  screen = player.press("a\r{first}{second}")
  expect (player.has_quit() or player.state.game.moves == 0) == (first == second)
  expect first == second or screen.contains("Press {second.replace("\x03", "Ctrl-C")} again")
}

// Every byte that a key sends by itself, and then Up, F1, Delete, the keypad's Enter, Alt-q,
// Ctrl-Alt-C, Ctrl-C and Ctrl-Shift-C as kitty sends them, and a paste.
fn every_keystroke() -> List<Text> {
  longer: List<Text> = [
    "\x1b[A", "\x1bOP", "\x1b[3~", "\x1bOM", "\x1bq", "\x1b\x03", "\x1b[99;5u", "\x1b[99;6u",
    "\x1b[200~qqnn\x03\x03\x1b[201~",
  ]
  List.filled_by(128, byte => "{Char(u8(byte))}") + longer
}

test "once a move has been made, no single key discards an unsaved poem" {
  all = positions(41).filter(position => position.game.moves > 0)
  var state = copy all[each(0, all.size - 1)]
  page = each(app.Page.all)
  if state.page != page { state.toggle(page) }
  size = each((80, 24), (60, 10))
  for typed in every_keystroke() {
    var player = Player.at(state, size)
    screen = player.press(typed)
    expect not player.has_quit() and player.state.game.moves >= state.game.moves

    // Nor does the same key again, unless the first one asked.
    if screen.contains("This poem isn't saved.") { continue }
    _ = player.press(typed)
    expect not player.has_quit() and player.state.game.moves >= state.game.moves
  }
}

// Whether `key` quits if it's pressed twice, with something else typed in between.
fn quits_around(state: App, key: Str, between: Str) -> Bool {
  var player = Player.at(state)
  for typed in [key, between, key] { _ = player.press(typed) }
  player.has_quit()
}

test "the same keys withdraw Ctrl-C's warning as q's" {
  var player = Player.new(41)
  _ = player.press("1")
  for typed in every_keystroke() {
    // These end in one of the two keys themselves.
    if ["q", "\x03", "\x1bq", "\x1b\x03", "\x1b[99;5u"].has(typed) { continue }
    expect quits_around(player.state, "\x03", typed) == quits_around(player.state, "q", typed)
  }
}
