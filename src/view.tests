// A Session runs the view with no terminal.

type Player { state: App, session: ui.Session }

fn Player.new(seed: u32, size: (Int, Int) = (80, 24)) -> Player {
  Player { state: App.new(seed), session: ui.Session.new(size) }
}

fn Player.screen(edit self) -> Text {
  frame = @session.render((edit provider) => with ui.View = edit provider { show(edit @state) })
  frame.text()
}

// Returns the screen after these keys.
fn Player.press(edit self, typed: Str) -> Text {
  _ = @screen()
  @session.send_keys(typed, uses_alt: false)
  @screen()
}

fn Player.let_pass(edit self, time: Duration) -> Text {
  _ = @screen()
  @session.advance(time)
  @screen()
}

fn Player.hurry_rivals(edit self) {
  while @state.rival_to_move() is not none { _ = @press(" ") }
}

test "the garden shows the host's verse, the stream and your hand" {
  var player = Player.new(1, each((80, 24), (120, 50)))
  screen = player.screen()
  expect screen.contains("Link to · The host") and screen.contains("▸ You")
  expect player.state.game.stream.all(card => screen.contains(card.title()))
  expect player.state.game.poet(:you).hand.all(card => screen.contains(card.title()))
}

test "a window that's too small says so" {
  var player = Player.new(1, each((79, 24), (80, 23), (30, 2)))
  expect player.screen().contains("The garden needs 80 by 24.")
}

// In deal 1 the host leaves Autumn, Birds and Wind open. You hold Inn rooster, Frosty stars and
// Peach buds, and the stream begins with Rice planting, High pass and Snow tracks.

test "reaching upstream brings the cup closer" {
  var player = Player.new(1)
  screen = player.press("3")
  lane = screen.lines().first_where(line => line.starts_with("▸ You")) else panic("no lane")
  expect lane.char_list().find('\\') == 24 and lane.contains("3 breaths  took Snow tracks")
  expect screen.count("too far") == 2
  expect player.press("1").contains("You've taken your card for this turn.")
}

test "a verse shows its words and its reason, before and after it's recited" {
  var player = Player.new(1)
  reason = "+9 = 3 link (Birds) + 4 flow (Birds Travel) + 2 fresh (Hills Travel)"
  screen = player.press("2ad")
  expect screen.contains("a rooster wakes the whole inn / past this peak, another peak")
  expect screen.contains(reason)
  recited = player.press("\r")
  expect recited.contains("Link to · You") and recited.contains("Leave behind · The host")
  expect recited.contains(reason) and recited.contains("took High pass, recited +9")
  expect recited.contains("Hills~ Travel~")
}

test "a verse that doesn't link is refused, with the reason" {
  var player = Player.new(1)
  expect player.press("b\r").contains("It shares no theme with the last verse.")
  expect player.press("c").contains("A verse keeps to one season.")
  _ = player.press("b\x7f")
  expect player.state.verse.is_empty() and player.state.game.chain.verses.size == 1
}

test "Tab arranges the best verse" {
  var player = Player.new(1)
  _ = player.press("2\t")
  expect player.state.verse == [:inn_rooster, :high_pass, :frosty_stars]
}

test "rivals move one at a time, after a pause" {
  var player = Player.new(1)
  expect player.press("5 ").contains("Komachi is composing")
  expect player.let_pass(800ms).contains("Komachi is composing")
  expect player.let_pass(100ms).contains("Narihira is composing")
  expect player.press("1").contains("It's another poet's turn.")
}

test "a full hand asks which card to let go, and the cup is drunk if there's no verse" {
  var player = Player.new(1)
  for _ in 0..2 {
    _ = player.press("1 ")
    player.hurry_rivals()
  }

  expect player.press("a4").contains("Which card do you let go?")
  expect player.press(" \x7f").contains("Your turn.")
  expect player.press("4a").contains("The cup is arriving!")
  expect not player.state.game.poet(:you).hand.has(:inn_rooster) and player.state.verse.is_empty()
  expect player.press(" ").contains("press x to drink it")
  expect player.press("x").contains("drank the cup")
}
