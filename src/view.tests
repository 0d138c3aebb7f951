// A Session runs the view with no terminal.

type Player { state: App, session: ui.Session }

fn Player.new(seed: u32, size: (Int, Int) = (80, 24)) -> Player {
  Player { state: App.new(seed), session: ui.Session.new(size) }
}

fn Player.screen(edit self) -> Text {
  frame = @session.render((edit provider) => with ui.View = edit provider { show(edit @state) })
  frame.text()
}

test "the garden shows the host's verse, the stream and your hand" {
  var player = Player.new(1, each((80, 24), (120, 50)))
  screen = player.screen()
  expect screen.contains("Link to · The host") and screen.contains("▸ You")
  expect player.state.game.stream.all(card => screen.contains(card.title()))
  expect player.state.game.poet(:you).hand.all(card => screen.contains(card.title()))
}

test "a window that's too small says so" {
  var player = Player.new(1, each((79, 24), (80, 23), (30, 2)))
  expect player.screen().contains("The garden needs 80 by 24.")
}
