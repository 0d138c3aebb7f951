// The different bytes that terminals send for the same key.
import ../app { App }
import ../samples { positions }
import ./player { Player }

test "a line feed is Enter, as tmux sends it for the keypad's" {
  var player = Player.at(App.new(41, :summer))
  expect player.press("\n1d\n").contains("took Maple river, recited +11")
  expect player.press("p\n").contains("Komachi is composing")
}

test "a carriage return and then a line feed are two Enters" {
  var player = Player.new(41, season: :summer)
  expect player.press("1dp\r\n").contains("took Maple river, recited +11")
}

// Each list has the ways that terminals send one key: Enter, Backspace, Up and Down.
const spellings: List<List<Text>> = [
  ["\r", "\n", "\x1bOM"],
  ["\x7f", "\x08"],
  ["\x1b[A", "\x1bOA"],
  ["\x1b[B", "\x1bOB"],
]

fn state_after(state: App, typed: Str) -> App {
  var player = Player.at(state)
  _ = player.press(typed)
  player.state
}

test "a key does the same however it's sent, and nothing if it's pasted" (
  seed: u32,
  at: u8,
  is_warned: Bool,
) {
  all = positions(seed)
  var state = copy all[Int(at) % all.size]
  if is_warned and state.has_unsaved_play() { state = state_after(state, "q") }
  for page in app.Page.all {
    if state.page != page { state.toggle(page) }
    for ways in spellings {
      usual = state_after(state, ways[0])
      for sent in ways[1..] { expect state_after(state, sent) == usual }
    }

    expect state_after(state, "\x1b[200~1a\t{spellings.join([]).join("")}\x1b[201~") == state
  }
}
