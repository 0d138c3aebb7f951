// The pages, the window's size and the passing of time. play/ has the rest of what a player sees.
import system { FakeDisk }
import ./cards { Card }
import ./play/player { Player }
import ./samples { positions, shows_reason }
import ./score
import ./words

with Fs, Disk, FileInfo, FileControl = FakeDisk.new()

// The pages

test "the game opens on the rules, and ? brings them back" {
  var player = Player.at(App.new(1))
  expect player.press("1").contains("Four poets sit") and player.state.game.moves == 0
  expect player.press("\r").contains("Your turn.")
  expect player.press("?").contains("Four poets sit")
}

test "Space turns between the two pages of the rules, and Enter or ? leaves either" {
  var player = Player.new(1)
  expect player.press("? ").contains("A good verse scores")
  expect player.press(" ").contains("Four poets sit")
  _ = player.press(each("", " ", "\x1b[B"))
  expect player.press(each("\r", "?")).contains("Your turn.")
}

test "the garden shows the host's verse, the stream and your hand" {
  var player = Player.new(1, each((80, 24), (120, 50)))
  screen = player.screen()
  expect screen.contains("Link to · The host") and screen.contains("▸ You")
  expect player.state.game.stream.all(card => screen.contains(card.title()))
  expect player.state.game.poet(:you).hand.all(card => screen.contains(card.title()))
}

test "r shows every rival's hand" {
  var player = Player.new(1)
  screen = player.press("r")
  expect player.state.game.poets[1..].all(
    poet => poet.hand.all(card => screen.contains(card.title()))
  )
}

test "the list of keys fits on its row" {
  var player = Player.new(1)
  for typed in ["", "1", " "] { expect player.press(typed).trim_end().ends_with("q quit") }
}

// The window

test "a window that's too small says so" {
  var player = Player.new(1, each((79, 24), (80, 23), (30, 2)))
  expect player.screen().contains("The garden needs 80 by 24.")
}

test "a card that the window is too small to show can't be taken" {
  var player = Player.new(1, (80, 23))
  _ = player.press("5")
  expect player.state.game.poet(:you).spent == 0
}

// The rows that have something on them. The ripples are left out, since each row has its own.
fn Player.filled_rows(edit self) -> List<Text> {
  calm = @screen().replace("~", " ").replace("≈", " ")
  calm.lines().filter(line => not line.is_blank()).map(line => Text(line.trim()))
}

test "a larger terminal shows all the same rows" {
  var small = Player.new(1), large = Player.new(1, each((81, 28), (80, 29), (120, 50)))
  for typed in ["2\t", "\r", " ", "1", "p", "r", "?", " "] {
    _ = (small.press(typed), large.press(typed))
    expect large.filled_rows() == small.filled_rows()
  }
}

test "whatever hides the garden, neither time nor a key makes a move" (seed: u32, at: u8) {
  all = positions(seed)
  state = all[Int(at) % all.size]
  hidden_by = [
    (app.Page.poem, (80, 24)),
    (:rivals, (80, 24)),
    (:rules, (80, 24)),
    (:points, (80, 24)),
    (:garden, (79, 50)),
    (:garden, (120, 23)),
    (:garden, (1, 1)),
  ]

  for (page, size) in hidden_by {
    var player = Player.at(state, size)
    player.state.toggle(page)

    // Enter comes last, since it leaves a page.
    for key in "12345abcde\t x\x7f\r".chars {
      _ = (player.let_pass(1m), player.press("{key}"))
      expect player.state.game == state.game and player.state.verse == state.verse
    }
  }
}

// The verse that's being arranged has to fit

test "a verse that's too long for one row is shown whole, with its reason" {
  var player = Player.new(39)
  screen = player.press("abc")
  lines = ["last year's empty nest", "the river forgets its bridge", "the night's first firefly"]
  for line in lines { expect screen.contains(line) }
  expect screen.contains(
    "+20 = 9 link (Night Water Birds) + 4 flow (Birds Memory)\n"
      + "+ 2 fresh (Summer Memory) + 5 topic (Summer)"
  )
}

// The whole screen at 80 by 24 has each line of the verse in order, and its points or its fault.
fn expect_whole_verse(state: App) {
  var frame = Frame.new((80, 24))
  draw(edit frame, state, 0)
  (screen, poem) = (frame.text(), state.game.chain)
  expect screen.replace(" /\n", " / ").contains(words.lines_of(state.verse).join(" / "))
  expect screen.contains(state.notice_text())
  if state.verse.is_empty() { return }
  if poem.fault(state.verse) is some(fault) {
    expect screen.contains("{fault}")
  } else {
    expect shows_reason(
      screen,
      score.reason_for(state.verse, poem.last().cards, samples.your_topic(state.game)),
    )
  }
}

// Returns a card for each length that this line of a long verse can have.
fn one_of_each_length(line: Size) -> List<Card> {
  Map.of(Card.all, card => (words.lines_of([card; 3])[line].size, card)).values()
}

test "a verse is shown whole, whatever the lengths of its lines" {
  state = Player.new(1).state
  (fives, sevens) = (one_of_each_length(0), one_of_each_length(1))
  seven = sevens[each(0..sevens.size)]
  expect_whole_verse(app.arranging(state, [seven]))
  for other in sevens { expect_whole_verse(app.arranging(state, [seven, other])) }
  for first in fives {
    for third in fives {
      expect_whole_verse(app.arranging(state, [first, seven, third]))
    }
  }
}

test "the longest lines are shown whole, with their reason or refusal, after any key" (seed: u32) {
  // These have 26, 38 and 27 characters.
  longest = [Card.racing_clouds, :fishing_boats, :lost_bridge]
  pressed = "15e xsq".char_list().map(letter => tui.Key.char(letter)) + [:tab, :enter]
  for position in positions(seed) {
    for key in pressed {
      var state = app.arranging(position, longest)
      _ = keys.handle(edit state, :key(key, :plain), is_page_shown: true)
      if not state.game.is_over() { expect_whole_verse(state) }
    }
  }
}

// Time

test "the water moves by itself, and the cup doesn't" {
  var player = Player.new(1)
  before = player.screen()
  after = player.let_pass(ripple_step)
  expect before != after and after.count("6 breaths") == 4
}

// In deal 1, the third card in the stream is Snow tracks.
test "reaching upstream brings the cup closer" {
  var player = Player.new(1)
  _ = player.press("3")
  for _ in 0..4 { _ = player.let_pass(cup_step) }
  screen = player.screen()
  lane = screen.lines().first_where(line => line.starts_with("▸ You")) else panic("no lane")
  expect lane.char_list().find('\\') == 18 and lane.contains("3 breaths took Snow tracks")
  expect screen.count("too far") == 2
  expect player.press("1").contains("You've taken your card for this turn.")
}

test "rivals move one at a time, after a pause" {
  var player = Player.new(1)
  expect player.press("5 ").contains("Komachi is composing")
  expect player.let_pass(800ms).contains("Komachi is composing")
  expect player.let_pass(100ms).contains("Narihira is composing")
  expect player.press("1").contains("It's another poet's turn.")
}

test "a rival gives you time to read a new verse" {
  var player = Player.new(1)
  _ = player.press("a\r")
  expect player.let_pass(2300ms).contains("Komachi is composing")
  expect player.let_pass(100ms).contains("Narihira is composing")
}

test "rivals wait while the poem is being read" {
  var player = Player.new(1)
  expect player.press("a\rp").contains("Verses 1 to 2 of 2")
  _ = player.let_pass(1m)
  expect player.press("\x1b").contains("Komachi is composing")
}

test "rivals wait while the window is too small" {
  var player = Player.new(1)
  _ = player.press("5 ")
  player.resize((79, 24))
  _ = player.let_pass(1m)
  player.resize((80, 24))
  expect player.let_pass(800ms).contains("Komachi is composing")
  expect player.let_pass(100ms).contains("Narihira is composing")
}
