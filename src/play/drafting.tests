// Taking cards and drinking the cup, by you and by your rivals.
import system { FakeDisk }
import ../cards { Card, Season }
import ../chain { Seat }
import ../game
import ./player { Player }

with Fs, Disk, FileInfo, FileControl = FakeDisk.new()

test "a move that can't be made says why, and costs nothing" {
  (key, refusal) = each(
    (" ", "Take a card or recite first."),
    ("x", "The cup hasn't reached you yet."),
    ("e", "There's no card there."),
    ("\r", "A verse needs at least one image."),
    ("\t", "Nothing in your hand makes a verse just now."),
  )

  var player = Player.new(41)
  expect player.press(key).contains(refusal)
  expect player.row_of(:you).contains("6 breaths") and player.state.game.poet(:you).hand.size == 3
}

test "a card that costs more breaths than you have can't be taken" {
  var player = Player.new(41)
  _ = player.press("5 ")
  player.hurry_rivals()
  expect player.row_of(:you).contains(" 1 breath ")
  expect player.press("2").contains("The cup would pass you before you reached that card.")
  expect player.row_of(:you).contains(" 1 breath ")
}

test "a poet who has still spent the least time may take another card" {
  var player = Player.new(5)
  _ = player.press("1 ")
  player.hurry_rivals()
  screen = player.press("1")
  prompt = screen.lines()[15]
  expect player.state.game.poets[1..].all(poet => poet.has_answered)
  expect prompt.contains(" You've still spent the least time. Take another, or recite ")
  expect prompt.ends_with(" Autumn is barred")
}

test "no other move is made while you choose a card to let go, and Esc keeps them all" {
  var player = Player.new(41)
  for _ in 0..2 {
    _ = player.press("1 ")
    player.hurry_rivals()
  }

  hand = copy player.state.game.poet(:you).hand
  screen = player.press("1")
  expect screen.contains("Which card do you let go?")
  expect screen.lines()[23].starts_with("a-e let that card go  Esc keep them all")
  for key in ["\t", "\r", "x"] {
    expect player.press(key).contains("First choose a card to let go, or press Esc.")
  }

  expect player.press("\x1b").contains("Your turn.") and player.row_of(:you).contains("4 breaths")
  expect player.state.game.poet(:you).hand == hand and hand.size == 5
}

test "a full hand asks which card to let go, and the cup is drunk if there's no verse" {
  var player = Player.new(1)
  for _ in 0..2 {
    _ = player.press("1 ")
    player.hurry_rivals()
  }

  expect player.press("a4").contains("Which card do you let go?")
  expect player.press(" \x7f").contains("Your turn.")
  expect player.press("4a").contains("The cup is arriving!")
  expect not player.state.game.poet(:you).hand.has(:inn_rooster) and player.state.verse.is_empty()
  expect player.press(" ").contains("press x to drink it")
  expect player.press("x").contains("drank the cup")
}

test "Shonagon recites the verse that she holds when her cup arrives" {
  var current = game.replayed(85, [
    (0, none, []),
    (0, none, []),
    (0, none, [:wind_chime, :white_sail, :waterfall]),
    (0, none, []),
    (0, none, []),
    (4, none, [:well_bucket, :summer_grass, :ruined_fort]),
    (0, none, []),
  ])

  for (place, released) in [(0, Card.far_flute), (1, :cuckoo)] {
    game.dawdle(edit current, :you)
    current.draft(:shonagon, place, released)
    current.wait(:shonagon)
  }

  game.dawdle(edit current, :you)
  var player = Player.playing(current)
  expect player.press(" ").contains("took Dewy sandals, recited +12")
  expect Seat.all.map(seat => player.state.game.chain.points_of(seat)) == [0, 15, 12, 12]
  expect player.state.game.poet(:shonagon).cups_drunk == 0
}

test "a rival who aims at you and recites is shown to have done both" {
  var player = Player.new(562)
  _ = player.press("1 ")
  player.hurry_rivals()
  expect player.row_of(:komachi).ends_with("took Peach buds, recited +21")
  expect player.row_of(:narihira).ends_with("took Pilgrim staff")
  expect player.row_of(:shonagon).ends_with("took Stone lantern, recited +12, eyeing you")
}

test "whatever is pressed, the game can be finished" (
  seed: u32,
  season: Season?,
  choices: List<u8>,
) {
  typed = [
    "1", "2", "3", "5", "a", "b", "c", "e", "\t", "\r", " ", " ", " ", "x", "\x7f", "p", "r", "s",
  ]
  var player = Player.new(seed, season: season)
  for choice in choices {
    _ = player.press(typed[choice % typed.size])
    expect player.state.verse.all(card => player.state.game.poet(:you).hand.has(card))
    expect player.state.reaching_for is none or player.state.game.may_draft(:you)
  }

  _ = player.press("\x1b\x1b")
  player.play_to_the_end()
  expect player.state.game.is_over()
}
