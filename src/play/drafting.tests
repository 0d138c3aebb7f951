// Taking cards and drinking the cup, by you and by your rivals.
import system { FakeDisk }
import ../cards { Card, Season }
import ../chain { Seat }
import ../game
import ./player { Player }

with Fs, Disk, FileInfo, FileControl = FakeDisk.new()

test "a full hand asks which card to let go, and the cup is drunk if there's no verse" {
  var player = Player.new(1)
  for _ in 0..2 {
    _ = player.press("1 ")
    player.hurry_rivals()
  }

  expect player.press("a4").contains("Which card do you let go?")
  expect player.press(" \x7f").contains("Your turn.")
  expect player.press("4a").contains("The cup is arriving!")
  expect not player.state.game.poet(:you).hand.has(:inn_rooster) and player.state.verse.is_empty()
  expect player.press(" ").contains("press x to drink it")
  expect player.press("x").contains("drank the cup")
}

test "Shonagon recites the verse that she holds when her cup arrives" {
  var current = game.replayed(85, [
    (0, none, []),
    (0, none, []),
    (0, none, [:wind_chime, :white_sail, :waterfall]),
    (0, none, []),
    (0, none, []),
    (4, none, [:well_bucket, :summer_grass, :ruined_fort]),
    (0, none, []),
  ])

  for (place, released) in [(0, Card.far_flute), (1, :cuckoo)] {
    game.dawdle(edit current, :you)
    current.draft(:shonagon, place, released)
    current.wait(:shonagon)
  }

  game.dawdle(edit current, :you)
  var player = Player.playing(current)
  expect player.press(" ").contains("took Dewy sandals, recited +12")
  expect Seat.all.map(seat => player.state.game.chain.points_of(seat)) == [0, 15, 12, 12]
  expect player.state.game.poet(:shonagon).cups_drunk == 0
}

test "a rival who aims at you and recites is shown to have done both" {
  var player = Player.new(562)
  _ = player.press("1 ")
  player.hurry_rivals()
  expect player.row_of(:komachi).ends_with("took Peach buds, recited +21")
  expect player.row_of(:narihira).ends_with("took Pilgrim staff")
  expect player.row_of(:shonagon).ends_with("took Stone lantern, recited +12, eyeing you")
}

test "whatever is pressed, the game can be finished" (
  seed: u32,
  season: Season?,
  choices: List<u8>,
) {
  typed = [
    "1", "2", "3", "5", "a", "b", "c", "e", "\t", "\r", " ", " ", " ", "x", "\x7f", "p", "r", "s",
  ]
  var player = Player.new(seed, season: season)
  for choice in choices {
    _ = player.press(typed[choice % typed.size])
    expect player.state.verse.all(card => player.state.game.poet(:you).hand.has(card))
    expect player.state.reaching_for is none or player.state.game.may_draft(:you)
  }

  _ = player.press("\x1b\x1b")
  player.play_to_the_end()
  expect player.state.game.is_over()
}
