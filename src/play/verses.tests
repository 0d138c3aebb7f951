// Arranging a verse, and the reason for its points or why it's refused.
import ../cards { Card }
import ../chain { Chain, Seat, first_cup }
import ../game
import ../samples { shows_reason }
import ../words
import ./player { Player }

// In deal 1 the host leaves Autumn, Birds and Wind open. You hold Inn rooster, Frosty stars and
// Peach buds, and the stream begins with Rice planting, High pass and Snow tracks.

// This is the example in README.md.
test "a verse shows its words and its reason, before and after it's recited" {
  var player = Player.new(1)
  reason = "+12 = 3 link (Birds) + 3 measure + 4 flow (Birds Travel)\n+ 2 fresh (Hills Travel)"
  screen = player.press("2ad")
  expect screen.contains("a rooster wakes the whole inn / past this peak, another peak")
  expect screen.contains(reason)
  recited = player.press("\r")
  expect recited.contains("Link to · You") and recited.contains("Leave behind · The host")
  expect recited.contains(reason) and recited.contains("took High pass, recited +12")
  expect recited.contains("Hills~ Travel~")
}

test "Tab arranges the best verse" {
  var player = Player.new(1)
  _ = player.press("2\t")
  expect player.state.verse == [:inn_rooster, :frosty_stars]
}

test "a verse takes three cards, and not a fourth" {
  var player = Player.new(1)
  expect player.press("2adbc").contains("A verse has at most 3 images.")
  expect player.state.verse == [:inn_rooster, :high_pass, :frosty_stars]
}

test "a verse that can't be recited says why, and shows no score" {
  var player = Player.new(1)
  screen = player.press("b")
  expect screen.contains("It shares no theme with the last verse.") and not screen.contains("+")
}

test "a verse that doesn't link is refused, with the reason" {
  var player = Player.new(1)
  expect player.press("b\r").contains("It shares no theme with the last verse.")
  expect player.press("c").contains("A verse keeps to one season.")
  _ = player.press("b\x7f")
  expect player.state.verse.is_empty() and player.state.game.chain.verses.size == 1
}

test "reciting a faulty verse doesn't repeat its fault" {
  var player = Player.new(43, season: :spring)
  fault = "It needs a fresh theme, for the next poet to link to."
  expect player.press("a").contains(fault) and player.state.verse == [:bush_warbler]
  expect player.press("\r").count(fault) == 1 and player.state.game.moves == 0
}

// The measure and the topics

fn poem_of(before: List<Card>, last: [Card]) -> Chain {
  var poem = Chain.new(before)
  poem.add(:komachi, last, first_cup)
  poem
}

test "in deal 39, each verse shows its measure and its topic, and Tab counts them" {
  (typed, reason) = each(
    ("ab", "+17 = 6 link (Water Birds) + 6 measure + 4 flow (Birds Memory) + 1 fresh (Memory)"),
    ("c", "+9 = 3 link (Night) + 1 fresh (Summer) + 5 topic (Summer)"),
    (
      "\t",
      "+21 = 6 link (Night Birds) + 6 measure + 2 flow (Birds) + 2 fresh (Summer Memory)"
        + " + 5 topic (Summer)",
    ),
  )

  var player = Player.new(39)
  expect player.reason_after(typed) == reason
  expect typed != "\t" or player.state.verse == [:empty_nest, :fireflies]
}

test "the topic counts once in a verse, again in the next, and is then barred" {
  poem = poem_of([:high_pines, :far_ridge, :doorpost], [:old_blossoms, :circling_hawk])
  var first = Player.holding([:wild_geese, :maple_river, :shrine_basin], poem, :autumn)
  expect first.reason_after("ab").starts_with("+14 = ")
  expect first.reason_after("c")
    == "+20 = 3 link (Birds) + 3 measure + 6 flow (Birds Autumn Water)"
      + " + 3 fresh (Autumn Water Temple) + 5 topic (Autumn)"
  expect not first.press("\r").contains("barred")

  var second = Player.holding([:ginkgo_leaves, :incense], first.state.game.chain, :autumn)
  expect second.reason_after("ab")
    == "+22 = 6 link (Autumn Temple) + 6 measure + 4 flow (Temple Temple) + 1 fresh (Wind)"
      + " + 5 topic (Autumn)"
  expect second.press("\r").contains("Autumn is barred")

  var third = Player.holding([:torn_screen], second.state.game.chain, :autumn)
  expect third.reason_after("a") == "+6 = 3 link (Wind) + 2 flow (Wind) + 1 fresh (Home)"
  for card in Card.all.filter(each => each.has(:autumn)) {
    expect third.state.game.chain.fault([:torn_screen, card]) is some(:looks_back(:autumn))
  }
}

test "three cards are in measure after a single line, and two aren't" {
  poem = poem_of([:old_blossoms, :circling_hawk], [:wild_geese])
  var player = Player.holding([:harvest_moon, :grass_pillow, :ferry], poem, :love)
  expect player.screen().contains("3 cards would be in measure")
  expect player.reason_after("ab")
    == "+9 = 3 link (Autumn) + 4 flow (Autumn Night) + 2 fresh (Night Travel)"
  expect player.reason_after("c")
    == "+15 = 3 link (Autumn) + 3 measure + 6 flow (Autumn Night Travel)"
      + " + 3 fresh (Night Water Travel)"
}

test "a cup's last verse keeps that cup's topic, and the next verse has the next cup's" {
  var current = game.replayed(39, [
    (1, none, []),
    (1, none, [:name_in_sand, :begging_bowl]),
    (0, none, []),
    (0, none, []),
  ])

  for seat in [Seat.narihira, :shonagon] {
    current.draft(seat, 4)
    current.drink(seat)
  }

  var player = Player.playing(current)
  reason = "+11 = 3 link (Temple) + 2 flow (Temple) + 1 fresh (Summer) + 5 topic (Summer)"
  screen = player.press("d\r")
  expect screen.contains("Cup 2 of 5") and screen.lines()[5] == reason
  expect player.row_of(:you).words().get(1) == "11"

  player.play_to_the_end()
  expect player.screen().contains(reason)
  next = player.state.game.chain.reason_at(3)
  expect next.links == [:summer] and next.topic != :summer
}

test "once you've answered, a verse that you arrange is scored for the next cup" {
  var player = Player.holding([:homecoming, :persimmons], poem_of([:heron], [:ferry]), :autumn)
  _ = player.press("a\r")
  expect player.reason_after("a") == "+6 = 3 link (Home) + 2 flow (Home) + 1 fresh (Autumn)"

  // Deal 1's second topic is Night.
  player = Player.holding([:homecoming, :lamplit_loom], poem_of([:heron], [:ferry]), :autumn)
  expect player.reason_after("a\r\t").ends_with("+ 5 topic (Night)")
}

// A verse in measure names at most seven themes besides its topic, and no theme is longer than
// these.
test "the longest reason is whole as it's arranged, as the last verse and on the poem's page" {
  verse = [Card.last_cricket, :mossy_grave, :pilgrim_staff]
  var player = Player.holding(verse, poem_of([:heron], [:maple_river, :exile]), :temple)
  expect player.reason_after("abc")
    == "+30 = 9 link (Autumn Travel Memory) + 9 measure + 6 flow (Memory Memory Temple)"
      + " + 1 fresh (Temple) + 5 topic (Temple)"

  reason = player.state.reason()
  for screen in [player.press("s"), player.press("\r"), player.press("p")] {
    expect shows_reason(screen, reason)
    expect words.lines_of(verse).all(line => screen.contains(line))
  }
}
