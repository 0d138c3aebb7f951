// How a game ends, after five cups or on a dead chain, and what's shown then.
import io
import system { FakeDisk }
import ../cards { Card }
import ../chain { Seat }
import ../game
import ../rival
import ../samples { positions, shows_reason }
import ../words
import ./player { Player }

with Fs, Disk, FileInfo, FileControl = FakeDisk.new()

// Leaves a finished poem by Esc.
fn Player.expect_finished_garden(edit self) {
  winner = samples.cells(@screen().lines()[1], 0, 29)
  screen = @press("\x1b")
  expect @state.page == :garden and winner.contains("the prize")

  // Nothing comes between the hand and the list of keys but who won.
  rows = screen.lines()
  expect rows[19..23].join("") == winner
  expect rows[23] == "s save the poem  n new game  p poem  r rivals  ? rules  q quit"
  for invitation in ["▸", "Take", "Recite", "Link to", "Leave behind"] {
    expect not screen.contains(invitation)
  }

  // No card has a key, a price or a place in a verse.
  titles = Card.all.map(card => card.title())
  for row in rows {
    if row.starts_with("╭") { expect samples.on_cards(row).all(top => titles.has(top)) }
    if row.starts_with("╰") {
      expect samples.notes_on_cards(row).all(note => note.is_empty())
    }
  }
}

test "the game ends on the poem, where every line and every reason can be read" {
  var player = Player.finished(u32(each(1..4)))
  poem = copy player.state.game.chain
  var seen = player.screen()
  expect seen.contains("the prize") and seen.contains("Verses 1 to 3")
  for _ in 0..6 { seen.add("\n" + player.press(" ")) }
  for at, verse in poem.verses {
    expect words.lines_of(verse.cards).all(line => seen.contains(line))
    expect at == 0 or shows_reason(seen, poem.reason_at(at))
  }

  expect player.press("\x1b").contains("The last cup has passed")
}

test "after the end, the garden says who won, and doesn't ask for a verse" {
  var player = Player.finished(1)
  expect player.screen().contains("Komachi 98 · Narihira 72 · You 53 · Shonagon 53")
  screen = player.press("\x1b")
  expect screen.contains("Komachi takes the prize.") and not screen.contains("Arrange a verse")
}

test "however a game ends, the garden says who won, and invites no move" (seed: u32) {
  all = positions(seed)
  var player = Player.at(all[all.size - 1])

  // If a rival ends the game, it interrupts a verse that you're arranging.
  if all[all.size - 2].rival_to_move() is not none {
    player.state = all[all.size - 2]
    _ = player.press("ab ")
  }

  player.expect_finished_garden()
}

test "a cup that everyone drinks has no mark, and each other's comes just before its first verse" {
  var current = game.Game.new(39), expected = List<Text>()
  while current.turn() is some(seat) {
    (cup, verses) = (current.cup, current.chain.verses.size)
    if cup == 3 { game.dawdle(edit current, seat) } else { _ = rival.take_turn(edit current, seat) }
    mark = "Cup {cup}: {current.topics[cup - 1].title()}"
    if current.chain.verses.size > verses {
      expected.push_unique(mark)
      expected.push(words.lines_of(current.chain.last().cards)[0])
    }
  }

  expected.insert(0, "a hazy spring moon")
  expect expected.filter(line => line.starts_with("Cup"))
    == ["Cup 1: Summer", "Cup 2: Love", "Cup 4: Travel", "Cup 5: Winter"]

  var player = Player.playing(current), page = player.press("s")
  for _ in 0..current.chain.verses.size { page.add("\n" + player.press("\x1b[B")) }
  for text in [page, io.read_text("poem-1.txt")] {
    places = expected.map(line => text.find_bytes(line) else panic("{line} is missing"))
    expect places.is_sorted() and not text.contains("Cup 3:")
  }
}

test "a chain that stalls isn't dead, so everyone drinks the cups that are left" {
  typed = "1____1___4eTE___TE_________1____1___3____TE___3_______1____1____1cx___1d____1b____3c"
    + "_________1ex___"
  var player = Player.new(646)
  screen = player.press(typed.replace("E", "\r").replace("T", "\t").replace("_", " "))
  expect screen.contains("You 58 · Komachi 56 · Shonagon 46 · Narihira 42")
  expect player.state.game.cup == 5 and player.state.game.poets.all(poet => poet.has_answered)
  expect not screen.contains("No card") and not player.press("\x1b").contains("No card")

  _ = player.press("s")
  saved = io.read_text("poem-646.txt")
  for cup in 1..=5 { expect saved.contains("-- Cup {cup}:") == (cup <= 3) }
}

// A dead chain

test "a dead chain ends the game, says why and who won, and leaves a poem to save" {
  (cup, have_rivals_answered) = each((3, false), (3, true), (5, false))
  var player =
    Player.playing(game.before_fireflies(cup, is_cuckoo_left: false, have_rivals_answered))
  screen = player.press("a\r")

  // The fifth cup's topic is Summer.
  expect player.state.deeds[Int(Seat.you)].outcome == :recited(if cup == 5 { 9 } else { 4 })
  expect screen.contains("No card is left that can link") and screen.contains("Cup {cup} of 5")
  expect screen.contains(if cup == 5 { "You take the prize!" } else { "Komachi takes the prize." })
  player.expect_finished_garden()
  expect player.screen().contains("No card is left that can link")
  expect not player.screen().contains("The last cup has passed")

  expect player.press("s").contains("Saved as poem-1.txt")
  expect io.read_text("poem-1.txt").ends_with("fireflies stitch the short night shut     You\n")
  expect player.press("n").contains("Cup 1 of 5 · deal 2")
}

test "nothing is said while a card that could link lies at the bottom of the deck" {
  var player = Player.playing(game.before_fireflies(3, is_cuckoo_left: true))
  screens = [player.press("a\r"), player.press("p")]
  expect screens[0].contains("Komachi is composing")
  expect screens.all(screen => not screen.contains("No card") and not screen.contains("prize"))
}

test "a chain that dies with the last answer is an ordinary ending" {
  var player =
    Player.playing(game.before_fireflies(5, is_cuckoo_left: false, have_rivals_answered: true))
  screens = [player.press("a\r"), player.press("\x1b")]
  expect player.state.game.chain.is_dead() and screens[1].contains("The last cup has passed")
  expect screens.all(screen => not screen.contains("No card") and screen.contains("prize"))
}

test "a rival's verse can end the game early too, while you're arranging your own" {
  var player = Player.playing(game.before_komachi_recites_fireflies())
  expect player.press("a").contains("line 1")
  expect player.let_pass(1s).contains("No card is left that can link")
  player.expect_finished_garden()
}
