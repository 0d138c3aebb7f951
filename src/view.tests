// A Session runs the view with no terminal.

import file_details
import io
import system { FakeDisk }
import ./cards { Card, Season, Theme }
import ./chain { Chain, Seat, first_cup }
import ./game
import ./rival
import ./samples { positions, shows_reason }
import ./score
import ./words

with Fs, Disk, FileInfo, FileControl = FakeDisk.new()

type Player { state: App, session: ui.Session }

// Returns a player who has gone past the rules.
fn Player.new(seed: u32, size: (Int, Int) = (80, 24), season: Season? = none) -> Player {
  var state = App.new(seed, season)
  state.toggle(:garden)
  Player { state, session: ui.Session.new(size) }
}

fn Player.screen(edit self) -> Text {
  frame = @session.render((edit provider) => with ui.View = edit provider { show(edit @state) })
  frame.text()
}

// Returns the screen after these keys.
fn Player.press(edit self, typed: Str) -> Text {
  _ = @screen()
  @session.send_keys(typed, uses_alt: false)
  @screen()
}

fn Player.let_pass(edit self, time: Duration) -> Text {
  _ = @screen()
  @session.advance(time)
  @screen()
}

fn Player.hurry_rivals(edit self) {
  while @state.rival_to_move() is not none { _ = @press(" ") }
}

// Takes the nearest card on each turn, and recites the best verse as soon as there is one.
fn Player.play_to_the_end(edit self) {
  while not @state.game.is_over() {
    _ = @press(
      if @state.rival_to_move() is not none {
        " "
      } else if @state.best_verse() is not none {
        "\t\r"
      } else if @state.game.poet(:you).is_out_of_time() {
        "x"
      } else if not @state.game.may_draft(:you) {
        " "
      } else if @state.game.poet(:you).hand.size == game.hand_limit {
        "1a"
      } else {
        "1"
      }
    )
  }
}

test "the garden shows the host's verse, the stream and your hand" {
  var player = Player.new(1, each((80, 24), (120, 50)))
  screen = player.screen()
  expect screen.contains("Link to · The host") and screen.contains("▸ You")
  expect player.state.game.stream.all(card => screen.contains(card.title()))
  expect player.state.game.poet(:you).hand.all(card => screen.contains(card.title()))
}

test "a window that's too small says so" {
  var player = Player.new(1, each((79, 24), (80, 23), (30, 2)))
  expect player.screen().contains("The garden needs 80 by 24.")
}

// In deal 1 the host leaves Autumn, Birds and Wind open. You hold Inn rooster, Frosty stars and
// Peach buds, and the stream begins with Rice planting, High pass and Snow tracks.

test "reaching upstream brings the cup closer" {
  var player = Player.new(1)
  _ = player.press("3")
  for _ in 0..4 { _ = player.let_pass(cup_step) }
  screen = player.screen()
  lane = screen.lines().first_where(line => line.starts_with("▸ You")) else panic("no lane")
  expect lane.char_list().find('\\') == 18 and lane.contains("3 breaths took Snow tracks")
  expect screen.count("too far") == 2
  expect player.press("1").contains("You've taken your card for this turn.")
}

test "a verse shows its words and its reason, before and after it's recited" {
  var player = Player.new(1)
  reason = "+12 = 3 link (Birds) + 3 measure + 4 flow (Birds Travel)\n+ 2 fresh (Hills Travel)"
  screen = player.press("2ad")
  expect screen.contains("a rooster wakes the whole inn / past this peak, another peak")
  expect screen.contains(reason)
  recited = player.press("\r")
  expect recited.contains("Link to · You") and recited.contains("Leave behind · The host")
  expect recited.contains(reason) and recited.contains("took High pass, recited +12")
  expect recited.contains("Hills~ Travel~")
}

test "a verse that doesn't link is refused, with the reason" {
  var player = Player.new(1)
  expect player.press("b\r").contains("It shares no theme with the last verse.")
  expect player.press("c").contains("A verse keeps to one season.")
  _ = player.press("b\x7f")
  expect player.state.verse.is_empty() and player.state.game.chain.verses.size == 1
}

test "Tab arranges the best verse" {
  var player = Player.new(1)
  _ = player.press("2\t")
  expect player.state.verse == [:inn_rooster, :frosty_stars]
}

test "rivals move one at a time, after a pause" {
  var player = Player.new(1)
  expect player.press("5 ").contains("Komachi is composing")
  expect player.let_pass(800ms).contains("Komachi is composing")
  expect player.let_pass(100ms).contains("Narihira is composing")
  expect player.press("1").contains("It's another poet's turn.")
}

test "a full hand asks which card to let go, and the cup is drunk if there's no verse" {
  var player = Player.new(1)
  for _ in 0..2 {
    _ = player.press("1 ")
    player.hurry_rivals()
  }

  expect player.press("a4").contains("Which card do you let go?")
  expect player.press(" \x7f").contains("Your turn.")
  expect player.press("4a").contains("The cup is arriving!")
  expect not player.state.game.poet(:you).hand.has(:inn_rooster) and player.state.verse.is_empty()
  expect player.press(" ").contains("press x to drink it")
  expect player.press("x").contains("drank the cup")
}

test "rivals wait while the poem is being read" {
  var player = Player.new(1)
  expect player.press("a\rp").contains("Verses 1 to 2 of 2")
  _ = player.let_pass(1m)
  expect player.press("\x1b").contains("Komachi is composing")
}

test "the game ends on the poem, where every line and every reason can be read" {
  var player = Player.new(u32(each(1..4)))
  player.play_to_the_end()
  poem = copy player.state.game.chain
  var seen = player.screen()
  expect seen.contains("the prize") and seen.contains("Verses 1 to 3")
  for _ in 0..6 { seen.add("\n" + player.press(" ")) }
  for at, verse in poem.verses {
    expect words.lines_of(verse.cards).all(line => seen.contains(line))
    expect at == 0 or shows_reason(seen, poem.reason_at(at))
  }

  expect player.press("\x1b").contains("The last cup has passed")
}

test "a finished poem is saved once, and a save that fails can be tried again" {
  var player = Player.new(1)
  expect player.press("s").contains("once the last cup has passed")
  player.play_to_the_end()
  Fs.free_bytes = 0
  expect player.press("s").contains("Not saved")
  Fs.free_bytes = 1 << 20
  expect player.press("ss").contains("Saved as poem-1.txt")
  expect io.list_names(".") == ["poem-1.txt"]

  saved = io.read_text("poem-1.txt")
  lines = player.state.game.chain.verses.flat_map(verse => words.lines_of(verse.cards))
  expect lines.all(line => saved.count(line) == 1)
}

test "the game opens on the rules, and ? brings them back" {
  var player = Player { state: App.new(1), session: ui.Session.new((80, 24)) }
  expect player.press("1").contains("Four poets sit") and player.state.game.moves == 0
  expect player.press("\r").contains("Your turn.")
  expect player.press("?").contains("Four poets sit")
}

test "Space turns between the two pages of the rules, and Enter or ? leaves either" {
  var player = Player.new(1)
  expect player.press("? ").contains("A good verse scores")
  expect player.press(" ").contains("Four poets sit")
  _ = player.press(each("", " ", "\x1b[B"))
  expect player.press(each("\r", "?")).contains("Your turn.")
}

test "r shows every rival's hand" {
  var player = Player.new(1)
  screen = player.press("r")
  expect player.state.game.poets[1..].all(
    poet => poet.hand.all(card => screen.contains(card.title()))
  )
}

test "the list of keys fits on its row" {
  var player = Player.new(1)
  for typed in ["", "1", " "] { expect player.press(typed).trim_end().ends_with("q quit") }
}

test "q asks before it throws a game away" {
  var player = Player.new(1)
  expect player.press("1 q").contains("Press q again to quit")
  expect player.let_pass(1m).contains("Press q again to quit")
  _ = player.press("aq")
  expect not player.session.has_quit()
  _ = player.press("q")
  expect player.session.has_quit()
}

test "n deals again only after the end, and asks first if the poem isn't saved" {
  var player = Player.new(u32.max_value())
  expect player.press("nn").contains("deal 4294967295")
  player.play_to_the_end()
  expect player.press("n").contains("Press n again to deal")
  expect player.press("n").contains("Cup 1 of 5 · deal 0")
  player.play_to_the_end()
  expect player.press("sn").contains("Cup 1 of 5 · deal 1")
}

test "whatever is pressed, the game can be finished" (
  seed: u32,
  season: Season?,
  choices: List<u8>,
) {
  typed = [
    "1", "2", "3", "5", "a", "b", "c", "e", "\t", "\r", " ", " ", " ", "x", "\x7f", "p", "r", "s",
  ]
  var player = Player.new(seed, season: season)
  for choice in choices {
    _ = player.press(typed[choice % typed.size])
    expect player.state.verse.all(card => player.state.game.poet(:you).hand.has(card))
    expect player.state.reaching_for is none or player.state.game.may_draft(:you)
  }

  _ = player.press("\x1b\x1b")
  player.play_to_the_end()
  expect player.state.game.is_over()
}

test "the water moves by itself, and the cup doesn't" {
  var player = Player.new(1)
  before = player.screen()
  after = player.let_pass(ripple_step)
  expect before != after and after.count("6 breaths") == 4
}

test "a verse takes three cards, and not a fourth" {
  var player = Player.new(1)
  expect player.press("2adbc").contains("A verse has at most 3 images.")
  expect player.state.verse == [:inn_rooster, :high_pass, :frosty_stars]
}

test "a verse that can't be recited says why, and shows no score" {
  var player = Player.new(1)
  screen = player.press("b")
  expect screen.contains("It shares no theme with the last verse.") and not screen.contains("+")
}

test "a rival gives you time to read a new verse" {
  var player = Player.new(1)
  _ = player.press("a\r")
  expect player.let_pass(2300ms).contains("Komachi is composing")
  expect player.let_pass(100ms).contains("Narihira is composing")
}

test "saving from the garden shows where the poem went" {
  var player = Player.new(1)
  player.play_to_the_end()
  expect player.press("\x1b").contains("Cup 5 of 5 · deal 1")
  expect player.press("s").contains("Saved as poem-1.txt")
}

test "q still asks in a window that's too small" {
  var player = Player.new(1)
  _ = player.press("1")
  player.session.resize((70, 20))
  expect player.press("q").contains("Press q again to quit")
  _ = player.press("q")
  expect player.session.has_quit()
}

test "rivals wait while the window is too small" {
  var player = Player.new(1)
  _ = player.press("5 ")
  player.session.resize((79, 24))
  _ = player.let_pass(1m)
  player.session.resize((80, 24))
  expect player.let_pass(800ms).contains("Komachi is composing")
  expect player.let_pass(100ms).contains("Narihira is composing")
}

test "a card that the window is too small to show can't be taken" {
  var player = Player.new(1, (80, 23))
  _ = player.press("5")
  expect player.state.game.poet(:you).spent == 0
}

test "whatever hides the garden, neither time nor a key makes a move" (seed: u32, at: u8) {
  all = positions(seed)
  state = all[Int(at) % all.size]
  hidden_by = [
    (app.Page.poem, (80, 24)),
    (:rivals, (80, 24)),
    (:rules, (80, 24)),
    (:points, (80, 24)),
    (:garden, (79, 50)),
    (:garden, (120, 23)),
    (:garden, (1, 1)),
  ]

  for (page, size) in hidden_by {
    var player = Player { state, session: ui.Session.new(size) }
    player.state.toggle(page)

    // Enter comes last, since it leaves a page.
    for key in "12345abcde\t x\x7f\r".chars {
      _ = (player.let_pass(1m), player.press("{key}"))
      expect player.state.game == state.game and player.state.verse == state.verse
    }
  }
}

// The rows that have something on them. The ripples are left out, since each row has its own.
fn Player.filled_rows(edit self) -> List<Text> {
  calm = @screen().replace("~", " ").replace("≈", " ")
  calm.lines().filter(line => not line.is_blank()).map(line => Text(line.trim()))
}

test "a larger terminal shows all the same rows" {
  var small = Player.new(1), large = Player.new(1, each((81, 28), (80, 29), (120, 50)))
  for typed in ["2\t", "\r", " ", "1", "p", "r", "?", " "] {
    _ = (small.press(typed), large.press(typed))
    expect large.filled_rows() == small.filled_rows()
  }
}

test "deal 39 has the cards that it always had, and shows its topics from the first turn" {
  var player = Player.new(39)
  screen = player.screen()
  rows = screen.lines()
  expect screen.contains("2 cards would be in measure")
  expect rows[7].contains("Topics: 1 Summer ★  2 ")
  expect rows[7].contains(" 3 Autumn  4 ") and rows[7].contains(" 5 Winter ")
  expect samples.on_cards(rows[8])
    == ["1 Silver grass", "2 Lotus", "3 Name in sand", "4 Snow tracks", "5 Moonrise"]
  expect samples.on_cards(rows[9])[1] == "Summer Temple ★"
  expect samples.on_cards(rows[16]) == ["a Empty nest", "b Lost bridge", "c Fireflies"]
  expect samples.on_cards(rows[17]) == ["Birds Memory", "Water Memory", "Summer Night ★"]
  expect samples.on_cards(rows[18])[2].ends_with("links")
}

test "a verse that's too long for one row is shown whole, with its reason" {
  var player = Player.new(39)
  screen = player.press("abc")
  lines = ["last year's empty nest", "the river forgets its bridge", "the night's first firefly"]
  for line in lines { expect screen.contains(line) }
  expect screen.contains(
    "+20 = 9 link (Night Water Birds) + 4 flow (Birds Memory)\n"
      + "+ 2 fresh (Summer Memory) + 5 topic (Summer)"
  )
}

// The whole screen at 80 by 24 has each line of the verse in order, and its points or its fault.
fn expect_whole_verse(state: App) {
  var frame = Frame.new((80, 24))
  draw(edit frame, state, 0)
  (screen, poem) = (frame.text(), state.game.chain)
  expect screen.replace(" /\n", " / ").contains(words.lines_of(state.verse).join(" / "))
  expect screen.contains(state.notice)
  if state.verse.is_empty() { return }
  if poem.fault(state.verse) is some(fault) {
    expect screen.contains("{fault}")
  } else {
    expect shows_reason(
      screen,
      score.reason_for(state.verse, poem.last().cards, samples.your_topic(state.game)),
    )
  }
}

// Returns a card for each length that this line of a long verse can have.
fn one_of_each_length(line: Size) -> List<Card> {
  Map.of(Card.all, card => (words.lines_of([card; 3])[line].size, card)).values()
}

test "a verse is shown whole, whatever the lengths of its lines" {
  state = Player.new(1).state
  (fives, sevens) = (one_of_each_length(0), one_of_each_length(1))
  seven = sevens[each(0..sevens.size)]
  expect_whole_verse(app.arranging(state, [seven]))
  for other in sevens { expect_whole_verse(app.arranging(state, [seven, other])) }
  for first in fives {
    for third in fives {
      expect_whole_verse(app.arranging(state, [first, seven, third]))
    }
  }
}

test "the longest lines are shown whole, with their reason or refusal, after any key" (seed: u32) {
  // These have 26, 38 and 27 characters.
  longest = [Card.racing_clouds, :fishing_boats, :lost_bridge]
  pressed = "15e xsq".char_list().map(letter => tui.Key.char(letter)) + [:tab, :enter]
  for position in positions(seed) {
    for key in pressed {
      var state = app.arranging(position, longest)
      keys.press(edit state, key)
      if not state.game.is_over() { expect_whole_verse(state) }
    }
  }
}

// Returns a deal after these turns. Each has the place that's drafted from, any card that's let go,
// and any verse.
fn replayed(seed: u32, turns: [(Size, Card?, List<Card>)]) -> game.Game {
  var current = game.Game.new(seed)
  for (place, released, verse) in turns {
    seat = current.turn() else panic("the game is over")
    current.draft(seat, place, released)
    if verse.is_empty() { current.wait(seat) } else { current.recite(seat, verse) }
  }

  current
}

test "Shonagon recites the verse that she holds when her cup arrives" {
  var current = replayed(85, [
    (0, none, []),
    (0, none, []),
    (0, none, [:wind_chime, :white_sail, :waterfall]),
    (0, none, []),
    (0, none, []),
    (4, none, [:well_bucket, :summer_grass, :ruined_fort]),
    (0, none, []),
  ])

  for (place, released) in [(0, Card.far_flute), (1, :cuckoo)] {
    game.dawdle(edit current, :you)
    current.draft(:shonagon, place, released)
    current.wait(:shonagon)
  }

  game.dawdle(edit current, :you)
  var player = Player.of(current)
  expect player.press(" ").contains("took Dewy sandals, recited +12")
  expect Seat.all.map(seat => player.state.game.chain.points_of(seat)) == [0, 15, 12, 12]
  expect player.state.game.poet(:shonagon).cups_drunk == 0
}

fn Player.row_of(edit self, seat: Seat) -> Text {
  screen = @screen()
  screen.lines().first_where(line => samples.cells(line, 2, 10) == seat.title)
    else panic("{seat.title} has no row")
}

test "a rival who aims at you and recites is shown to have done both" {
  var player = Player.new(562)
  _ = player.press("1 ")
  player.hurry_rivals()
  expect player.row_of(:komachi).ends_with("took Peach buds, recited +21")
  expect player.row_of(:narihira).ends_with("took Pilgrim staff")
  expect player.row_of(:shonagon).ends_with("took Stone lantern, recited +12, eyeing you")
}

test "after the end, the garden says who won, and doesn't ask for a verse" {
  var player = Player.new(1)
  player.play_to_the_end()
  expect player.screen().contains("Komachi 98 · Narihira 72 · You 53 · Shonagon 53")
  screen = player.press("\x1b")
  expect screen.contains("Komachi takes the prize.") and not screen.contains("Arrange a verse")
}

// Leaves a finished poem by Esc.
fn Player.expect_finished_garden(edit self) {
  winner = samples.cells(@screen().lines()[1], 0, 29)
  screen = @press("\x1b")
  expect @state.page == :garden and winner.contains("the prize")

  // Nothing comes between the hand and the list of keys but who won.
  rows = screen.lines()
  expect rows[19..23].join("") == winner
  expect rows[23] == "s save the poem  n new game  p poem  r rivals  ? rules  q quit"
  for invitation in ["▸", "Take", "Recite", "Link to", "Leave behind"] {
    expect not screen.contains(invitation)
  }

  // No card has a key, a price or a place in a verse.
  titles = Card.all.map(card => card.title())
  for row in rows {
    if row.starts_with("╭") { expect samples.on_cards(row).all(top => titles.has(top)) }
    if row.starts_with("╰") {
      expect samples.notes_on_cards(row).all(note => note.is_empty())
    }
  }
}

test "however a game ends, the garden says who won, and invites no move" (seed: u32) {
  all = positions(seed)
  var player = Player { state: all[all.size - 1], session: ui.Session.new((80, 24)) }

  // If a rival ends the game, it interrupts a verse that you're arranging.
  if all[all.size - 2].rival_to_move() is not none {
    player.state = all[all.size - 2]
    _ = player.press("ab ")
  }

  player.expect_finished_garden()
}

fn Player.of(current: game.Game) -> Player {
  Player { state: app.playing(current), session: ui.Session.new((80, 24)) }
}

test "a dead chain ends the game, says why and who won, and leaves a poem to save" {
  (cup, have_rivals_answered) = each((3, false), (3, true), (5, false))
  var player = Player.of(game.before_fireflies(cup, is_cuckoo_left: false, have_rivals_answered))
  screen = player.press("a\r")

  // The fifth cup's topic is Summer.
  expect player.state.deeds[Int(Seat.you)].outcome == :recited(if cup == 5 { 9 } else { 4 })
  expect screen.contains("No card is left that can link") and screen.contains("Cup {cup} of 5")
  expect screen.contains(if cup == 5 { "You take the prize!" } else { "Komachi takes the prize." })
  player.expect_finished_garden()
  expect player.screen().contains("No card is left that can link")
  expect not player.screen().contains("The last cup has passed")

  expect player.press("s").contains("Saved as poem-1.txt")
  expect io.read_text("poem-1.txt").ends_with("fireflies stitch the short night shut     You\n")
  expect player.press("n").contains("Cup 1 of 5 · deal 2")
}

test "nothing is said while a card that could link lies at the bottom of the deck" {
  var player = Player.of(game.before_fireflies(3, is_cuckoo_left: true))
  screens = [player.press("a\r"), player.press("p")]
  expect screens[0].contains("Komachi is composing")
  expect screens.all(screen => not screen.contains("No card") and not screen.contains("prize"))
}

test "a chain that dies with the last answer is an ordinary ending" {
  var player =
    Player.of(game.before_fireflies(5, is_cuckoo_left: false, have_rivals_answered: true))
  screens = [player.press("a\r"), player.press("\x1b")]
  expect player.state.game.chain.is_dead() and screens[1].contains("The last cup has passed")
  expect screens.all(screen => not screen.contains("No card") and screen.contains("prize"))
}

test "a rival's verse can end the game early too, while you're arranging your own" {
  var player = Player.of(game.before_komachi_recites_fireflies())
  expect player.press("a").contains("line 1")
  expect player.let_pass(1s).contains("No card is left that can link")
  player.expect_finished_garden()
}

test "a cup that everyone drinks has no mark, and each other's comes just before its first verse" {
  var current = game.Game.new(39), expected = List<Text>()
  while current.turn() is some(seat) {
    (cup, verses) = (current.cup, current.chain.verses.size)
    if cup == 3 { game.dawdle(edit current, seat) } else { _ = rival.take_turn(edit current, seat) }
    mark = "Cup {cup}: {current.topics[cup - 1].title()}"
    if current.chain.verses.size > verses {
      expected.push_unique(mark)
      expected.push(words.lines_of(current.chain.last().cards)[0])
    }
  }

  expected.insert(0, "a hazy spring moon")
  expect expected.filter(line => line.starts_with("Cup"))
    == ["Cup 1: Summer", "Cup 2: Love", "Cup 4: Travel", "Cup 5: Winter"]

  var player = Player.of(current), page = player.press("s")
  for _ in 0..current.chain.verses.size { page.add("\n" + player.press("\x1b[B")) }
  for text in [page, io.read_text("poem-1.txt")] {
    places = expected.map(line => text.find_bytes(line) else panic("{line} is missing"))
    expect places.is_sorted() and not text.contains("Cup 3:")
  }
}

// The reason for the verse that's being arranged.
fn Player.reason_after(edit self, typed: Str) -> Text {
  samples.reason_on(@press(typed).lines()[21..].map(line => Text(line)))
}

test "in deal 39, each verse shows its measure and its topic, and Tab counts them" {
  (typed, reason) = each(
    ("ab", "+17 = 6 link (Water Birds) + 6 measure + 4 flow (Birds Memory) + 1 fresh (Memory)"),
    ("c", "+9 = 3 link (Night) + 1 fresh (Summer) + 5 topic (Summer)"),
    (
      "\t",
      "+21 = 6 link (Night Birds) + 6 measure + 2 flow (Birds) + 2 fresh (Summer Memory)"
        + " + 5 topic (Summer)",
    ),
  )

  var player = Player.new(39)
  expect player.reason_after(typed) == reason
  expect typed != "\t" or player.state.verse == [:empty_nest, :fireflies]
}

fn poem_of(before: List<Card>, last: [Card]) -> Chain {
  var poem = Chain.new(before)
  poem.add(:komachi, last, first_cup)
  poem
}

fn Player.holding(hand: [Card], poem: Chain, topic: Theme) -> Player {
  Player.of(game.position(poem, hand, topic))
}

test "the topic counts once in a verse, again in the next, and is then barred" {
  poem = poem_of([:high_pines, :far_ridge, :doorpost], [:old_blossoms, :circling_hawk])
  var first = Player.holding([:wild_geese, :maple_river, :shrine_basin], poem, :autumn)
  expect first.reason_after("ab").starts_with("+14 = ")
  expect first.reason_after("c")
    == "+20 = 3 link (Birds) + 3 measure + 6 flow (Birds Autumn Water)"
      + " + 3 fresh (Autumn Water Temple) + 5 topic (Autumn)"
  expect not first.press("\r").contains("barred")

  var second = Player.holding([:ginkgo_leaves, :incense], first.state.game.chain, :autumn)
  expect second.reason_after("ab")
    == "+22 = 6 link (Autumn Temple) + 6 measure + 4 flow (Temple Temple) + 1 fresh (Wind)"
      + " + 5 topic (Autumn)"
  expect second.press("\r").contains("Autumn is barred")

  var third = Player.holding([:torn_screen], second.state.game.chain, :autumn)
  expect third.reason_after("a") == "+6 = 3 link (Wind) + 2 flow (Wind) + 1 fresh (Home)"
  for card in Card.all.filter(each => each.has(:autumn)) {
    expect third.state.game.chain.fault([:torn_screen, card]) is some(:looks_back(:autumn))
  }
}

test "three cards are in measure after a single line, and two aren't" {
  poem = poem_of([:old_blossoms, :circling_hawk], [:wild_geese])
  var player = Player.holding([:harvest_moon, :grass_pillow, :ferry], poem, :love)
  expect player.screen().contains("3 cards would be in measure")
  expect player.reason_after("ab")
    == "+9 = 3 link (Autumn) + 4 flow (Autumn Night) + 2 fresh (Night Travel)"
  expect player.reason_after("c")
    == "+15 = 3 link (Autumn) + 3 measure + 6 flow (Autumn Night Travel)"
      + " + 3 fresh (Night Water Travel)"
}

test "a cup's last verse keeps that cup's topic, and the next verse has the next cup's" {
  var current = replayed(39, [
    (1, none, []),
    (1, none, [:name_in_sand, :begging_bowl]),
    (0, none, []),
    (0, none, []),
  ])

  for seat in [Seat.narihira, :shonagon] {
    current.draft(seat, 4)
    current.drink(seat)
  }

  var player = Player.of(current)
  reason = "+11 = 3 link (Temple) + 2 flow (Temple) + 1 fresh (Summer) + 5 topic (Summer)"
  screen = player.press("d\r")
  expect screen.contains("Cup 2 of 5") and screen.lines()[5] == reason
  expect player.row_of(:you).words().get(1) == "11"

  player.play_to_the_end()
  expect player.screen().contains(reason)
  next = player.state.game.chain.reason_at(3)
  expect next.links == [:summer] and next.topic != :summer
}

test "once you've answered, a verse that you arrange is scored for the next cup" {
  var player = Player.holding([:homecoming, :persimmons], poem_of([:heron], [:ferry]), :autumn)
  _ = player.press("a\r")
  expect player.reason_after("a") == "+6 = 3 link (Home) + 2 flow (Home) + 1 fresh (Autumn)"

  // Deal 1's second topic is Night.
  player = Player.holding([:homecoming, :lamplit_loom], poem_of([:heron], [:ferry]), :autumn)
  expect player.reason_after("a\r\t").ends_with("+ 5 topic (Night)")
}

// A verse in measure names at most seven themes besides its topic, and no theme is longer than
// these.
test "the longest reason is whole as it's arranged, as the last verse and on the poem's page" {
  verse = [Card.last_cricket, :mossy_grave, :pilgrim_staff]
  var player = Player.holding(verse, poem_of([:heron], [:maple_river, :exile]), :temple)
  expect player.reason_after("abc")
    == "+30 = 9 link (Autumn Travel Memory) + 9 measure + 6 flow (Memory Memory Temple)"
      + " + 1 fresh (Temple) + 5 topic (Temple)"

  reason = player.state.reason()
  for screen in [player.press("s"), player.press("\r"), player.press("p")] {
    expect shows_reason(screen, reason)
    expect words.lines_of(verse).all(line => screen.contains(line))
  }
}

// The garden shows a first turn, with a host's verse that begins this way, and these topics.
fn Player.expect_opening(edit self, verse: Str, topics: [Str; 5]) {
  rows = @screen().lines().map(row => Text(row.trim()))
  expect rows[0].ends_with("Link to · The host") and rows[1..4].join(" / ").starts_with(verse)
  for at, topic in topics { expect rows[7].contains(" {at + 1} {topic} ") }
}

// What's on one row of the stream's cards, which begin on row 8, or of yours, which begin on 16.
fn Player.on_cards(edit self, row: Size) -> List<Text> { samples.on_cards(@screen().lines()[row]) }

test "deal 41 in summer has its own cards, under another opening and other topics" {
  var player = Player.new(41, season: :summer), plain = Player.new(41)
  player.expect_opening(
    "the night's first firefly / rice planters wade through the sky / torches on dark waves",
    ["Autumn", "Hills", "Winter", "Travel", "Spring"],
  )
  expect player.on_cards(8)
    == ["1 Maple river", "2 Midnight bell", "3 Far ridge", "4 Name in sand", "5 Paper kite"]
  expect player.on_cards(16) == ["a Frosty stars", "b High pass", "c Hermit"]
  expect player.on_cards(9)[0].ends_with("★") and not player.on_cards(17)[0].ends_with("★")
  expect player.state.game.poets == plain.state.game.poets
}

test "in deal 41, a verse links to the summer opening that doesn't link to the deal's own" {
  var player = Player.new(41, season: :summer), plain = Player.new(41)
  expect player.reason_after("ab")
    == "+11 = 3 link (Night) + 3 measure + 2 flow (Night) + 3 fresh (Winter Hills Travel)"
  expect plain.state.game.chain.last().cards[0].has(:autumn)
  expect plain.press("ab\r").contains("It shares no theme with the last verse.")
  expect plain.state.game.moves == 0
}

test "a poem is scored and saved in the season that was chosen" {
  var player = Player.new(41, season: :summer)
  expect player.reason_after("1d")
    == "+11 = 3 link (Water) + 2 flow (Water) + 1 fresh (Autumn) + 5 topic (Autumn)"
  expect player.on_cards(8)[4] == "5 Ginkgo leaves"
  expect player.press("\r").contains("took Maple river, recited +11")
  player.play_to_the_end()
  _ = player.press("s")
  expect io.read_text("poem-41.txt").starts_with("""
    Before the Cup Arrives
    Linked verse from the garden stream, deal 41 in summer

    the night's first firefly
    rice planters wade through the sky
    torches on dark waves                     The host

    -- Cup 1: Autumn --

    {words.lines_of([:maple_river])[0].pad_end(42)}You
    """)
}

test "choosing a deal's own season changes neither the game nor its saved poem" {
  var player = Player.new(41, season: :autumn), plain = Player.new(41)
  player.play_to_the_end()
  plain.play_to_the_end()
  expect player.state.game == plain.state.game and player.screen() == plain.screen()
  _ = (player.press("s"), plain.press("s"))
  expect io.read_text("poem-41.txt") == io.read_text("poem-41-2.txt")
}

test "n deals again in the season that was chosen" {
  var player = Player.new(43, season: :spring)
  player.expect_opening("a hazy spring moon", ["Summer", "Night", "Autumn", "Wind", "Winter"])
  player.play_to_the_end()
  expect player.press("sn").contains("deal 44")
  player.expect_opening("a hazy spring moon", ["Summer", "Night", "Autumn", "Water", "Winter"])
  expect player.on_cards(16) == ["a Lotus", "b Snow tracks", "c Ruined fort"]
}

test "a deal's own season carries on to the next only if it was chosen" {
  is_chosen = each(false, true)
  var player = Player.new(43, season: if is_chosen { :autumn } else { none })
  expect player.state.game.chain.last().cards[0].has(:autumn)
  player.play_to_the_end()
  expect player.press("nn").contains("deal 44")
  expect player.state.game.chain.last().cards[0].has(if is_chosen { :autumn } else { :winter })
}

test "deal 43 can open in the snow" {
  var player = Player.new(43, season: :winter)
  player.expect_opening(
    "first snow on the peak / the woodcutter heads for home / the last warm charcoal",
    ["Spring", "Night", "Summer", "Wind", "Autumn"],
  )
  expect player.on_cards(16) == ["a Bush warbler", "b Peach buds", "c Parting"]
}

fn Player.finished(seed: u32, season: Season? = none) -> Player {
  var player = Player.new(seed, season: season)
  player.play_to_the_end()
  player
}

test "s writes a saved poem again if its file has gone" {
  var player = Player.finished(41)
  _ = player.press("ss")
  expect io.list_names(".") == ["poem-41.txt"]
  text = io.read_text("poem-41.txt")
  io.remove("poem-41.txt")
  expect player.press("s").contains("Saved as poem-41.txt")
  expect io.list_names(".") == ["poem-41.txt"] and io.read_text("poem-41.txt") == text
  _ = player.press("q")
  expect player.session.has_quit()
}

test "a saved poem keeps its name, and whatever has that name is left alone" {
  io.save("poem-41.txt", "older")
  var player = Player.finished(41)
  expect player.press("s").contains("Saved as poem-41-2.txt")
  io.remove("poem-41.txt")
  io.remove("poem-41-2.txt")
  expect player.press("s").contains("Saved as poem-41-2.txt")
  expect io.list_names(".") == ["poem-41-2.txt"]

  io.save("poem-41-2.txt", "mine")
  expect player.press("s").contains("Saved as poem-41-2.txt")
  expect io.list_names(".") == ["poem-41-2.txt"] and io.read_text("poem-41-2.txt") == "mine"
}

test "a poem that can't be written again is no longer saved" {
  var player = Player.finished(41)
  _ = player.press("s")
  io.remove("poem-41.txt")
  Fs.free_bytes = 0
  expect player.press("s").contains(`Not saved: "./poem-41.txt": the disk is full`)
  expect not player.press("\x1b[B").contains("Saved as")
  expect player.press(each("q", "n")).contains("This poem isn't saved.")
}

// What can become of one of a poem's names between two presses of s.
type Meddling = left_alone | removed | other_text | folder | dangling_link

fn meddle(name: Str, meddling: Meddling) {
  if meddling is not :left_alone { io.remove("./{name}") }
  match meddling {
    :left_alone | :removed => {}
    :other_text => io.save("./{name}", "mine")
    :folder => io.make_folders("./{name}")
    :dangling_link => file_details.make_symlink("nowhere", "./{name}")
  }
}

test "whatever becomes of the folder, s says that a poem is saved just when its name is there" (
  rounds: [(Meddling, Meddling, Bool); 6],
) {
  names = ["poem-1.txt", "poem-1-2.txt", "poem-1-3.txt"]
  var player = Player.of(game.before_fireflies(3, is_cuckoo_left: false))
  _ = player.press("a\rs")
  text = io.read("poem-1.txt")
  var saved_as: Text? = "poem-1.txt"
  for (first, second, is_disk_full) in rounds {
    Fs.free_bytes = 1 << 20
    meddle(names[0], first)
    meddle(names[1], second)
    if is_disk_full { Fs.free_bytes = 0 }

    taken = io.list_names(".")
    name = saved_as else Text(names.filter(each => not taken.has(each))[0])
    var expected = copy Fs.files
    if not taken.has(name) and not is_disk_full { expected[name] = text }
    saved_as = if taken.has(name) or not is_disk_full { name } else { none }

    screen = player.press("s")
    expect Fs.files == expected and io.exists("./{name}") == (saved_as is not none)
    expect screen.contains(if saved_as is none { "Not saved: " } else { "Saved as {name}" })
    expect player.state.has_unsaved_play() == (saved_as is none)
  }
}

const ctrl_c_warning = "This poem isn't saved. Press Ctrl-C again to quit."

test "rivals wait while Ctrl-C asks, and q and Ctrl-C each confirm only their own warning" {
  var player = Player.new(41, season: :summer)
  expect player.press("1d\r\x03").contains(ctrl_c_warning)
  screen = player.let_pass(1h)
  expect screen.contains(ctrl_c_warning) and screen.contains("Komachi is composing")
  expect player.press("q").contains("Press q again to quit")
  expect player.press("\x03").contains(ctrl_c_warning) and not player.session.has_quit()
  _ = player.press("\x03")
  expect player.session.has_quit()
}

// Every byte that a key sends by itself, and then Up, F1, Delete, the keypad's Enter, Alt-q,
// Ctrl-Alt-C, Ctrl-C and Ctrl-Shift-C as kitty sends them, and a paste.
fn every_keystroke() -> List<Text> {
  longer: List<Text> = [
    "\x1b[A", "\x1bOP", "\x1b[3~", "\x1bOM", "\x1bq", "\x1b\x03", "\x1b[99;5u", "\x1b[99;6u",
    "\x1b[200~qqnn\x03\x03\x1b[201~",
  ]
  List.filled_by(128, byte => "{Char(u8(byte))}") + longer
}

test "once a move has been made, no single key discards an unsaved poem" {
  all = positions(41).filter(position => position.game.moves > 0)
  var state = all[each(0, all.size - 1)]
  page = each(app.Page.all)
  if state.page != page { state.toggle(page) }
  size = each((80, 24), (60, 10))
  for typed in every_keystroke() {
    var player = Player { state, session: ui.Session.new(size) }
    screen = player.press(typed)
    expect not player.session.has_quit() and player.state.game.moves >= state.game.moves

    // Nor does the same key again, unless the first one asked.
    if screen.contains("This poem isn't saved.") { continue }
    _ = player.press(typed)
    expect not player.session.has_quit() and player.state.game.moves >= state.game.moves
  }
}

test "Ctrl-C asks just when q would, on any page and in a window that's too small" {
  var player = Player.new(41)
  stage = each("dealt", "begun", "finished", "saved")
  if stage == "begun" {
    _ = player.press("1")
  } else if stage != "dealt" {
    player.play_to_the_end()
  }

  if stage == "saved" { _ = player.press("s") }
  is_at_risk = stage == "begun" or stage == "finished"
  for page in app.Page.all {
    if player.state.page != page { player.state.toggle(page) }
    for size in [(80, 24), (60, 10)] {
      for (key, warning) in [("q", "Press q again to quit anyway."), ("\x03", ctrl_c_warning)] {
        var other = Player { state: player.state, session: ui.Session.new(size) }
        expect other.press(key).contains(warning) == is_at_risk
        expect other.session.has_quit() != is_at_risk
      }
    }
  }
}

test "q, n and Ctrl-C each confirm only their own warning" {
  var player = Player.of(game.before_fireflies(3, is_cuckoo_left: false))
  (first, second) = (each("q", "n", "\x03"), each("q", "n", "\x03"))
  screen = player.press("a\r{first}{second}")
  expect (player.session.has_quit() or player.state.game.moves == 0) == (first == second)
  expect first == second or screen.contains("Press {second.replace("\x03", "Ctrl-C")} again")
}

// Whether `key` quits if it's pressed twice, with something else typed in between.
fn quits_around(state: App, key: Str, between: Str) -> Bool {
  var player = Player { state, session: ui.Session.new((80, 24)) }
  for typed in [key, between, key] { _ = player.press(typed) }
  player.session.has_quit()
}

test "the same keys withdraw Ctrl-C's warning as q's" {
  var player = Player.new(41)
  _ = player.press("1")
  for typed in every_keystroke() {
    // These end in one of the two keys themselves.
    if ["q", "\x03", "\x1bq", "\x1b\x03", "\x1b[99;5u"].has(typed) { continue }
    expect quits_around(player.state, "\x03", typed) == quits_around(player.state, "q", typed)
  }
}

test "a line feed is Enter, as tmux sends it for the keypad's" {
  var player = Player { state: App.new(41, :summer), session: ui.Session.new((80, 24)) }
  expect player.press("\n1d\n").contains("took Maple river, recited +11")
  expect player.press("p\n").contains("Komachi is composing")
}

// Each list has the ways that terminals send one key: Enter, Backspace, Up and Down.
const spellings: List<List<Text>> = [
  ["\r", "\n", "\x1bOM"],
  ["\x7f", "\x08"],
  ["\x1b[A", "\x1bOA"],
  ["\x1b[B", "\x1bOB"],
]

fn state_after(state: App, typed: Str) -> App {
  var player = Player { state, session: ui.Session.new((80, 24)) }
  _ = player.press(typed)
  player.state
}

test "a key does the same however it's sent, and nothing if it's pasted" (
  seed: u32,
  at: u8,
  is_warned: Bool,
) {
  all = positions(seed)
  var state = copy all[Int(at) % all.size]
  if is_warned and state.has_unsaved_play() { state = state_after(state, "q") }
  for page in app.Page.all {
    if state.page != page { state.toggle(page) }
    for ways in spellings {
      usual = state_after(state, ways[0])
      for sent in ways[1..] { expect state_after(state, sent) == usual }
    }

    expect state_after(state, "\x1b[200~1a\t{spellings.join([]).join("")}\x1b[201~") == state
  }
}

test "deal 41 in spring is named so on every page and in its poem, and deal 42 needs no season" {
  var player = Player { state: App.new(41, :spring), session: ui.Session.new((80, 24)) }
  for typed in ["", " ", "\r", "p", "r"] {
    expect player.press(typed).contains("Cup 1 of 5 · deal 41 in spring\n")
  }

  _ = player.press("\r")
  player.play_to_the_end()
  expect player.press("s").contains("Saved as poem-41.txt")
  expect io.read_text("poem-41.txt").lines()[1]
    == "Linked verse from the garden stream, deal 41 in spring"
  expect player.press("n").contains("Cup 1 of 5 · deal 42\n")
  player.play_to_the_end()
  expect player.press("nn").contains("Cup 1 of 5 · deal 43 in spring\n")
}

// Returns what follows "deal", to the end of its line.
fn deal_named_in(text: Str) -> Text {
  (_, some(rest)) = text.cut_text(" deal ") else panic("no deal is named")
  rest.lines()[0]
}

// Deals the game that a friend would get from a name such as "41" or "41 in summer".
fn dealt_from(name: Str) -> game.Game {
  (number, season) = name.cut_text(" in ")
  seed = u32(number.to_int() else panic("the name has no number"))
  game.Game.new(seed, season.map(word => Season.from_name(word) else panic("that's no season")))
}

test "the name on each page and in the saved poem gives that deal, with a season only if needed" (
  seed: u32,
  season: Season?,
) {
  var player = Player.new(seed, season: season)
  dealt = copy player.state.game
  name = deal_named_in(player.screen())
  expect dealt_from(name) == dealt
  expect (name == "{seed}") == (dealt_from("{seed}") == dealt)
  for typed in ["p", "r", "?", " ", "\r"] { expect deal_named_in(player.press(typed)) == name }
  player.play_to_the_end()
  _ = player.press("s")
  expect deal_named_in(io.read_text("./poem-{seed}.txt")) == name
}
