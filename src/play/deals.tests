// What a deal's number and season give, and how the deal is named.
import io
import system { FakeDisk }
import ../app { App }
import ../cards { Season }
import ../game
import ../samples
import ../words
import ./player { Player }

with Fs, Disk, FileInfo, FileControl = FakeDisk.new()

// The garden shows a first turn, with a host's verse that begins this way, and these topics.
fn Player.expect_opening(edit self, verse: Str, topics: [Str; 5]) {
  rows = @screen().lines().map(row => Text(row.trim()))
  expect rows[0].ends_with("Link to · The host") and rows[1..4].join(" / ").starts_with(verse)
  for at, topic in topics { expect rows[7].contains(" {at + 1} {topic} ") }
}

// What's on one row of the stream's cards, which begin on row 8, or of yours, which begin on 16.
fn Player.on_cards(edit self, row: Size) -> List<Text> { samples.on_cards(@screen().lines()[row]) }

test "deal 39 has the cards that it always had, and shows its topics from the first turn" {
  var player = Player.new(39)
  screen = player.screen()
  rows = screen.lines()
  expect screen.contains("2 cards would be in measure")
  expect rows[7].contains("Topics: 1 Summer ★  2 ")
  expect rows[7].contains(" 3 Autumn  4 ") and rows[7].contains(" 5 Winter ")
  expect samples.on_cards(rows[8])
    == ["1 Silver grass", "2 Lotus", "3 Name in sand", "4 Snow tracks", "5 Moonrise"]
  expect samples.on_cards(rows[9])[1] == "Summer Temple ★"
  expect samples.on_cards(rows[16]) == ["a Empty nest", "b Lost bridge", "c Fireflies"]
  expect samples.on_cards(rows[17]) == ["Birds Memory", "Water Memory", "Summer Night ★"]
  expect samples.on_cards(rows[18])[2].ends_with("links")
}

test "deal 41 in summer has its own cards, under another opening and other topics" {
  var player = Player.new(41, season: :summer), plain = Player.new(41)
  player.expect_opening(
    "the night's first firefly / rice planters wade through the sky / torches on dark waves",
    ["Autumn", "Hills", "Winter", "Travel", "Spring"],
  )
  expect player.on_cards(8)
    == ["1 Maple river", "2 Midnight bell", "3 Far ridge", "4 Name in sand", "5 Paper kite"]
  expect player.on_cards(16) == ["a Frosty stars", "b High pass", "c Hermit"]
  expect player.on_cards(9)[0].ends_with("★") and not player.on_cards(17)[0].ends_with("★")
  expect player.state.game.poets == plain.state.game.poets
}

test "in deal 41, a verse links to the summer opening that doesn't link to the deal's own" {
  var player = Player.new(41, season: :summer), plain = Player.new(41)
  expect player.reason_after("ab")
    == "+11 = 3 link (Night) + 3 measure + 2 flow (Night) + 3 fresh (Winter Hills Travel)"
  expect plain.state.game.chain.last().cards[0].has(:autumn)
  expect plain.press("ab\r").contains("It shares no theme with the last verse.")
  expect plain.state.game.moves == 0
}

test "deal 43 can open in the snow" {
  var player = Player.new(43, season: :winter)
  player.expect_opening(
    "first snow on the peak / the woodcutter heads for home / the last warm charcoal",
    ["Spring", "Night", "Summer", "Wind", "Autumn"],
  )
  expect player.on_cards(16) == ["a Bush warbler", "b Peach buds", "c Parting"]
}

test "a poem is scored and saved in the season that was chosen" {
  var player = Player.new(41, season: :summer)
  expect player.reason_after("1d")
    == "+11 = 3 link (Water) + 2 flow (Water) + 1 fresh (Autumn) + 5 topic (Autumn)"
  expect player.on_cards(8)[4] == "5 Ginkgo leaves"
  expect player.press("\r").contains("took Maple river, recited +11")
  player.play_to_the_end()
  _ = player.press("s")
  expect io.read_text("poem-41.txt").starts_with("""
    Before the Cup Arrives
    Linked verse from the garden stream, deal 41 in summer

    the night's first firefly
    rice planters wade through the sky
    torches on dark waves                     The host

    -- Cup 1: Autumn --

    {words.lines_of([:maple_river])[0].pad_end(42)}You
    """)
}

test "choosing a deal's own season changes neither the game nor its saved poem" {
  var player = Player.finished(41, season: :autumn), plain = Player.finished(41)
  expect player.state.game == plain.state.game and player.screen() == plain.screen()
  _ = (player.press("s"), plain.press("s"))
  expect io.read_text("poem-41.txt") == io.read_text("poem-41-2.txt")
}

test "n deals again in the season that was chosen" {
  var player = Player.new(43, season: :spring)
  player.expect_opening("a hazy spring moon", ["Summer", "Night", "Autumn", "Wind", "Winter"])
  player.play_to_the_end()
  expect player.press("sn").contains("deal 44")
  player.expect_opening("a hazy spring moon", ["Summer", "Night", "Autumn", "Water", "Winter"])
  expect player.on_cards(16) == ["a Lotus", "b Snow tracks", "c Ruined fort"]
}

test "a deal's own season carries on to the next only if it was chosen" {
  is_chosen = each(false, true)
  var player = Player.new(43, season: if is_chosen { :autumn } else { none })
  expect player.state.game.chain.last().cards[0].has(:autumn)
  player.play_to_the_end()
  expect player.press("nn").contains("deal 44")
  expect player.state.game.chain.last().cards[0].has(if is_chosen { :autumn } else { :winter })
}

// A deal's name

test "deal 41 in spring is named so on every page and in its poem, and deal 42 needs no season" {
  var player = Player.at(App.new(41, :spring))
  for typed in ["", " ", "\r", "p", "r"] {
    expect player.press(typed).contains("Cup 1 of 5 · deal 41 in spring\n")
  }

  _ = player.press("\r")
  player.play_to_the_end()
  expect player.press("s").contains("Saved as poem-41.txt")
  expect io.read_text("poem-41.txt").lines()[1]
    == "Linked verse from the garden stream, deal 41 in spring"
  expect player.press("n").contains("Cup 1 of 5 · deal 42\n")
  player.play_to_the_end()
  expect player.press("nn").contains("Cup 1 of 5 · deal 43 in spring\n")
}

// Returns what follows "deal", to the end of its line.
fn deal_named_in(text: Str) -> Text {
  (_, some(rest)) = text.cut_text(" deal ") else panic("no deal is named")
  rest.lines()[0]
}

// Deals the game that a friend would get from a name such as "41" or "41 in summer".
fn dealt_from(name: Str) -> game.Game {
  (number, season) = name.cut_text(" in ")
  seed = u32(number.to_int() else panic("the name has no number"))
  game.Game.new(seed, season.map(word => Season.from_name(word) else panic("that's no season")))
}

test "the name on each page and in the saved poem gives that deal, with a season only if needed" (
  seed: u32,
  season: Season?,
) {
  var player = Player.new(seed, season: season)
  dealt = copy player.state.game
  name = deal_named_in(player.screen())
  expect dealt_from(name) == dealt
  expect (name == "{seed}") == (dealt_from("{seed}") == dealt)
  for typed in ["p", "r", "?", " ", "\r"] { expect deal_named_in(player.press(typed)) == name }
  player.play_to_the_end()
  _ = player.press("s")
  expect deal_named_in(io.read_text("./poem-{seed}.txt")) == name
}
