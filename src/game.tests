import ./chain { first_cup }
import ./link

fn Game.draft_and_wait(edit self, seat: Seat, place: Size) {
  @draft(seat, place)
  @wait(seat)
}

test "a seed always deals the same game" {
  expect Game.new(7) == Game.new(7) and Game.new(7).stream != Game.new(8).stream
}

// Every card of a new deal, in the order of their places, beginning with the host's.
fn Game.layout(self) -> List<Card> {
  @chain.last().cards + @stream + @poets.flat_map(poet => poet.hand) + @deck
}

test "each number gives the cards and the topics that it always has" {
  var checksum = 0
  for seed in 0..3000 {
    game = Game.new(u32(seed))
    for item in game.layout().map(card => Int(card)) + game.topics.map(topic => Int(topic)) {
      checksum = (checksum * 101 + item) % 1_000_000_007
    }
  }

  expect checksum == 721_556_685
}

test "a season sets the opening and cups 1, 3 and 5, and the seed cups 2 and 4" (seed: u32) {
  (season, opening, [first, third, fifth]) = each(
    (Season.spring, [Card.hazy_moon, :petal_raft, :heron], [Theme.summer, :autumn, :winter]),
    (:summer, [:fireflies, :rice_planting, :fishing_boats], [:autumn, :winter, :spring]),
    (:autumn, [:silver_grass, :wild_geese, :gulls], [:winter, :spring, :summer]),
    (:winter, [:snowy_peak, :woodsmoke, :charcoal_fire], [:spring, :summer, :autumn]),
  )

  (own, game) = (Game.new(seed), Game.new(seed, season))
  expect game.chain.last().cards == opening and game == Game.new(seed, season)
  expect game.topics == [first, own.topics[1], third, own.topics[3], fifth]
  expect (game == own) == (own.chain.last().cards == opening)
}

test "with a season, the two openings trade places, and no other card moves" (seed: u32) {
  found = Game.new(seed, each(Season.all)).layout()
  var expected = Game.new(seed).layout()
  for line in 0..3 {
    expected.swap(line, expected.find(found[line]) else panic("a card is lost"))
  }

  expect found == expected and Set.of(found).size == 85
}

test "a card that the host takes from the deck or a hand is replaced there" {
  expect Game.new(41).deck[..3] == [:ginkgo_leaves, :rice_planting, :incense]
  expect Game.new(41, :summer).deck[..3] == [:ginkgo_leaves, :wild_geese, :incense]
  expect Game.new(44).poet(:shonagon).hand == [:gulls, :plovers, :ginkgo_leaves]
  expect Game.new(44, :autumn).poet(:shonagon).hand == [:charcoal_fire, :plovers, :ginkgo_leaves]
}

test "the host's verses keep to one season" {
  for season in Season.all {
    expect Theme.all.count(theme => theme.is_season() and link.has_theme(season.opening, theme))
      == 1
  }
}

test "the seasons go on from the host's, and any two other themes can come between them" {
  var years = Set<List<Theme>>(), between = Set<(Theme, Theme)>()
  for seed in 0..1000 {
    game = Game.new(u32(seed))
    [first, second, third, fourth, fifth] = game.topics
    years.add([game.chain.last().cards[0].first, first, third, fifth])
    between.add((second, fourth))
  }

  expect years.size == 4
  expect years.has([:spring, :summer, :autumn, :winter])
  expect years.has([:summer, :autumn, :winter, :spring])
  expect years.has([:autumn, :winter, :spring, :summer])
  expect years.has([:winter, :spring, :summer, :autumn])
  expect between.size == 90
  expect between.all(
    ((one, other)) => one != other and not one.is_season() and not other.is_season()
  )
}

test "a card that's drafted leaves the stream, and the others float down" {
  var game = Game.new(1)
  (stream, top) = (game.stream, game.deck[0])
  game.draft(:you, 2)
  expect game.poet(:you).hand.last() == stream[2] and game.poet(:you).spent == 3
  expect game.stream == [stream[0], stream[1], stream[3], stream[4], top]
}

test "the least time drafts next, and a tie goes to whoever has waited longest" {
  var game = Game.new(1)
  game.draft_and_wait(:you, 3)
  game.draft_and_wait(:komachi, 1)
  game.draft_and_wait(:narihira, 0)
  game.draft_and_wait(:shonagon, 4)
  expect game.turn() == :narihira
  expect game.draft(:you, 0) fails :not_your_turn
  game.draft_and_wait(:narihira, 0)
  expect game.turn() == :komachi
}

test "a turn lasts until it's ended, and has one draft unless the poet is still behind" {
  var game = Game.new(1)
  expect game.wait(:you) fails :must_draft
  game.draft(:you, 0)
  expect game.draft(:you, 0) fails :not_your_turn
  expect game.draft(:komachi, 0) fails :not_your_turn
  game.wait(:you)
  for rival in [Seat.komachi, :narihira, :shonagon] { game.draft_and_wait(rival, 4) }
  game.draft(:you, 0)
  expect game.may_draft(:you)
}

test "nobody reaches past the cup, or past the stream" {
  var game = Game.new(1)
  expect game.draft(:you, 5) fails :no_such_card
  for seat in Seat.all { game.draft_and_wait(seat, 3) }
  expect game.draft(:you, 2) fails :out_of_reach
  game.draft(:you, 1)
  expect game.poet(:you).breaths_left() == 0
}

test "a full hand lets one card go, which goes under the deck" {
  var game = Game.new(1)
  first = game.poet(:you).hand[0]
  expect game.draft(:you, 0, first) fails :hand_not_full
  for _ in 0..2 {
    for seat in Seat.all { game.draft_and_wait(seat, 0) }
  }

  expect game.draft(:you, 0) fails :hand_full
  expect game.draft(:you, 0, game.stream[1]) fails :no_such_card
  game.draft(:you, 0, first)
  expect game.poet(:you).hand.size == 5 and game.deck.last() == first
}

// Returns a game whose host opened with Spring, Night, Water and Birds, and in which you hold
// `card`.
fn game_holding(card: Card) -> Game {
  for seed in 0..1000 {
    game = Game.new(u32(seed))
    if game.chain.last().cards.has(:hazy_moon) and game.poet(:you).hand.has(card) { return game }
  }

  panic("no seed deals that")
}

test "a verse moves its cards from the hand to the chain, and ends that poet's part in the cup" {
  var game = game_holding(:ferry)
  game.recite(:you, [:ferry])
  cup = Cup { number: 1, topic: :summer }
  expect game.chain.last() == Verse { author: :you, cards: [:ferry], cup }
  expect not game.poet(:you).hand.has(:ferry) and game.poet(:you).hand.size == 2
  for rival in [Seat.komachi, :narihira, :shonagon] { game.draft_and_wait(rival, 4) }
  expect game.turn() == :komachi
}

test "a poet may recite straight after drafting" {
  var game = game_holding(:ferry)
  game.draft(:you, 4)
  game.recite(:you, [:ferry])
  expect game.turn() == :komachi
}

test "a verse can't use a card twice, or one that's somewhere else" {
  var game = game_holding(:ferry)
  expect game.recite(:you, [:ferry, :ferry]) fails Refusal.no_such_card
  expect game.recite(:you, [:ferry, game.stream[0]]) fails Refusal.no_such_card
  expect game.recite(:komachi, [game.poet(:komachi).hand[0]]) fails Refusal.not_your_turn
  expect game == game_holding(:ferry)
}

test "a cup that has arrived has to be answered, and then the next one floats" {
  var game = Game.new(1)
  expect game.drink(:you) fails :cup_has_not_arrived
  for seat in Seat.all { game.draft_and_wait(seat, 2) }
  for seat in Seat.all {
    game.draft(seat, 2)
    expect game.wait(seat) fails :cup_has_arrived
    game.drink(seat)
  }

  expect game.cup == 2 and game.turn() == :you and game.chain.verses.size == 1
  expect game.poets.all(poet => poet.spent == 0 and poet.cups_drunk == 1)
}

test "a poet who has drunk the cup can't answer it again" {
  var game = Game.new(1)
  for seat in Seat.all { game.draft_and_wait(seat, 2) }
  game.draft(:you, 2)
  game.drink(:you)
  expect game.drink(:you) fails :not_your_turn
}

// Makes one legal move, chosen at random.
fn Game.stumble(edit self, edit rng: random.Rng) {
  seat = @turn() else panic("the game is over")
  poet = copy @poet(seat)
  verse = rng.sample(poet.hand, 1 + rng.below(3))
  if @chain.fault(verse) is none {
    @recite(seat, verse)
  } else if poet.is_out_of_time() {
    @drink(seat)
  } else if @may_draft(seat) {
    released = if poet.hand.size == hand_limit { rng.choice(poet.hand) } else { none }
    @draft(seat, rng.below(min(stream_size, poet.breaths_left())), released)
  } else {
    @wait(seat)
  }
}

test "any game lasts five cups, or until its chain is dead, and the stream stays full" (seed: u32) {
  var game = Game.new(seed), rng = random.new(seed)
  while not game.is_over() {
    game.stumble(edit rng)
    expect game.stream.size == 5
  }

  answers = Seat.all.map(
    seat => game.chain.verses.count(verse => verse.author == seat) + game.poet(seat).cups_drunk
  )
  expect (game.cup == 5 and answers == [5, 5, 5, 5]) or game.chain.is_dead()
  expect game.turn() is none

  recited = game.chain.verses.flat_map(verse => verse.cards)
  expect Set.of(recited).size == recited.size
}

test "poets begin each cup in the order that they answered the last" (seed: u32) {
  var game = Game.new(seed), rng = random.new(seed), expected = copy Seat.all[..]
  for cup in 1..=5 {
    var began = List<Seat>(), answered = List<Seat>()
    while game.cup == cup and game.turn() is some(seat) {
      began.push_unique(seat)
      game.stumble(edit rng)
      if game.poet(seat).has_answered or game.cup > cup { answered.push(seat) }
    }

    if game.chain.is_dead() { expected.truncate(began.size) }
    expect began == expected
    expected = answered
  }
}

test "the deck is shuffled, so that any card can be dealt to you" {
  var dealt = Set<Card>()
  for seed in 0..500 { dealt.extend(Game.new(u32(seed)).poet(:you).hand) }
  expect dealt.size == 85
}

// Returns a game in which it's your turn and you hold Fireflies. After that, only Cuckoo could
// link, and it's either at the bottom of the deck or already recited.
pub fn before_fireflies(
  cup: Size,
  is_cuckoo_left: Bool,
  have_rivals_answered: Bool = false,
) -> Game {
  var chain = Chain.new([:silver_grass, :wild_geese, :gulls])
  chain.add(:komachi, [Card.cuckoo, :wind_chime, :lotus][Int(is_cuckoo_left)..], first_cup)
  chain.add(:narihira, [:bamboo_blinds, :summer_grass], first_cup)
  chain.add(:you, [:exile], first_cup)
  chain.add(:shonagon, [:hazy_moon, :waterfall, :parting], first_cup)
  placed = chain.verses.flat_map(verse => verse.cards) + [:fireflies, :cuckoo]
  var deck = Card.all.filter(card => not placed.has(card))
  stream = take_cards(edit deck, 5)
  var poets = copy Game.new(1).poets
  for seat in Seat.all {
    has_answered = have_rivals_answered and seat != :you
    poets[Int(seat)] = Poet { hand: take_cards(edit deck, 2), has_answered, cups_drunk: cup - 2 }
  }

  poets[Int(Seat.you)].hand.insert(0, :fireflies)
  if is_cuckoo_left { deck.push(:cuckoo) }
  Game { deck, stream, poets, chain, topics: [:winter, :wind, :spring, :hills, :summer], cup }
}

// The same without Cuckoo, but it's Komachi who holds Fireflies. She's on her last breath, and
// can't use the card within her reach.
pub fn before_komachi_recites_fireflies() -> Game {
  var game = before_fireflies(3, is_cuckoo_left: false, have_rivals_answered: true)
  game.poets.swap(Int(Seat.you), Int(Seat.komachi))
  game.poets[Int(Seat.komachi)].spent = 5
  game.deck.append(game.poets[Int(Seat.komachi)].hand.split_off(1))
  game.stream.reverse()
  game
}

test "a verse that nothing could follow ends the game, and no other cup floats or is drunk" {
  var game = before_fireflies(3, is_cuckoo_left: false, have_rivals_answered: each(false, true))
  game.recite(:you, [:fireflies])
  expect game.is_over() and game.turn() is none and game.cup == 3
  expect game.chain.reason_at(5).points() == 4 and game.poets.all(poet => poet.cups_drunk == 1)
  expect game.draft(each(Seat.all), 0) fails :not_your_turn
}

test "play goes on while one card could link, even from the bottom of the deck" {
  var game = before_fireflies(3, is_cuckoo_left: true)
  game.recite(:you, [:fireflies])
  expect game.turn() == :komachi and not game.is_over()
}

// Returns a first turn of yours with this poem so far, this hand, and this topic for the cup. The
// other cards are wherever deal 1 has them.
pub fn position(poem: Chain, hand: [Card], topic: Theme) -> Game {
  var game = Game.new(1)
  game.chain = poem
  game.poets[Int(Seat.you)].hand = copy hand
  game.topics[0] = topic
  game
}

// Plays a turn in which the poet takes the nearest card, and drinks the cup if it has arrived.
pub fn dawdle(edit game: Game, seat: Seat) {
  hand = copy game.poet(seat).hand
  game.draft(seat, 0, if hand.size == hand_limit { hand.first() } else { none })
  if game.poet(seat).is_out_of_time() { game.drink(seat) } else { game.wait(seat) }
}

// Returns a deal after these turns. Each has the place that's drafted from, any card that's let go,
// and any verse.
pub fn replayed(seed: u32, turns: [(Size, Card?, List<Card>)]) -> Game {
  var game = Game.new(seed)
  for (place, released, verse) in turns {
    seat = game.turn() else panic("the game is over")
    game.draft(seat, place, released)
    if verse.is_empty() { game.wait(seat) } else { game.recite(seat, verse) }
  }

  game
}
