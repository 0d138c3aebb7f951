// A game in progress. Every poet, human or not, changes it only through these moves.
import random
import ./arrange { is_drawn_from, makes_a_verse }
import ./cards { Card, Season, Theme }
import ./chain { Chain, Cup, Seat, Verse }
import ./link { carries, is_allowed }
import ./topics { follow_the_host }

pub const cups = 5
pub const breaths_per_cup = 6
pub const stream_size = 5
pub const hand_limit = 5

// The host begins with one of these. There's one for each season, in order.
const openings: [[Card; 3]; 4] = [
  [:hazy_moon, :petal_raft, :heron],
  [:fireflies, :rice_planting, :fishing_boats],
  [:silver_grass, :wild_geese, :gulls],
  [:snowy_peak, :woodsmoke, :charcoal_fire],
]

const starting_hand = 3

pub data Poet {
  hand: List<Card>,
  // The breaths spent on this cup. Everyone waits for a cup to pass, so each one starts level.
  spent: Size = 0,
  // When this poet last moved. It breaks a tie in time, for whoever has waited longest.
  moved_at: Size = 0,
  // A poet answers each cup once, with a verse or by drinking it.
  has_answered: Bool = false,
  cups_drunk: Size = 0,
}

pub type Refusal =
  | not_your_turn
  | no_such_card
  | out_of_reach
  | hand_full
  | hand_not_full
  | must_draft
  | cup_has_arrived
  | cup_has_not_arrived

pub type Game {
  // This is private, so that no rival can look at it. Its first card is the next to be floated.
  deck: List<Card>,
  // The nearest card comes first.
  pub readonly stream: List<Card>,
  pub readonly poets: [Poet; 4],
  pub readonly chain: Chain,
  // One for each cup.
  pub readonly topics: [Theme; 5],
  // Counted from 1.
  pub readonly cup: Size = 1,
  // The poet who has just drafted. It's their turn until they end it.
  pub readonly drafter: Seat? = none,
  pub readonly moves: Size = 0,
  // This takes a search, so it's worked out once for each verse.
  is_chain_dead: Bool = false,
}
  claim @is_chain_dead == @chain.is_dead()
  claim every card in Card.all { @copies_of(card) == 1 }
  claim every poet in @poets {
    poet.spent <= breaths_per_cup and poet.hand.size <= hand_limit and poet.moved_at <= @moves
  }
  claim if @drafter is some(seat) { not @poets[Int(seat)].has_answered and not @is_chain_dead }

  // Each poet has answered every cup that has passed, and only a dead chain ends the game sooner.
  claim 1 <= @cup <= 5
    and (@cup == 5 or @is_chain_dead or any poet in @poets { not poet.has_answered })
  claim every seat in Seat.all {
    @answers_of(seat) == @cup - 1 + Int(@poets[Int(seat)].has_answered)
  }

  // Each move is an answer or costs a breath, so a cup has at most seven from each poet.
  claim @moves <= @poets.sum(poet => 7 * (@cup - 1) + poet.spent + Int(poet.has_answered))

  // A poet who spends their last breath answers in that same turn.
  claim every seat in Seat.all {
    @poets[Int(seat)].spent < 6 or @poets[Int(seat)].has_answered or @drafter == seat
  }

  // The stream is always full. That's because an answer uses at most three of the 77 cards that
  // began in the deck and the hands, so the deck outlasts the last draft.
  claim @stream.size == 5
  claim @deck.size + @poets.sum(poet => poet.hand.size + 3 * (@cup - 1 + Int(poet.has_answered)))
    >= 77

  // A move that's refused leaves the game as it was.
  claim every pub method {
    if fails { identical(self, old self) }
  }

  claim every pub method { @topics == old @topics }

// The cups that a poet has answered so far, with a verse or by drinking.
pub spec fn Game.answers_of(self, seat: Seat) -> Int {
  @chain.verses.count(verse => verse.author == seat) + @poets[Int(seat)].cups_drunk
}

spec fn copies_in(cards: [Card], card: Card) -> Int { cards.count(each => each == card) }

spec fn Game.copies_of(self, card: Card) -> Int {
  copies_in(@deck, card)
    + copies_in(@stream, card)
    + @poets.sum(poet => copies_in(poet.hand, card))
    + @chain.verses.sum(verse => copies_in(verse.cards, card))
}

fn deal(edit deck: List<Card>, count: Size) -> List<Card> {
  require count <= deck.size
  claim result.size == count
  claim every card in Card.all {
    copies_in(deck, card) + copies_in(result, card) == copies_in(old deck, card)
  }

  deck.split_off(deck.size - count)
}

fn move_card(edit from: List<Card>, at: Size, edit to: List<Card>) {
  require at < from.size
  claim from == (old from).without(at) and to == old to + [(old from)[at]]
  claim every card in Card.all {
    copies_in(from, card) + copies_in(to, card)
      == copies_in(old from, card) + copies_in(old to, card)
  }

  to.push(from.remove(at))
}

fn leave_out(opening: [Card; 3], cards: [Card]) -> List<Card> {
  claim result.size
      + copies_in(cards, opening[0])
      + copies_in(cards, opening[1])
      + copies_in(cards, opening[2])
    >= cards.size

  claim every card: Card {
    copies_in(result, card) == if opening.has(card) { 0 } else { copies_in(cards, card) }
  }

  cards.filter(card => not opening.has(card))
}

// Puts each card of `unused` in the place of the card that has the same line in `opening`.
fn substitute(deck: [Card], opening: [Card; 3], unused: [Card; 3]) -> List<Card> {
  proved require has_no_repeats(opening)
  claim result.size == deck.size
  claim every card: Card {
    copies_in(result, card)
      == (if opening.has(card) { 0 } else { copies_in(deck, card) })
        + (if card == unused[0] { copies_in(deck, opening[0]) } else { 0 })
        + (if card == unused[1] { copies_in(deck, opening[1]) } else { 0 })
        + (if card == unused[2] { copies_in(deck, opening[2]) } else { 0 })
  }

  deck.map(card => if opening.find(card) is some(at) { unused[at] } else { card })
}

// The host takes the cards of `opening` from the deck, and gives back those of `unused`.
fn trade(edit deck: List<Card>, opening: [Card; 3], unused: [Card; 3]) {
  proved require openings.has(opening) and openings.has(unused)
  proved require every card in Card.all { copies_in(deck, card) + copies_in(unused, card) == 1 }
  claim every card in Card.all { copies_in(deck, card) + copies_in(opening, card) == 1 }
  claim deck.size == (old deck).size

  prove has_no_repeats(opening) and has_no_repeats(unused)
  prove opening == unused or every card in opening { not unused.has(card) }
  prove every card: Card { Card.all.has(card) }
  prove every card: Card { copies_in(opening, card) == Int(opening.has(card)) }
  prove every card: Card { copies_in(unused, card) == Int(unused.has(card)) }
  prove every card: Card { copies_in(deck, card) == Int(not unused.has(card)) }
  if opening != unused { deck = substitute(deck, opening, unused) }
}

// The verse is one of the host's four, and has this season and no other.
spec fn is_opening_of(verse: [Card], season: Season) -> Bool {
  (any opening in openings { verse == opening[..] }) and every theme in Theme.all {
    (theme.is_season and carries(verse, theme)) == (theme == season.theme)
  }
}

fn opening_of(season: Season) -> [Card; 3] {
  claim is_opening_of(result, season)

  openings[Int(season)]
}

pub spec fn Game.opens_in(self, season: Season) -> Bool {
  is_opening_of(@chain.verses[0].cards, season) and follow_the_host(@topics, @chain.verses[0].cards)
}

// Without a season, the seed chooses the host's verse too.
pub fn Game.new(seed: u32, season: Season? = none) -> Game {
  claim result.cup == 1 and result.turn() == :you and result.drafter is none
  claim follow_the_host(result.topics, result.chain.last().cards)
  claim if season is some(chosen) { result.opens_in(chosen) }
  claim every poet in result.poets {
    poet.spent == 0 and not poet.has_answered and poet.hand.size == 3
  }

  var rng = random.new(seed)
  drawn = openings[rng.below(openings.size)]
  var deck = leave_out(drawn, Card.all)
  prove every card: Card { copies_in(Card.all, card) == 1 }
  prove deck.size >= 82
  prove every card in Card.all { copies_in(drawn, card) == Int(drawn.has(card)) }
  prove every card in Card.all { copies_in(deck, card) == Int(not drawn.has(card)) }
  rng.shuffle(edit deck)
  prove every card in Card.all { copies_in(deck, card) + copies_in(drawn, card) == 1 }

  // The season comes in after the shuffle, so that every other card lies where the seed put it.
  opening = if season is some(chosen) { opening_of(chosen) } else { drawn }
  trade(edit deck, opening, drawn)
  stream = deal(edit deck, stream_size)
  poets = [
    Poet { hand: deal(edit deck, starting_hand) },
    Poet { hand: deal(edit deck, starting_hand) },
    Poet { hand: deal(edit deck, starting_hand) },
    Poet { hand: deal(edit deck, starting_hand) },
  ]

  prove deck.size >= 65 and every poet in poets { poet.hand.size == 3 and not poet.has_answered }
  prove every card in Card.all {
    copies_in(deck, card)
        + copies_in(stream, card)
        + copies_in(poets[0].hand, card)
        + copies_in(poets[1].hand, card)
        + copies_in(poets[2].hand, card)
        + copies_in(poets[3].hand, card)
        + copies_in(opening, card)
      == 1
  }

  prove every card in Card.all {
    poets.sum(poet => copies_in(poet.hand, card))
      == copies_in(poets[0].hand, card)
        + copies_in(poets[1].hand, card)
        + copies_in(poets[2].hand, card)
        + copies_in(poets[3].hand, card)
  }

  poem = Chain.new(copy opening[..])
  prove every card in Card.all {
    poem.verses.sum(verse => copies_in(verse.cards, card)) == copies_in(opening, card)
  }

  proof the_host_can_be_followed(poem)
  prove if season is some(chosen) { is_opening_of(poem.verses[0].cards, chosen) }

  // The topics are drawn last, so that they don't change the cards that a deal gives.
  Game { deck, stream, poets, chain: poem, topics: topics.choose(opening, edit rng) }
}

pub proof fn a_season_leaves_cups_two_and_four(seed: u32, season: Season) {
  claim Game.new(seed, season).topics[1] == Game.new(seed).topics[1]
  claim Game.new(seed, season).topics[3] == Game.new(seed).topics[3]
}

proof fn the_host_can_be_followed(poem: Chain) {
  require poem.verses.size == 1, any opening in openings { poem.last().cards == opening[..] }
  claim not poem.is_dead()

  // This verse could follow any of the openings.
  verse: List<Card> = [:lamplit_loom, :sparrows]
  prove is_allowed(verse, poem.last().cards, poem.before_last())
}

pub fn Game.poet(self, seat: Seat) -> read Poet { @poets[Int(seat)] }

// The present cup's topic.
pub fn Game.topic(self) -> Theme { @topics[@cup - 1] }

// The topic of the cup that this poet will answer next, or none if they've answered all five.
pub fn Game.topic_for(self, seat: Seat) -> Theme? {
  claim result == @topics.get(@answers_of(seat))

  if @poet(seat).has_answered { @topics.get(@cup) } else { @topic() }
}

pub fn Poet.breaths_left(self) -> Int { breaths_per_cup - @spent }

// The breaths that it takes to reach a place in the stream, where 0 is the nearest.
pub fn cost_of(place: Size) -> Int { place + 1 }

pub fn Poet.can_reach(self, place: Size) -> Bool { cost_of(place) <= @breaths_left() }

// The cup is at this poet's bank, so they can only recite or drink.
pub fn Poet.is_out_of_time(self) -> Bool { @breaths_left() == 0 }

pub fn Game.is_over(self) -> Bool { @is_chain_dead or @poets.all(poet => poet.has_answered) }

// A chain that dies with the game's last answer is an ordinary ending.
pub fn Game.has_ended_early(self) -> Bool {
  claim result == (@is_over() and not @has_five_answers_each())

  @is_chain_dead and (@cup < cups or @poets.any(poet => not poet.has_answered))
}

// Less time goes first, and then whoever moved longer ago. Poets who have yet to move go in the
// order that they sit.
spec fn Game.goes_before(self, seat: Seat, other: Seat) -> Bool {
  (one, two) = (@poets[Int(seat)], @poets[Int(other)])
  if one.spent != two.spent { return one.spent < two.spent }
  if one.moved_at != two.moved_at { one.moved_at < two.moved_at } else { Int(seat) < Int(other) }
}

spec fn Game.is_first_in_line(self, seat: Seat) -> Bool {
  not @is_chain_dead and not @poets[Int(seat)].has_answered and every other in Seat.all {
    other == seat or @poets[Int(other)].has_answered or @goes_before(seat, other)
  }
}

pub fn Game.next_to_draft(self) -> Seat? {
  claim (result is none) == @is_over()
  claim every seat: Seat { (result == seat) == @is_first_in_line(seat) }
  claim if result is some(seat) {
    not @poet(seat).has_answered and every other in Seat.all {
      @poet(other).has_answered or @poet(seat).spent <= @poet(other).spent
    }
  }

  if @is_chain_dead { return none }
  composing = Seat.all.filter(seat => not @poet(seat).has_answered)
  composing.min_by(seat => (@poet(seat).spent, @poet(seat).moved_at))
}

pub fn Game.turn(self) -> Seat? {
  claim every seat: Seat {
    (result == seat) == (@drafter == seat or (@drafter is none and @is_first_in_line(seat)))
  }

  @drafter else @next_to_draft()
}

// A poet who has just drafted may go straight on, if they've still spent the least time.
pub fn Game.may_draft(self, seat: Seat) -> Bool {
  claim result == (@is_first_in_line(seat) and (@drafter is none or @drafter == seat))

  @turn() == seat and @next_to_draft() == seat
}

// Returns why this poet can't take the card at `place`, whatever is in their hand.
pub fn Game.draft_refusal(self, seat: Seat, place: Size) -> Refusal? {
  if not @may_draft(seat) { return :not_your_turn }
  if place >= @stream.size { return :no_such_card }
  if @poet(seat).can_reach(place) { none } else { :out_of_reach }
}

spec fn Poet.has_room_with(self, released: Card?) -> Bool {
  if released is some(card) { @hand.size == 5 and @hand.has(card) } else { @hand.size < 5 }
}

// This poet now loses every tie in time, and the others are in the order that they were.
spec fn goes_to_the_back(seat: Seat, was: Game, now: Game) -> Bool {
  every other in Seat.all {
    if other != seat {
      now.poets[Int(other)].moved_at == was.poets[Int(other)].moved_at
        and now.poets[Int(other)].moved_at < now.poets[Int(seat)].moved_at
    }
  }
}

proof fn deck_lasts(state: Game, seat: Seat) {
  require not state.poets[Int(seat)].has_answered
  claim state.deck.size + state.poets[Int(seat)].hand.size >= 5
}

// Takes a card from the stream. A poet with a full hand names a card to let go, which goes under
// the deck.
pub fn Game.draft(edit self, seat: Seat, place: Size, released: Card? = none) {
  claim succeeds
    == ((old self).may_draft(seat)
      and place < old @stream.size
      and (old self).poet(seat).spent + place + 1 <= 6
      and (old self).poet(seat).has_room_with(released))

  claim if succeeds { not (old self).poet(seat).has_answered }
  claim every other in Seat.all { other == seat or @poet(other) == (old self).poet(other) }
  claim if succeeds {
    every other in Seat.all {
      (old self).poet(other).has_answered
        or (old self).poet(seat).spent <= (old self).poet(other).spent
    }
  }

  claim if succeeds {
    @poet(seat).spent == (old self).poet(seat).spent + place + 1
      and @poet(seat).hand.has((old @stream)[place])
  }

  // The other cards float down in order, and one that's let go joins the end of the line.
  claim if succeeds {
    @stream + @deck
      == (old @stream).without(place) + old @deck + if released is some(card) { [card] } else { [] }
  }

  claim if succeeds { goes_to_the_back(seat, old self, self) and @drafter == seat }
  claim @chain == old @chain and @cup == old @cup
  claim every card in (old self).poet(seat).hand { card == released or @poet(seat).hand.has(card) }

  if @draft_refusal(seat, place) is some(refusal) { fail refusal }
  proof deck_lasts(self, seat)
  prove @moves <= 140
  edit poet = @poets[Int(seat)]
  if released is some(card) {
    if poet.hand.size < hand_limit { fail Refusal.hand_not_full }
    slot = poet.hand.find(card) else fail Refusal.no_such_card
    move_card(edit poet.hand, slot, edit @deck)
  } else if poet.hand.size >= hand_limit {
    fail Refusal.hand_full
  }

  move_card(edit @stream, place, edit poet.hand)
  if not @deck.is_empty() { move_card(edit @deck, 0, edit @stream) }
  poet.spent += cost_of(place)
  @moves += 1
  poet.moved_at = @moves
  @drafter = seat
}

// Ends the turn of a poet who has drafted.
pub fn Game.wait(edit self, seat: Seat) {
  claim succeeds == (old @drafter == seat and (old self).poet(seat).spent < 6)
  claim if succeeds { identical(self, Game { ..old self, drafter: none }) }

  if @turn() != seat { fail Refusal.not_your_turn }
  if @drafter is none { fail Refusal.must_draft }
  if @poet(seat).is_out_of_time() { fail Refusal.cup_has_arrived }
  @drafter = none
}

// What an answer does to time and turns. The last answer to a cup floats the next one, unless it
// ends the game, and any other leaves everyone's time alone.
spec fn is_answer_by(seat: Seat, was: Game, now: Game) -> Bool {
  is_last = every other in Seat.all { other == seat or was.poets[Int(other)].has_answered }
  goes_to_the_back(seat, was, now)
    and now.drafter is none
    and if is_last and was.cup < 5 and not now.is_chain_dead {
      now.cup == was.cup + 1
        and every poet in now.poets { poet.spent == 0 and not poet.has_answered }
    } else {
      now.cup == was.cup and every at, poet in now.poets {
        poet.spent == was.poets[at].spent
          and poet.has_answered == (at == Int(seat) or was.poets[at].has_answered)
      }
    }
}

// No card moves in the deck, the stream or another hand. Since none is ever lost, this poet keeps
// all that they didn't recite.
spec fn leaves_other_cards(seat: Seat, was: Game, now: Game) -> Bool {
  now.deck == was.deck
    and now.stream == was.stream
    and every at, poet in now.poets { at == Int(seat) or poet.hand == was.poets[at].hand }
}

// Answers this cup with a verse from the poet's hand.
pub fn Game.recite(edit self, seat: Seat, verse: [Card]) {
  spec answered = Cup { number: old @cup, topic: (old @topics)[old @cup - 1] }
  claim succeeds
    == ((old self).turn() == seat
      and holds_all((old self).poet(seat).hand, verse)
      and is_allowed(verse, (old @chain).last().cards, (old @chain).before_last()))
  claim if succeeds { not (old self).poet(seat).has_answered }
  claim if succeeds {
    every card in verse { (old self).poet(seat).hand.has(card) }
  }

  claim if succeeds {
    @chain.verses == old @chain.verses + [Verse { author: seat, cards: verse, cup: answered }]
  }

  claim if succeeds { is_answer_by(seat, old self, self) }
  claim leaves_other_cards(seat, old self, self)
  claim every at, poet in @poets { poet.cups_drunk == (old @poets)[at].cups_drunk }

  if @turn() != seat { fail Refusal.not_your_turn }
  rest = without(@poet(seat).hand, verse) else fail Refusal.no_such_card
  @chain.add(seat, verse, Cup { number: @cup, topic: @topic() })
  @is_chain_dead = @chain.is_dead()
  @poets[Int(seat)].hand = rest
  @drafter = none
  finish_answer(edit @poets, edit @cup, edit @moves, seat, @is_chain_dead)
}

// Answers a cup that has arrived by drinking it, for no points.
pub fn Game.drink(edit self, seat: Seat) {
  claim succeeds == ((old self).turn() == seat and (old self).poet(seat).spent == 6)
  claim if succeeds { not (old self).poet(seat).has_answered }
  claim if succeeds { is_answer_by(seat, old self, self) }
  claim leaves_other_cards(seat, old self, self) and @chain == old @chain

  if @turn() != seat { fail Refusal.not_your_turn }
  if not @poet(seat).is_out_of_time() { fail Refusal.cup_has_not_arrived }
  @poets[Int(seat)].cups_drunk += 1
  @drafter = none
  finish_answer(edit @poets, edit @cup, edit @moves, seat, @is_chain_dead)
}

// This takes fields, since the game doesn't meet its claims partway through an answer.
fn finish_answer(
  edit poets: [Poet; 4],
  edit cup: Size,
  edit moves: Size,
  seat: Seat,
  is_chain_dead: Bool,
) {
  spec floats_next = old cup < 5
    and not is_chain_dead
    and every at, poet in old poets { at == Int(seat) or poet.has_answered }
  claim moves == old moves + 1 and cup == old cup + Int(floats_next)
  claim every at, was in old poets {
    poets[at].hand == was.hand
      and poets[at].cups_drunk == was.cups_drunk
      and poets[at].moved_at == (if at == Int(seat) { moves } else { was.moved_at })
      and poets[at].spent == (if floats_next { 0 } else { was.spent })
      and poets[at].has_answered == (not floats_next and (at == Int(seat) or was.has_answered))
  }

  moves += 1
  poets[Int(seat)].moved_at = moves
  poets[Int(seat)].has_answered = true
  if cup < cups and not is_chain_dead and poets.all(poet => poet.has_answered) {
    cup += 1
    for edit poet in poets { (poet.spent, poet.has_answered) = (0, false) }
  }
}

pub spec fn holds_all(hand: [Card], cards: [Card]) -> Bool {
  every card in cards { copies_in(cards, card) <= copies_in(hand, card) }
}

// Returns what's left of a hand, or none if it doesn't hold all of `cards`.
fn without(hand: [Card], cards: [Card]) -> List<Card>? {
  claim (result is not none) == holds_all(hand, cards)
  claim if result is not none {
    every card in cards { hand.has(card) }
  }

  claim if result is some(rest) {
    rest.size == hand.size - cards.size and every card in Card.all {
      copies_in(rest, card) + copies_in(cards, card) == copies_in(hand, card)
    }
  }

  var rest = copy hand
  for at, card in cards {
    invariant every each: Card {
      copies_in(rest, each) + copies_in(cards[..at], each) == copies_in(hand, each)
    }

    rest.remove(try rest.find(card))
  }

  rest
}

// However the game went, no card appears in the poem twice.
pub proof fn no_card_is_recited_twice(state: Game) {
  claim every card in Card.all {
    state.chain.verses.sum(verse => copies_in(verse.cards, card)) <= 1
  }
}

pub spec fn has_no_repeats(cards: [Card]) -> Bool {
  every i in 0..cards.size {
    every j in 0..i { cards[i] != cards[j] }
  }
}

proof fn single_copies_differ(cards: [Card]) {
  require every card: Card { copies_in(cards, card) <= 1 }
  claim has_no_repeats(cards)

  if cards.size > 0 { single_copies_differ(cards[..cards.size - 1]) }
}

pub proof fn no_card_is_held_twice(state: Game, seat: Seat) {
  claim has_no_repeats(state.poet(seat).hand)

  prove every card: Card { Card.all.has(card) }

  single_copies_differ(state.poet(seat).hand)
}

spec fn Game.cards_in_play(self) -> [Card] {
  @deck + @stream + @poets[0].hand + @poets[1].hand + @poets[2].hand + @poets[3].hand
}

proof fn is_in_play_until_recited(state: Game, card: Card) {
  claim state.cards_in_play().has(card) == state.chain.unrecited().has(card)

  prove every each: Card { Card.all.has(each) }

  recited = state.chain.verses.sum(verse => copies_in(verse.cards, card))
  prove state.copies_of(card) == 1
  prove recited >= 0
  prove copies_in(state.cards_in_play(), card) + recited == 1
  prove (recited == 0) == every verse in state.chain.verses { not verse.cards.has(card) }
}

spec fn Game.has_five_answers_each(self) -> Bool {
  every seat in Seat.all { @answers_of(seat) == 5 }
}

// A game ends just when each poet has answered five cups, or no verse could follow the last.
pub proof fn ends_after_five_cups_or_a_dead_chain(state: Game) {
  claim state.is_over()
    == (state.has_five_answers_each()
      or not makes_a_verse(
        state.cards_in_play(),
        state.chain.last().cards,
        state.chain.before_last(),
      ))

  prove every card: Card {
    state.cards_in_play().has(card) == state.chain.unrecited().has(card)
  } by {
    is_in_play_until_recited(state, card)
  }

  prove every verse: List<Card> {
    is_drawn_from(verse, state.cards_in_play()) == is_drawn_from(verse, state.chain.unrecited())
  }
}

// Until the end it's somebody's turn, and they can drink, wait or take the nearest card. Waits
// aren't counted as moves, but there's at most one for each draft.
pub proof fn never_sticks_or_drags_on(state: Game) {
  claim state.is_over()
    or state.turn() is some(seat)
      and (state.poet(seat).spent == 6
        or state.drafter == seat
        or state.draft_refusal(seat, 0) is none)
  claim state.moves <= 140
}
