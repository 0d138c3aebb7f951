// A game in progress: what it holds, what's always true of it, and whose turn it is. The files in
// game/ are parts of this module, so they can see the deck and no other code can.
import random
import ./arrange { is_drawn_from, makes_a_verse }
import ./cards { Card, Season, Theme }
import ./chain { Chain, Cup, Seat, Verse }
import ./link { carries, is_allowed }
import ./topics { follow_the_host }

part game/dealing, game/moves, game/piles, game/proofs

// The code uses these names, but claims and specs write out the numbers that README.md gives. That
// way a slip in a constant breaks a proof, where it would otherwise change the rule as well.
pub const cups = 5
pub const breaths_per_cup = 6
pub const stream_size = 5
pub const hand_limit = 5

pub data Poet {
  hand: List<Card>,
  // The breaths spent on this cup. Everyone waits for a cup to pass, so each one starts level.
  spent: Size = 0,
  // When this poet last moved. It breaks a tie in time, for whoever has waited longest.
  moved_at: Size = 0,
  // A poet answers each cup once, with a verse or by drinking it.
  has_answered: Bool = false,
  cups_drunk: Size = 0,
}

pub type Refusal =
  | not_your_turn
  | no_such_card
  | out_of_reach
  | hand_full
  | hand_not_full
  | must_draft
  | cup_has_arrived
  | cup_has_not_arrived

pub type Game {
  // This is private, so that no rival can look at it. Its first card is the next to be floated.
  deck: List<Card>,
  // The nearest card comes first.
  pub readonly stream: List<Card>,
  pub readonly poets: [Poet; 4],
  pub readonly chain: Chain,
  // One for each cup.
  pub readonly topics: [Theme; 5],
  // Counted from 1.
  pub readonly cup: Size = 1,
  // The poet who has just drafted. It's their turn until they end it.
  pub readonly drafter: Seat? = none,
  pub readonly moves: Size = 0,
  // This takes a search, so it's worked out once for each verse.
  is_chain_dead: Bool = false,
}
  claim @is_chain_dead == @chain.is_dead()
  claim every card in Card.all { @copies_of(card) == 1 }
  claim every poet in @poets {
    poet.spent <= 6 and poet.hand.size <= 5 and poet.moved_at <= @moves
  }
  claim if @drafter is some(seat) { not @poets[Int(seat)].has_answered and not @is_chain_dead }

  // Each poet has answered every cup that has passed, and only a dead chain ends the game sooner.
  claim 1 <= @cup <= 5
    and (@cup == 5 or @is_chain_dead or any poet in @poets { not poet.has_answered })
  claim every seat in Seat.all {
    @answers_of(seat) == @cup - 1 + Int(@poets[Int(seat)].has_answered)
  }

  // Each move is an answer or costs a breath, so a cup has at most seven from each poet.
  claim @moves <= @poets.sum(poet => 7 * (@cup - 1) + poet.spent + Int(poet.has_answered))

  // A poet who spends their last breath answers in that same turn.
  claim every seat in Seat.all {
    @poets[Int(seat)].spent < 6 or @poets[Int(seat)].has_answered or @drafter == seat
  }

  // The stream is always full. That's because an answer uses at most three of the 77 cards that
  // began in the deck and the hands, so the deck outlasts the last draft.
  claim @stream.size == 5
  claim @deck.size + @poets.sum(poet => poet.hand.size + 3 * (@cup - 1 + Int(poet.has_answered)))
    >= 77

  // A move that's refused leaves the game as it was.
  claim every pub method {
    if fails { identical(self, old self) }
  }

  claim every pub method { @topics == old @topics }

// The cups that a poet has answered so far, with a verse or by drinking.
pub spec fn Game.answers_of(self, seat: Seat) -> Int {
  @chain.verses.count(verse => verse.author == seat) + @poets[Int(seat)].cups_drunk
}

spec fn Game.copies_of(self, card: Card) -> Int {
  copies_in(@deck, card)
    + copies_in(@stream, card)
    + @poets.sum(poet => copies_in(poet.hand, card))
    + @chain.verses.sum(verse => copies_in(verse.cards, card))
}

spec fn Game.has_five_answers_each(self) -> Bool {
  every seat in Seat.all { @answers_of(seat) == 5 }
}

pub fn Game.poet(self, seat: Seat) -> read Poet { @poets[Int(seat)] }

// The present cup's topic.
pub fn Game.topic(self) -> Theme { @topics[@cup - 1] }

// The topic of the cup that this poet will answer next, or none if they've answered all five.
pub fn Game.topic_for(self, seat: Seat) -> Theme? {
  claim result == @topics.get(@answers_of(seat))

  if @poet(seat).has_answered { @topics.get(@cup) } else { @topic() }
}

pub fn Poet.breaths_left(self) -> Int { breaths_per_cup - @spent }

// The breaths that it takes to reach a place in the stream, where 0 is the nearest.
pub fn cost_of(place: Size) -> Int { place + 1 }

pub fn Poet.can_reach(self, place: Size) -> Bool { cost_of(place) <= @breaths_left() }

// The cup is at this poet's bank, so they can only recite or drink.
pub fn Poet.is_out_of_time(self) -> Bool { @breaths_left() == 0 }

pub fn Game.is_over(self) -> Bool { @is_chain_dead or @poets.all(poet => poet.has_answered) }

// A chain that dies with the game's last answer is an ordinary ending.
pub fn Game.has_ended_early(self) -> Bool {
  claim result == (@is_over() and not @has_five_answers_each())

  @is_chain_dead and (@cup < cups or @poets.any(poet => not poet.has_answered))
}

// Less time goes first, and then whoever moved longer ago. Poets who have yet to move go in the
// order that they sit.
spec fn Game.goes_before(self, seat: Seat, other: Seat) -> Bool {
  (one, two) = (@poets[Int(seat)], @poets[Int(other)])
  if one.spent != two.spent { return one.spent < two.spent }
  if one.moved_at != two.moved_at { one.moved_at < two.moved_at } else { Int(seat) < Int(other) }
}

spec fn Game.is_first_in_line(self, seat: Seat) -> Bool {
  not @is_chain_dead and not @poets[Int(seat)].has_answered and every other in Seat.all {
    other == seat or @poets[Int(other)].has_answered or @goes_before(seat, other)
  }
}

pub fn Game.next_to_draft(self) -> Seat? {
  claim (result is none) == @is_over()
  claim every seat: Seat { (result == seat) == @is_first_in_line(seat) }
  claim if result is some(seat) {
    not @poet(seat).has_answered and every other in Seat.all {
      @poet(other).has_answered or @poet(seat).spent <= @poet(other).spent
    }
  }

  if @is_chain_dead { return none }
  composing = Seat.all.filter(seat => not @poet(seat).has_answered)
  composing.min_by(seat => (@poet(seat).spent, @poet(seat).moved_at))
}

pub fn Game.turn(self) -> Seat? {
  claim every seat: Seat {
    (result == seat) == (@drafter == seat or (@drafter is none and @is_first_in_line(seat)))
  }

  @drafter else @next_to_draft()
}

// A poet who has just drafted may go straight on, if they've still spent the least time.
pub fn Game.may_draft(self, seat: Seat) -> Bool {
  claim result == (@is_first_in_line(seat) and (@drafter is none or @drafter == seat))

  @turn() == seat and @next_to_draft() == seat
}

// Returns why this poet can't take the card at `place`, whatever is in their hand.
pub fn Game.draft_refusal(self, seat: Seat, place: Size) -> Refusal? {
  if not @may_draft(seat) { return :not_your_turn }
  if place >= @stream.size { return :no_such_card }
  if @poet(seat).can_reach(place) { none } else { :out_of_reach }
}
