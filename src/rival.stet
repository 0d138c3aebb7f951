// How the computer poets choose. A rival tries each pick and each way to end the turn, and weighs
// what it gains against the best verse that it leaves the player.
import ./arrange { count_with, is_drawn_from, makes_a_verse }
import ./cards { Card, Theme }
import ./chain { Seat }
import ./game { Game, breaths_per_cup, cost_of, cups, hand_limit, has_no_repeats, holds_all }
import ./link { is_allowed }

// `patience` is how many points a rival thinks that waiting adds, and `spite` is how much each of
// the player's points hurts them.
data Temper { patience: F64, spite: F64 }

table temper_of(seat: Seat) -> Temper {
  :you      => Temper { patience: 0.0, spite: 0.0 }
  :komachi  => Temper { patience: 2.5, spite: 0.2 }
  :narihira => Temper { patience: -4.0, spite: 0.2 }
  :shonagon => Temper { patience: 0.0, spite: 0.7 }
}

// About what a poet goes on to score after waiting, by the breaths that they have left.
const worth_of_waiting = [0.0, 7.0, 11.0, 13.5, 15.0, 16.0]

// What it's worth to keep two cards that share a theme, since they may flow later.
const worth_of_a_pair = 0.3

// What it's worth to keep a card that has the next cup's topic.
const worth_of_next_topic = 0.5

// All that a rival decides from. It has only what lies face up.
data Sight {
  stream: List<Card>,
  last: List<Card>,
  before: List<Card>,
  hand: List<Card>,
  breaths: Int,
  topic: Theme,
  next_topic: Theme?,
  // The player's hand, breaths and topic at their next turn. It's empty if they have no more turns.
  your_hand: List<Card>,
  your_breaths: Int,
  your_topic: Theme?,
}

spec fn Sight.is_possible(self) -> Bool {
  has_no_repeats(@hand) and @hand.size <= 5 and 0 <= @breaths <= 6
}

pub data Pick { place: Size, card: Card, released: Card? }
pub type Ending = recite(List<Card>) | wait | drink

// `is_aimed_at_you` says that the rival would have picked differently but for the player.
pub data Plan { pick: Pick?, ending: Ending, is_aimed_at_you: Bool = false }

data Candidate { plan: Plan, gain: F64, leaves_you: Int }

fn sight_of(state: Game, seat: Seat) -> Sight {
  claim result.stream == state.stream and result.hand == state.poet(seat).hand
  claim result.is_possible() by { game.no_card_is_held_twice(state, seat) }
  claim result.breaths == 6 - state.poet(seat).spent
  claim result.last == state.chain.last().cards and result.before == state.chain.before_last()
  claim result.topic == state.topics[state.cup - 1]
  claim result.next_topic == state.topics.get(state.cup)

  // Rivals mind the player until the player's fifth answer, and look ahead to the next cup.
  claim result.your_topic == state.topics.get(state.answers_of(:you))
  claim if state.answers_of(:you) < 5 {
    result.your_hand == state.poet(:you).hand
      and result.your_breaths
        == if state.answers_of(:you) == state.cup { 6 } else { 6 - state.poet(:you).spent }
  } else {
    result.your_hand.is_empty() and result.your_breaths == 0
  }

  you = state.poet(:you)
  is_finished = you.has_answered and state.cup == cups
  Sight {
    stream: state.stream,
    last: state.chain.last().cards,
    before: state.chain.before_last(),
    hand: state.poet(seat).hand,
    breaths: state.poet(seat).breaths_left(),
    topic: state.topic(),
    next_topic: state.topics.get(state.cup),
    your_hand: if is_finished { [] } else { you.hand },
    your_breaths: if is_finished {
      0
    } else if you.has_answered {
      breaths_per_cup
    } else {
      you.breaths_left()
    },
    your_topic: state.topic_for(:you),
  }
}

fn plan_for(state: Game, seat: Seat) -> Plan { choose(sight_of(state, seat), temper_of(seat)) }

// Two games that look the same get the same plan, whatever order their decks are in.
pub proof fn rivals_cannot_see_the_deck(one: Game, other: Game, seat: Seat) {
  require one.stream == other.stream, one.poets == other.poets
  require one.chain == other.chain, one.cup == other.cup, one.topics == other.topics
  claim if plan_for(one, seat) returns plan and plan_for(other, seat) returns same { plan == same }
}

spec fn only_drank_without_a_verse(seat: Seat, was: Game, now: Game) -> Bool {
  now.poet(seat).cups_drunk == was.poet(seat).cups_drunk
    or not makes_a_verse(now.poet(seat).hand, now.chain.last().cards, now.chain.before_last())
}

// Plays a whole turn for `seat`, and returns what was done.
pub fn take_turn(edit state: Game, seat: Seat) -> Plan {
  proved require state.turn() == seat and state.drafter is none
  claim never panics
  claim terminates
  claim state.drafter is none

  // The turn is really played, at the cost of a breath or an answer.
  claim state.answers_of(seat) == (old state).answers_of(seat) + 1
    or state.poet(seat).spent > (old state).poet(seat).spent
  claim if plan_for(old state, seat) returns planned { result == planned }
  claim only_drank_without_a_verse(seat, old state, state)

  plan = plan_for(state, seat)
  carry_out(edit state, seat, plan) catch e { panic("a rival broke the rules: {e}") }
  plan
}

spec fn Sight.allows_pick(self, pick: Pick) -> Bool {
  @stream.get(pick.place) == pick.card
    and pick.place < @breaths
    and if pick.released is some(card) {
      @hand.size >= 5 and @hand.has(card)
    } else {
      @hand.size < 5
    }
}

spec fn Sight.holds_after(self, pick: Pick?, card: Card) -> Bool {
  if pick is some(made) {
    card == made.card or (@hand.has(card) and card != made.released)
  } else {
    @hand.has(card)
  }
}

spec fn Sight.can_recite_after(self, pick: Pick?, verse: [Card]) -> Bool {
  is_allowed(verse, @last, @before)
    and is_drawn_from(verse, verse)
    and every card in verse { @holds_after(pick, card) }
}

spec fn Sight.allows(self, plan: Plan) -> Bool {
  (if plan.pick is some(pick) { @allows_pick(pick) } else { true }) and match plan.ending {
    :recite(verse) => @can_recite_after(plan.pick, verse)
    :wait => plan.pick is some(pick) and pick.place + 1 < @breaths
    :drink => plan.pick is some(pick)
      and pick.place + 1 == @breaths
      and every verse: List<Card> { not @can_recite_after(pick, verse) }
  }
}

proof fn drawn_cards_are_held(verse: [Card], hand: [Card]) {
  claim if is_drawn_from(verse, hand) { holds_all(hand, verse) }
}

fn carry_out(edit state: Game, seat: Seat, plan: Plan) {
  proved require state.turn() == seat and state.drafter is none
  proved require sight_of(state, seat).allows(plan)
  claim succeeds and state.drafter is none
  claim only_drank_without_a_verse(seat, old state, state)

  spec sight = sight_of(state, seat)
  if plan.pick is some(pick) { state.draft(seat, pick.place, pick.released) }
  prove every card in state.poet(seat).hand { sight.holds_after(plan.pick, card) }
  prove plan.ending is not :drink
    or not makes_a_verse(state.poet(seat).hand, sight.last, sight.before)
  proof if plan.ending is :recite(verse) { drawn_cards_are_held(verse, state.poet(seat).hand) }
  match plan.ending {
    :recite(verse) => state.recite(seat, verse)
    :wait => state.wait(seat)
    :drink => state.drink(seat)
  }
}

fn choose(sight: Sight, temper: Temper) -> Plan {
  proved require sight.is_possible()
  claim sight.allows(result)

  all = candidates(sight, temper)
  chosen = all.max_by(each => each.gain - temper.spite * F64(each.leaves_you))
    else panic("a poet whose turn it is can always draft")

  // A pick is worth as much as its best ending, whichever one was chosen.
  endings = all.filter(each => each.plan.pick == chosen.plan.pick)
  is_aimed_at_you = all.any(other => endings.all(each => other.gain > each.gain + 1.0))
  Plan { ..chosen.plan, is_aimed_at_you }
}

fn candidates(sight: Sight, temper: Temper) -> List<Candidate> {
  proved require sight.is_possible()
  claim every each in result { sight.allows(each.plan) }
  claim if sight.breaths > 0 and sight.stream.size > 0 { result.size > 0 }

  var found = List<Candidate>()
  if recital(sight, none) is some(at_once) { found.push(at_once) }
  for place, card in sight.stream {
    if cost_of(place) > sight.breaths { break }
    pick = Pick { place, card, released: spare_card(sight, card) }
    after = sight.after(pick)
    if recital(after, pick) is some(verse) {
      found.push(verse)
      if after.breaths == 0 { continue }  // A rival only drinks when it has no verse.
    }

    prove every held: Card { sight.holds_after(pick, held) == after.hand.has(held) }
    prove every verse: List<Card> {
      if sight.can_recite_after(pick, verse) { is_drawn_from(verse, after.hand) }
    }

    prove if after.breaths == 0 { sight.allows(Plan { pick, ending: :drink }) }
    (ending, worth) = if after.breaths == 0 {
      (Ending.drink, 0.0)
    } else {
      (Ending.wait, worth_of_waiting[after.breaths] + temper.patience)
    }

    found.push(Candidate {
      plan: Plan { pick, ending },
      gain: worth + worth_of_keeping(after.hand, sight.next_topic),
      leaves_you: your_best(after, after.last, after.before),
    })
  }

  found
}

fn recital(sight: Sight, pick: Pick?) -> Candidate? {
  proved require sight.hand.size <= hand_limit + 1
  claim result is not none or not makes_a_verse(sight.hand, sight.last, sight.before)
  claim if result is some(found) {
    found.plan.pick == pick
      and found.plan.ending is :recite(cards)
      and is_drawn_from(cards, sight.hand)
      and is_allowed(cards, sight.last, sight.before)
  }

  verse = try arrange.best(sight.hand, sight.last, sight.before, sight.topic, sight.next_topic)
  kept = sight.hand.filter(card => not verse.cards.has(card))
  Candidate {
    plan: Plan { pick, ending: :recite(verse.cards) },
    gain: F64(verse.points) + worth_of_keeping(kept, sight.next_topic),
    leaves_you: your_best(sight, verse.cards, sight.last),
  }
}

// The card that floats in at the far end is unknown, so it's left out.
fn Sight.after(self, pick: Pick) -> Sight {
  require pick.place < @breaths

  Sight {
    ..self,
    stream: @stream.filter(card => card != pick.card),
    hand: @hand.filter(card => card != pick.released) + [pick.card],
    breaths: @breaths - cost_of(pick.place),
  }
}

// Returns the most that the player could score with their hand and one card within their reach.
fn your_best(sight: Sight, last: [Card], before: [Card]) -> Int {
  var top = points_from(sight.your_hand, last, before, sight.your_topic)
  for place, card in sight.stream {
    if cost_of(place) <= sight.your_breaths {
      top = max(top, points_from((copy sight.your_hand) + [card], last, before, sight.your_topic))
    }
  }

  top
}

fn points_from(hand: [Card], last: [Card], before: [Card], topic: Theme?) -> Int {
  if arrange.best(hand, last, before, topic) is some(verse) { verse.points } else { 0 }
}

// Returns the card to let go for `drafted`, if the hand is full: the one that's least worth
// keeping, and isn't needed for the best verse.
fn spare_card(sight: Sight, drafted: Card) -> Card? {
  proved require sight.is_possible()
  claim if result is some(card) {
    sight.hand.size >= 5 and sight.hand.has(card)
  } else {
    sight.hand.size < 5
  }

  if sight.hand.size < hand_limit { return none }
  all = sight.hand + [drafted]
  verse = arrange.best(all, sight.last, sight.before, sight.topic, sight.next_topic)
  spares = sight.hand.filter(card => not (verse is some(needed) and needed.cards.has(card)))
  prove spares.has(sight.hand[0])
    or spares.has(sight.hand[1])
    or spares.has(sight.hand[2])
    or spares.has(sight.hand[3])
  spares.min_by(card => worth_of(partners(card, all), count_with([card], sight.next_topic)))
}

fn partners(card: Card, hand: [Card]) -> Int {
  claim 0 <= result <= hand.size

  hand.count(other => other != card and (other.has(card.first) or other.has(card.second)))
}

fn worth_of_keeping(hand: [Card], next_topic: Theme?) -> F64 {
  proved require hand.size <= hand_limit + 1

  worth_of(hand.sum(card => partners(card, hand)) / 2, count_with(hand, next_topic))
}

fn worth_of(pairs: Int, cards_for_next_topic: Int) -> F64 {
  worth_of_a_pair * F64(pairs) + worth_of_next_topic * F64(cards_for_next_topic)
}
