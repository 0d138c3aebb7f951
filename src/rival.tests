import random
import ./samples { your_topic }

// Travel and Love are open, and Spring, Night and Water have to be left behind.
// The topic is Winter.
fn sight_with(stream: List<Card>, your_hand: List<Card>) -> Sight {
  Sight {
    stream,
    last: [:ferry, :parting],
    before: [:hazy_moon, :petal_raft],
    hand: [],
    breaths: 6,
    topic: :winter,
    next_topic: none,
    your_hand,
    your_breaths: 6,
    your_topic: :winter,
  }
}

const rivals = [Seat.komachi, :narihira, :shonagon]

test "each rival reaches for the card that would complete your verse" {
  stream: List<Card> = [:owl, :open_door, :moonrise]
  for seat in rivals {
    without_you = Sight { ..sight_with(stream, []), your_breaths: 0 }
    expect choose(without_you, temper_of(seat)).pick?.card == :owl
    plan = choose(sight_with(stream, [:sparrows, :gulls]), temper_of(seat))
    expect plan.pick?.card == :open_door
  }
}

test "a rival sees that a near pick would float a card into your reach" {
  sight = Sight {
    ..sight_with([:owl, :moonrise, :open_door], [:sparrows, :gulls]),
    your_breaths: 2,
  }

  expect choose(sight, temper_of(:shonagon)).pick?.card == :open_door
  expect choose(Sight { ..sight, your_breaths: 1 }, temper_of(:shonagon)).pick?.card == :owl
}

test "a pick is only said to be aimed at you if it cost the rival something" {
  sight = sight_with([:owl, :moonrise, :open_door], [:sparrows, :gulls])
  plan = choose(sight, temper_of(:shonagon))
  expect plan.pick?.card == :open_door and plan.is_aimed_at_you
  expect not choose(Sight { ..sight, your_breaths: 0 }, temper_of(:shonagon)).is_aimed_at_you
}

test "a rival isn't eyeing you when it takes the card that it wanted anyway" {
  var state = Game.new(3)
  _ = take_turn(edit state, :you)
  all = candidates(sight_of(state, :komachi), temper_of(:komachi))
  plan = take_turn(edit state, :komachi)
  expect all.max_by(each => each.gain)?.plan.pick == plan.pick and plan.ending == :wait
  expect not plan.is_aimed_at_you
}

test "a rival that's eyeing you would have picked differently without you" (seed: u32) {
  var state = Game.new(seed)
  while state.turn() is some(seat) {
    without_you = Sight { ..sight_of(state, seat), your_hand: [], your_breaths: 0 }
    plan = take_turn(edit state, seat)
    if plan.is_aimed_at_you {
      expect choose(without_you, temper_of(seat)).pick != plan.pick
    }
  }
}

test "on its last breath, a rival with nothing to deny you recites if it can, or else drinks" {
  for seat in rivals {
    sight = Sight { ..sight_with([:owl], []), breaths: 1 }
    expect choose(sight, temper_of(seat)).ending == :drink
    expect choose(Sight { ..sight, hand: [:exile] }, temper_of(seat)).ending == :recite([:exile])
  }
}

test "a rival with a full hand keeps the cards of its verse" {
  sight = Sight { ..sight_with([:open_door], []), hand: [:gulls, :sparrows, :owl, :heron, :lotus] }
  expect spare_card(sight, :open_door) == :lotus
}

test "of two picks that are otherwise alike, a rival takes the one with the next cup's topic" {
  (next_topic, card) = each((Theme.birds, Card.owl), (:hills, :moonrise))
  sight = Sight { ..sight_with([:owl, :moonrise], []), next_topic, breaths: 2 }
  plans = candidates(Sight { ..sight, hand: [:exile] }, temper_of(each(rivals)))
  recitals = plans.filter(each => each.plan.ending is :recite(_))
  expect recitals.max_by(each => each.gain)?.plan.pick?.card == card
}

test "of two verses that score alike, a rival recites the one that keeps the next cup's topic" {
  (next_topic, card) = each((Theme.summer, Card.dewy_sandals), (:autumn, :straw_hat))
  sight = Sight { ..sight_with([], []), hand: [:straw_hat, :dewy_sandals], next_topic }
  expect choose(sight, temper_of(each(rivals))).ending == :recite([card])
}

test "of two cards that are otherwise alike, a rival lets go the one without the next topic" {
  (next_topic, card) = each((Theme.temple, Card.thunderheads), (:hills, :lotus))
  hand: List<Card> = [:gulls, :sparrows, :owl, :thunderheads, :lotus]
  expect spare_card(Sight { ..sight_with([:open_door], []), hand, next_topic }, :open_door) == card
}

test "rivals play any deal to the end by the rules" (seed: u32) {
  var state = Game.new(seed)
  while state.turn() is some(seat) { _ = take_turn(edit state, seat) }
  expect state.is_over()
}

test "over many turns, a rival who minds you leaves you less than one who doesn't" {
  var left_by_spite = 0, left_by_indifference = 0
  for seed in 0..5 {
    var state = Game.new(u32(seed))
    while state.turn() is some(seat) {
      if seat == :shonagon {
        left_by_spite += left_after(state, temper_of(seat))
        left_by_indifference += left_after(state, temper_of(:you))
      }

      _ = take_turn(edit state, seat)
    }
  }

  expect left_by_spite * 10 < left_by_indifference * 9
}

// Plays Shonagon's turn with this temper, and returns the most that you could really score next.
fn left_after(before: Game, temper: Temper) -> Int {
  var state = copy before
  carry_out(edit state, :shonagon, choose(sight_of(state, :shonagon), temper))
  sight = sight_of(state, :shonagon)
  your_best(sight, sight.last, sight.before)
}

// The most that you could score next, worked out from the game and not from a rival's sight of it.
// It only counts the cards of the stream that are `known`.
fn really_left(state: Game, known: [Card]) -> Int {
  (you, poem) = (state.poet(:you), state.chain)
  if poem.verses.count(verse => verse.author == :you) + you.cups_drunk == 5 { return 0 }
  breaths = if you.has_answered { 6 } else { 6 - you.spent }
  within_reach = state.stream.first_items(breaths).filter(card => known.has(card))
  hands = within_reach.map(card => you.hand + [card]) + [you.hand]
  verses = hands.filter_map(
    hand => arrange.best(hand, poem.last().cards, poem.before_last(), your_topic(state))
  )
  verses.map(verse => verse.points).max() else 0
}

// The poets follow plans at random, which reaches positions that good play never would.
test "each plan that a rival weighs is legal, and leaves you just what it thinks" (seed: u32) {
  var state = Game.new(seed), rng = random.new(seed)
  while state.turn() is some(seat) {
    all = candidates(sight_of(state, seat), temper_of(seat))
    for place in 0..5 {
      is_weighed = all.any(each => each.plan.pick?.place == place)
      expect is_weighed == (state.draft_refusal(seat, place) is none)
    }

    (tried, known) = (all[rng.below(all.size)], copy state.stream)
    carry_out(edit state, seat, tried.plan)
    if seat != :you { expect tried.leaves_you == really_left(state, known) }
  }
}

test "a rival recites without drafting, if a pick would float a good card down to you" {
  sight = Sight {
    ..sight_with([:moonrise, :temple_doves], []),
    hand: [:gulls, :open_door, :sparrows],
    breaths: 1,
    your_breaths: 1,
  }

  expect choose(sight, temper_of(:narihira))
    == Plan { pick: none, ending: :recite([:open_door, :sparrows, :gulls]) }
}

test "each rival reaches for the card that completes its own verse" {
  sight = Sight {
    ..sight_with([:owl, :exile, :open_door], []),
    hand: [:sparrows, :gulls],
    breaths: 3,
  }

  for seat in rivals {
    expect choose(sight, temper_of(seat)).pick?.card == :open_door
  }
}

test "Komachi waits on a middling verse that Narihira recites" {
  sight = Sight { ..sight_with([:owl], []), hand: [:open_door, :sparrows, :gulls] }
  expect choose(sight, temper_of(:komachi)).ending == :wait
  expect choose(sight, temper_of(:narihira)).ending == :recite([:open_door, :sparrows, :gulls])
}

test "a rival keeps the card that makes its link, though it has least in common with the rest" {
  sight = Sight {
    ..sight_with([:moonrise], []),
    hand: [:exile, :owl, :heron, :fireflies, :fishing_boats],
  }

  expect spare_card(sight, :moonrise) == :heron
}

test "a rival's turn only gives up a better plan in order to leave you less" {
  var times_aimed = 0
  for seed in 0..3 {
    var state = Game.new(u32(seed))
    while state.turn() is some(seat) {
      sight = sight_of(state, seat)
      all = candidates(sight, temper_of(seat))
      plan = take_turn(edit state, seat)
      expect plan == choose(sight, temper_of(seat))
      chosen = all.first_where(
        each => each.plan.pick == plan.pick and each.plan.ending == plan.ending
      ) else panic("it didn't weigh that plan")
      expect all.all(each => each.gain <= chosen.gain or each.leaves_you > chosen.leaves_you)
      same_pick = all.filter(each => each.plan.pick == plan.pick)
      best = same_pick.max_by(each => each.gain) else panic("it didn't weigh that pick")
      expect plan.is_aimed_at_you == all.any(each => each.gain > best.gain + 1.0)
      times_aimed += Int(plan.is_aimed_at_you)
    }
  }

  expect times_aimed > 0
}

test "a rival who drinks had no verse, even counting the card that it let go" (seed: u32) {
  var state = Game.new(seed)
  while state.turn() is some(seat) {
    hand = copy state.poet(seat).hand
    plan = take_turn(edit state, seat)
    if plan.ending is :drink and plan.pick is some(pick) {
      poem = state.chain
      expect arrange.best(hand + [pick.card], poem.last().cards, poem.before_last(), none) is none
    }
  }
}

// You recite your best verse as soon as you have one.
fn play_hastily(edit state: Game) {
  (hand, poem) = (state.poet(:you).hand, state.chain)
  found = arrange.best(hand, poem.last().cards, poem.before_last(), state.topic())
  if found is some(verse) { state.recite(:you, verse.cards) } else { game.dawdle(edit state, :you) }
}

test "over many deals, rivals keep the measure, seldom drink, and wait by their tempers" {
  set_time_limit(120s)
  are_you_hasty = each(false, true)
  var recited = 0, in_measure = 0, drunk = 0, waits = [0; 4]
  for seed in 0..200 {
    var state = Game.new(u32(seed))
    while state.turn() is some(seat) {
      if seat == :you {
        if are_you_hasty { play_hastily(edit state) } else { _ = take_turn(edit state, seat) }
        continue
      }

      last_size = state.chain.last().cards.size
      match take_turn(edit state, seat).ending {
        :recite(verse) => {
          recited += 1
          in_measure += Int((verse.size, last_size) is (2, 3) | (3, 1) | (3, 2))
        }
        :wait => waits[Int(seat)] += 1
        :drink => drunk += 1
      }
    }
  }

  expect 10 * in_measure >= 7 * recited and 6 * drunk <= recited + drunk
  expect waits[Int(Seat.komachi)] > waits[Int(Seat.shonagon)] > waits[Int(Seat.narihira)]
}
