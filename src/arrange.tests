import random

const before: List<Card> = [:hazy_moon, :petal_raft]
const last: List<Card> = [:ferry, :parting]

test "it finds the order that flows" {
  found = best([:gulls, :owl, :sparrows, :open_door], last, before, :winter)
  expect found == Arrangement { cards: [:open_door, :sparrows, :gulls], points: 15 }
}

expect best([:gulls, :owl, :heron], last, before, :winter) is none
expect best([], last, before, :winter) is none

test "no verse from the hand scores more than the one that's found" (seed: u32) {
  var rng = random.new(seed)
  cards = rng.sample(Card.all, 11)
  (hand, previous, older) = (cards[..6], cards[6..9], cards[9..])
  topic = rng.choice(Theme.all)
  found = best(hand, previous, older, topic)
  if found is some(verse) {
    expect link.fault(verse.cards, previous, older) is none
    expect Set.of(hand).has_all(Set.of(verse.cards))
      and Set.of(verse.cards).size == verse.cards.size
  }

  // Each digit in base 7 names a card, or no card.
  for number in 0..343 {
    verse = [number % 7, number / 7 % 7, number / 49][..].filter_map(at => hand.get(at))
    if Set.of(verse).size == verse.size and link.fault(verse, previous, older) is none {
      expect found is some(top) and top.points >= score.reason_for(verse, previous, topic).points()
    }
  }
}
