// Counts the cards in a pile, such as the deck or a hand, and moves them without losing any.
part of game

spec fn copies_in(cards: [Card], card: Card) -> Int { cards.count(each => each == card) }

pub spec fn holds_all(hand: [Card], cards: [Card]) -> Bool {
  every card in cards { copies_in(cards, card) <= copies_in(hand, card) }
}

pub spec fn has_no_repeats(cards: [Card]) -> Bool {
  every i in 0..cards.size {
    every j in 0..i { cards[i] != cards[j] }
  }
}

fn take_cards(edit deck: List<Card>, count: Size) -> List<Card> {
  require count <= deck.size
  claim result.size == count
  claim every card in Card.all {
    copies_in(deck, card) + copies_in(result, card) == copies_in(old deck, card)
  }

  deck.split_off(deck.size - count)
}

fn move_card(edit from: List<Card>, at: Size, edit to: List<Card>) {
  require at < from.size
  claim from == (old from).without(at) and to == old to + [(old from)[at]]
  claim every card in Card.all {
    copies_in(from, card) + copies_in(to, card)
      == copies_in(old from, card) + copies_in(old to, card)
  }

  to.push(from.remove(at))
}

// Returns what's left of a hand, or none if it doesn't hold all of `cards`.
fn without(hand: [Card], cards: [Card]) -> List<Card>? {
  claim (result is not none) == holds_all(hand, cards)
  claim if result is not none {
    every card in cards { hand.has(card) }
  }

  claim if result is some(rest) {
    rest.size == hand.size - cards.size and every card in Card.all {
      copies_in(rest, card) + copies_in(cards, card) == copies_in(hand, card)
    }
  }

  var rest = copy hand
  for at, card in cards {
    invariant every each: Card {
      copies_in(rest, each) + copies_in(cards[..at], each) == copies_in(hand, each)
    }

    rest.remove(try rest.find(card))
  }

  rest
}
