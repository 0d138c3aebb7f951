// Finds the best verse in a hand, for the rivals and for a player who asks.
import ./cards { Card }
import ./link { has_theme, is_allowed }
import ./score { points_by_the_rules }

pub data Arrangement { cards: List<Card>, points: Int }

// One, two or three different cards from the hand, in any order.
pub spec fn is_drawn_from(verse: [Card], hand: [Card]) -> Bool {
  1 <= verse.size <= 3
    and hand.has(verse[0])
    and (verse.size < 2 or (hand.has(verse[1]) and verse[1] != verse[0]))
    and (verse.size < 3 or (hand.has(verse[2]) and verse[2] != verse[0] and verse[2] != verse[1]))
}

pub spec fn makes_a_verse(cards: [Card], last: [Card], before: [Card]) -> Bool {
  any verse: List<Card> {
    is_drawn_from(verse, cards) and is_allowed(verse, last, before)
  }
}

// Returns the verse that scores most, or none if the cards make no verse. Of equals it's the
// shortest, which leaves the most in hand.
pub fn best(hand: [Card], last: [Card], before: [Card]) -> Arrangement? {
  claim if result is some(found) {
    is_drawn_from(found.cards, hand)
      and is_allowed(found.cards, last, before)
      and found.points == points_by_the_rules(found.cards, last)
  }

  claim every verse: List<Card> {
    if is_drawn_from(verse, hand) and is_allowed(verse, last, before) {
      result is some(found)
        and found.points >= points_by_the_rules(verse, last)
        and (found.points > points_by_the_rules(verse, last) or found.cards.size <= verse.size)
    }
  }

  // Most cards look back, and leaving those out first saves most of the search.
  usable =
    hand.filter(card => not has_theme(before, card.first) and not has_theme(before, card.second))
  verses = orderings(usable).filter(verse => link.fault(verse, last, before) is none)
  scored =
    verses.map(cards => Arrangement { cards, points: score.reason_for(cards, last).points() })
  prove every verse: List<Card> {
    if is_drawn_from(verse, hand) and is_allowed(verse, last, before) { verses.has(verse) }
  }

  prove every at, verse in verses {
    scored[at].cards == verse and scored[at].points == points_by_the_rules(verse, last)
  }

  scored.min_by(each => (-each.points, each.cards.size))
}

// Returns every way to put one, two or three of the cards in order.
fn orderings(cards: [Card]) -> List<List<Card>> {
  claim every verse in result { is_drawn_from(verse, cards) }
  claim every verse: List<Card> {
    if is_drawn_from(verse, cards) { result.has(verse) }
  }

  var found = List<List<Card>>()
  for i, first in cards {
    invariant every verse: List<Card> {
      if is_drawn_from(verse, cards) and cards[..i].has(verse[0]) { found.has(verse) }
    }

    found.push([first])
    for j, second in cards {
      invariant every verse: List<Card> {
        if is_drawn_from(verse, cards)
            and verse.size > 1
            and verse[0] == first
            and cards[..j].has(verse[1]) {
          found.has(verse)
        }
      }

      if second == first { continue }
      found.push([first, second])
      for k, third in cards {
        invariant every card in cards[..k] {
          card == first or card == second or found.has([first, second, card])
        }

        if third != first and third != second { found.push([first, second, third]) }
      }
    }
  }

  found
}
