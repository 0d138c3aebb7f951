// Finds the best verse in a hand, for the rivals and for a player who asks.
import ./cards { Card }
import ./link { has_theme }
import ./score

pub data Arrangement { cards: List<Card>, points: Int }

// Returns the verse that scores most, or none if the cards make no verse. Of equals it's the
// shortest, which leaves the most in hand.
pub fn best(hand: [Card], last: [Card], before: [Card]) -> Arrangement? {
  // Most cards look back, and leaving those out first saves most of the search.
  usable =
    hand.filter(card => not has_theme(before, card.first) and not has_theme(before, card.second))
  verses = orderings(usable).filter(verse => link.fault(verse, last, before) is none)
  scored =
    verses.map(cards => Arrangement { cards, points: score.reason_for(cards, last).points() })
  scored.min_by(each => (-each.points, each.cards.size))
}

// Returns every way to put one, two or three of the cards in order.
fn orderings(cards: [Card]) -> List<List<Card>> {
  var found = List<List<Card>>()
  for first in cards {
    found.push([first])
    for second in cards {
      if second == first { continue }
      found.push([first, second])
      for third in cards {
        if third != first and third != second { found.push([first, second, third]) }
      }
    }
  }

  found
}
