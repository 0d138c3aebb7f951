// Finds the best verse in a hand, for the rivals and for a player who asks.
import ./cards { Card, Theme }
import ./link { carries, has_theme, is_allowed }
import ./score { points_by_the_rules }

pub data Arrangement { cards: List<Card>, points: Int }

// One, two or three different cards from the hand, in any order.
pub spec fn is_drawn_from(verse: [Card], hand: [Card]) -> Bool {
  1 <= verse.size <= 3
    and hand.has(verse[0])
    and (verse.size < 2 or (hand.has(verse[1]) and verse[1] != verse[0]))
    and (verse.size < 3 or (hand.has(verse[2]) and verse[2] != verse[0] and verse[2] != verse[1]))
}

pub spec fn makes_a_verse(cards: [Card], last: [Card], before: [Card]) -> Bool {
  any verse: List<Card> {
    is_drawn_from(verse, cards) and is_allowed(verse, last, before)
  }
}

// Returns the verse that scores most, or none if the cards make no verse. Of equals it's the
// shortest, which leaves the most in hand, and then the one with the fewest cards of the theme
// to `keep`.
pub fn best(
  hand: [Card],
  last: [Card],
  before: [Card],
  topic: Theme?,
  keep: Theme? = none,
) -> Arrangement? {
  claim if result is some(found) {
    is_drawn_from(found.cards, hand)
      and is_allowed(found.cards, last, before)
      and found.points == points_by_the_rules(found.cards, last, topic)
  }

  claim every verse: List<Card> {
    if is_drawn_from(verse, hand) and is_allowed(verse, last, before) {
      result is some(found)
        and found.points >= points_by_the_rules(verse, last, topic)
        and (found.points > points_by_the_rules(verse, last, topic)
          or found.cards.size <= verse.size)
    }
  }

  usable = without_stale(hand, before)
  verses = orderings(usable).filter(verse => link.fault(verse, last, before) is none)
  scored = verses.map(cards => Arrangement {
    cards,
    points: score.reason_for(cards, last, topic).points(),
  })

  prove every verse: List<Card> {
    if is_drawn_from(verse, hand) and is_allowed(verse, last, before) { verses.has(verse) }
  }

  scored.min_by(each => (-each.points, each.cards.size, count_with(each.cards, keep)))
}

pub fn count_with(cards: [Card], theme: Theme?) -> Int {
  cards.count(card => card.first == theme or card.second == theme)
}

// Unlike `best`, this is quick enough for the whole deck. It tries at most two cards at once, since
// a verse needs only one that links and one that's fresh.
pub fn has_a_verse(cards: [Card], last: [Card], before: [Card]) -> Bool {
  claim result == makes_a_verse(cards, last, before)

  usable = without_stale(cards, before)
  for one in usable {
    for other in usable {
      if link.fault(pair(one, other), last, before) is none {
        prove is_drawn_from(pair(one, other), cards)
        return true
      }
    }
  }

  prove every one in usable {
    every other in usable { not is_allowed(pair(one, other), last, before) }
  }

  prove every verse: List<Card> {
    if is_allowed(verse, last, before) { not is_drawn_from(verse, cards) }
  } by {
    two_cards_are_enough(verse, last, before)
    if linking_card(verse, last) is some(one) and fresh_card(verse, last) is some(other) {
      prove not carries(before, one.first) and not carries(before, one.second)
      prove not carries(before, other.first) and not carries(before, other.second)
      prove not (usable.has(one) and usable.has(other))
      prove not (cards.has(one) and cards.has(other))
    }
  }

  false
}

fn pair(one: Card, other: Card) -> List<Card> {
  if one == other { [one] } else { [one, other] }
}

spec fn linking_card(verse: [Card], last: [Card]) -> Card? {
  verse.first_where(card => carries(last, card.first) or carries(last, card.second))
}

spec fn fresh_card(verse: [Card], last: [Card]) -> Card? {
  verse.first_where(card => not carries(last, card.first) or not carries(last, card.second))
}

proof fn two_cards_are_enough(verse: [Card], last: [Card], before: [Card]) {
  require is_allowed(verse, last, before)
  claim linking_card(verse, last) is some(one)
    and fresh_card(verse, last) is some(other)
    and is_allowed(pair(one, other), last, before)

  if linking_card(verse, last) is some(one) and fresh_card(verse, last) is some(other) {
    prove every theme: Theme {
      carries(pair(one, other), theme) == (one.has(theme) or other.has(theme))
    }

    part_has_no_more_seasons(pair(one, other), verse, Theme.all)
  }
}

proof fn part_has_no_more_seasons(part: [Card], verse: [Card], themes: [Theme]) {
  require every theme: Theme {
    if carries(part, theme) { carries(verse, theme) }
  }

  claim themes.count(theme => theme.is_season() and carries(part, theme))
    <= themes.count(theme => theme.is_season() and carries(verse, theme))
}

// Most cards look back, and leaving those out first saves most of a search.
fn without_stale(cards: [Card], before: [Card]) -> List<Card> {
  cards.filter(card => not has_theme(before, card.first) and not has_theme(before, card.second))
}

// Returns every way to put one, two or three of the cards in order.
fn orderings(cards: [Card]) -> List<List<Card>> {
  claim every verse in result { is_drawn_from(verse, cards) }
  claim every verse: List<Card> {
    if is_drawn_from(verse, cards) { result.has(verse) }
  }

  var found = List<List<Card>>()
  for i, first in cards {
    invariant every verse: List<Card> {
      if is_drawn_from(verse, cards) and cards[..i].has(verse[0]) { found.has(verse) }
    }

    found.push([first])
    for j, second in cards {
      invariant every verse: List<Card> {
        if is_drawn_from(verse, cards)
            and verse.size > 1
            and verse[0] == first
            and cards[..j].has(verse[1]) {
          found.has(verse)
        }
      }

      if second == first { continue }
      found.push([first, second])
      for k, third in cards {
        invariant every card in cards[..k] {
          card == first or card == second or found.has([first, second, card])
        }

        if third != first and third != second { found.push([first, second, third]) }
      }
    }
  }

  found
}
