// How a number, and perhaps a season, become the start of a game.
part of game

const starting_hand = 3

// Without a season, the seed chooses the host's verse too.
pub fn Game.new(seed: u32, season: Season? = none) -> Game {
  claim result.cup == 1 and result.turn() == :you and result.drafter is none
  claim follow_the_host(result.topics, result.chain.last().cards)
  claim if season is some(chosen) { result.opens_in(chosen) }
  claim every poet in result.poets {
    poet.spent == 0 and not poet.has_answered and poet.hand.size == 3
  }

  var rng = random.new(seed)
  drawn = Season.all[rng.below(Season.all.size)]
  var deck = shuffled_without(drawn.opening, edit rng)

  // A chosen season comes in after the shuffle, so that no other card moves.
  host = season else drawn
  trade(edit deck, host.opening, drawn.opening)
  stream = take_cards(edit deck, stream_size)
  poets = deal_hands(edit deck)

  // The topics are drawn last, so that they don't change the cards that a deal gives.
  Game { deck, stream, poets, chain: begin_poem(host), topics: topics.choose(host, edit rng) }
}

// Returns every card but the host's, in a random order.
fn shuffled_without(opening: [Card; 3], edit rng: random.Rng) -> List<Card> {
  proved require is_an_opening(opening)
  claim result.size >= 82
  claim every card in Card.all { copies_in(result, card) + copies_in(opening, card) == 1 }

  var deck = leave_out(opening, Card.all)
  prove every card: Card { copies_in(Card.all, card) == 1 }
  prove deck.size >= 82
  prove every card in Card.all { copies_in(opening, card) == Int(opening.has(card)) }
  prove every card in Card.all { copies_in(deck, card) == Int(not opening.has(card)) }
  rng.shuffle(edit deck)
  deck
}

fn deal_hands(edit deck: List<Card>) -> [Poet; 4] {
  require deck.size >= 4 * starting_hand
  claim deck.size == (old deck).size - 12
  claim every poet in result { poet == Poet { hand: poet.hand } and poet.hand.size == 3 }
  claim every card in Card.all {
    copies_in(deck, card) + result.sum(poet => copies_in(poet.hand, card))
      == copies_in(old deck, card)
  }

  [
    Poet { hand: take_cards(edit deck, starting_hand) },
    Poet { hand: take_cards(edit deck, starting_hand) },
    Poet { hand: take_cards(edit deck, starting_hand) },
    Poet { hand: take_cards(edit deck, starting_hand) },
  ]
}

// Returns a poem that has only the host's verse.
fn begin_poem(host: Season) -> Chain {
  claim result.verses.size == 1 and result.verses[0].cards == host.opening[..]
  claim is_opening_of(result.verses[0].cards, host)
  claim not result.is_dead()
  claim every card in Card.all {
    result.verses.sum(verse => copies_in(verse.cards, card)) == copies_in(host.opening, card)
  }

  poem = Chain.new(copy host.opening[..])
  proof the_host_can_be_followed(poem)
  poem
}

spec fn is_an_opening(verse: [Card]) -> Bool {
  any season in Season.all { verse == season.opening[..] }
}

// The verse is one of the host's four, and has this season and no other.
spec fn is_opening_of(verse: [Card], season: Season) -> Bool {
  is_an_opening(verse) and every theme in Theme.all {
    (theme.is_season() and carries(verse, theme)) == (theme == season.theme)
  }
}

pub spec fn Game.opens_in(self, season: Season) -> Bool {
  is_opening_of(@chain.verses[0].cards, season) and follow_the_host(@topics, @chain.verses[0].cards)
}

fn leave_out(opening: [Card; 3], cards: [Card]) -> List<Card> {
  claim result.size
      + copies_in(cards, opening[0])
      + copies_in(cards, opening[1])
      + copies_in(cards, opening[2])
    >= cards.size

  claim every card: Card {
    copies_in(result, card) == if opening.has(card) { 0 } else { copies_in(cards, card) }
  }

  cards.filter(card => not opening.has(card))
}

// Puts each card of `unused` in the place of the card that has the same line in `opening`.
fn substitute(deck: [Card], opening: [Card; 3], unused: [Card; 3]) -> List<Card> {
  proved require has_no_repeats(opening)
  claim result.size == deck.size
  claim every card: Card {
    copies_in(result, card)
      == (if opening.has(card) { 0 } else { copies_in(deck, card) })
        + (if card == unused[0] { copies_in(deck, opening[0]) } else { 0 })
        + (if card == unused[1] { copies_in(deck, opening[1]) } else { 0 })
        + (if card == unused[2] { copies_in(deck, opening[2]) } else { 0 })
  }

  deck.map(card => if opening.find(card) is some(at) { unused[at] } else { card })
}

// The host takes the cards of `opening` from the deck, and gives back those of `unused`.
fn trade(edit deck: List<Card>, opening: [Card; 3], unused: [Card; 3]) {
  proved require is_an_opening(opening) and is_an_opening(unused)
  proved require every card in Card.all { copies_in(deck, card) + copies_in(unused, card) == 1 }
  claim every card in Card.all { copies_in(deck, card) + copies_in(opening, card) == 1 }
  claim deck.size == (old deck).size

  prove has_no_repeats(opening) and has_no_repeats(unused)
  prove opening == unused or every card in opening { not unused.has(card) }
  prove every card: Card { Card.all.has(card) }
  prove every card: Card { copies_in(opening, card) == Int(opening.has(card)) }
  prove every card: Card { copies_in(unused, card) == Int(unused.has(card)) }
  prove every card: Card { copies_in(deck, card) == Int(not unused.has(card)) }
  if opening != unused { deck = substitute(deck, opening, unused) }
}
