// Rules that follow from the claims on a game, and the lemmas that its proofs use.
part of game

pub proof fn a_season_leaves_cups_two_and_four(seed: u32, season: Season) {
  claim Game.new(seed, season).topics[1] == Game.new(seed).topics[1]
  claim Game.new(seed, season).topics[3] == Game.new(seed).topics[3]
}

proof fn the_host_can_be_followed(poem: Chain) {
  require poem.verses.size == 1, is_an_opening(poem.last().cards)
  claim not poem.is_dead()

  // This verse could follow any of the openings.
  verse: List<Card> = [:lamplit_loom, :sparrows]
  prove is_allowed(verse, poem.last().cards, poem.before_last())
}

// If the deck were empty, this poet would have a full hand, and so would let a card go into it.
proof fn deck_lasts(state: Game, seat: Seat) {
  require not state.poets[Int(seat)].has_answered
  claim state.deck.size + state.poets[Int(seat)].hand.size >= 5
}

// However the game went, no card appears in the poem twice.
pub proof fn no_card_is_recited_twice(state: Game) {
  claim every card in Card.all {
    state.chain.verses.sum(verse => copies_in(verse.cards, card)) <= 1
  }
}

proof fn single_copies_differ(cards: [Card]) {
  require every card: Card { copies_in(cards, card) <= 1 }
  claim has_no_repeats(cards)

  if cards.size > 0 { single_copies_differ(cards[..cards.size - 1]) }
}

pub proof fn no_card_is_held_twice(state: Game, seat: Seat) {
  claim has_no_repeats(state.poet(seat).hand)

  prove every card: Card { Card.all.has(card) }

  single_copies_differ(state.poet(seat).hand)
}

spec fn Game.cards_in_play(self) -> [Card] {
  @deck + @stream + @poets[0].hand + @poets[1].hand + @poets[2].hand + @poets[3].hand
}

proof fn is_in_play_until_recited(state: Game, card: Card) {
  claim state.cards_in_play().has(card) == state.chain.unrecited().has(card)

  prove every each: Card { Card.all.has(each) }

  recited = state.chain.verses.sum(verse => copies_in(verse.cards, card))
  prove state.copies_of(card) == 1
  prove recited >= 0
  prove copies_in(state.cards_in_play(), card) + recited == 1
  prove (recited == 0) == every verse in state.chain.verses { not verse.cards.has(card) }
}

// A game ends just when each poet has answered five cups, or no verse could follow the last.
pub proof fn ends_after_five_cups_or_a_dead_chain(state: Game) {
  claim state.is_over()
    == (state.has_five_answers_each()
      or not makes_a_verse(
        state.cards_in_play(),
        state.chain.last().cards,
        state.chain.before_last(),
      ))

  prove every card: Card {
    state.cards_in_play().has(card) == state.chain.unrecited().has(card)
  } by {
    is_in_play_until_recited(state, card)
  }

  prove every verse: List<Card> {
    is_drawn_from(verse, state.cards_in_play()) == is_drawn_from(verse, state.chain.unrecited())
  }
}

// Until the end it's somebody's turn, and they can drink, wait or take the nearest card. Waits
// aren't counted as moves, but there's at most one for each draft.
pub proof fn never_sticks_or_drags_on(state: Game) {
  claim state.is_over()
    or state.turn() is some(seat)
      and (state.poet(seat).spent == 6
        or state.drafter == seat
        or state.draft_refusal(seat, 0) is none)
  claim state.moves <= 140
}
