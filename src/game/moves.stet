// The four moves. Every poet, human or not, changes a game only through these.
part of game

// Takes a card from the stream. A poet with a full hand names a card to let go, which goes under
// the deck.
pub fn Game.draft(edit self, seat: Seat, place: Size, released: Card? = none) {
  // The poet can take any card within reach that they have room for, on their turn.
  claim succeeds
    == ((old self).may_draft(seat)
      and place < old @stream.size
      and (old self).poet(seat).spent + place + 1 <= 6
      and (old self).poet(seat).has_room_with(released))

  // Nobody drafts for a cup that they've answered, or ahead of a poet who has spent less time.
  claim if succeeds { not (old self).poet(seat).has_answered }
  claim if succeeds {
    every other in Seat.all {
      (old self).poet(other).has_answered
        or (old self).poet(seat).spent <= (old self).poet(other).spent
    }
  }

  // The poet gets the card, and pays a breath more for each place upstream.
  claim if succeeds {
    @poet(seat).spent == (old self).poet(seat).spent + place + 1
      and @poet(seat).hand.has((old @stream)[place])
  }

  // They keep every card that they didn't let go.
  claim every card in (old self).poet(seat).hand { card == released or @poet(seat).hand.has(card) }

  // The other cards float down in order, and one that's let go joins the end of the line.
  claim if succeeds {
    @stream + @deck
      == (old @stream).without(place) + old @deck + if released is some(card) { [card] } else { [] }
  }

  // It's still their turn, and after it they lose any tie in time.
  claim if succeeds { goes_to_the_back(seat, old self, self) and @drafter == seat }

  // The other poets, the poem and the cup are left alone.
  claim every other in Seat.all { other == seat or @poet(other) == (old self).poet(other) }
  claim @chain == old @chain and @cup == old @cup

  if @draft_refusal(seat, place) is some(refusal) { fail refusal }
  proof deck_lasts(self, seat)  // So there's always a card to float in.
  prove @moves <= 140
  edit poet = @poets[Int(seat)]
  if released is some(card) {
    if poet.hand.size < hand_limit { fail Refusal.hand_not_full }
    slot = poet.hand.find(card) else fail Refusal.no_such_card
    move_card(edit poet.hand, slot, edit @deck)
  } else if poet.hand.size >= hand_limit {
    fail Refusal.hand_full
  }

  move_card(edit @stream, place, edit poet.hand)
  move_card(edit @deck, 0, edit @stream)
  poet.spent += cost_of(place)
  @moves += 1
  poet.moved_at = @moves
  @drafter = seat
}

// Ends the turn of a poet who has drafted.
pub fn Game.wait(edit self, seat: Seat) {
  claim succeeds == (old @drafter == seat and (old self).poet(seat).spent < 6)
  claim if succeeds { identical(self, Game { ..old self, drafter: none }) }

  if @turn() != seat { fail Refusal.not_your_turn }
  if @drafter is none { fail Refusal.must_draft }
  if @poet(seat).is_out_of_time() { fail Refusal.cup_has_arrived }
  @drafter = none
}

// Answers this cup with a verse from the poet's hand.
pub fn Game.recite(edit self, seat: Seat, verse: [Card]) {
  spec answered = Cup { number: old @cup, topic: (old @topics)[old @cup - 1] }
  claim succeeds
    == ((old self).turn() == seat
      and holds_all((old self).poet(seat).hand, verse)
      and is_allowed(verse, (old @chain).last().cards, (old @chain).before_last()))
  claim if succeeds { not (old self).poet(seat).has_answered }
  claim if succeeds {
    every card in verse { (old self).poet(seat).hand.has(card) }
  }

  claim if succeeds {
    @chain.verses == old @chain.verses + [Verse { author: seat, cards: verse, cup: answered }]
  }

  claim if succeeds { is_answer_by(seat, old self, self) }
  claim leaves_other_cards(seat, old self, self)
  claim every at, poet in @poets { poet.cups_drunk == (old @poets)[at].cups_drunk }

  if @turn() != seat { fail Refusal.not_your_turn }
  rest = without(@poet(seat).hand, verse) else fail Refusal.no_such_card
  @chain.add(seat, verse, Cup { number: @cup, topic: @topic() })
  @is_chain_dead = @chain.is_dead()
  @poets[Int(seat)].hand = rest
  @drafter = none
  finish_answer(edit @poets, edit @cup, edit @moves, seat, @is_chain_dead)
}

// Answers a cup that has arrived by drinking it, for no points.
pub fn Game.drink(edit self, seat: Seat) {
  claim succeeds == ((old self).turn() == seat and (old self).poet(seat).spent == 6)
  claim if succeeds { not (old self).poet(seat).has_answered }
  claim if succeeds { is_answer_by(seat, old self, self) }
  claim leaves_other_cards(seat, old self, self) and @chain == old @chain

  if @turn() != seat { fail Refusal.not_your_turn }
  if not @poet(seat).is_out_of_time() { fail Refusal.cup_has_not_arrived }
  @poets[Int(seat)].cups_drunk += 1
  @drafter = none
  finish_answer(edit @poets, edit @cup, edit @moves, seat, @is_chain_dead)
}

// This takes fields, since the game doesn't meet its claims partway through an answer.
fn finish_answer(
  edit poets: [Poet; 4],
  edit cup: Size,
  edit moves: Size,
  seat: Seat,
  is_chain_dead: Bool,
) {
  spec floats_next = old cup < 5
    and not is_chain_dead
    and every at, poet in old poets { at == Int(seat) or poet.has_answered }
  claim moves == old moves + 1 and cup == old cup + Int(floats_next)
  claim every at, was in old poets {
    poets[at].hand == was.hand
      and poets[at].cups_drunk == was.cups_drunk
      and poets[at].moved_at == (if at == Int(seat) { moves } else { was.moved_at })
      and poets[at].spent == (if floats_next { 0 } else { was.spent })
      and poets[at].has_answered == (not floats_next and (at == Int(seat) or was.has_answered))
  }

  moves += 1
  poets[Int(seat)].moved_at = moves
  poets[Int(seat)].has_answered = true
  if cup < cups and not is_chain_dead and poets.all(poet => poet.has_answered) {
    cup += 1
    for edit poet in poets { (poet.spent, poet.has_answered) = (0, false) }
  }
}

spec fn Poet.has_room_with(self, released: Card?) -> Bool {
  if released is some(card) { @hand.size == 5 and @hand.has(card) } else { @hand.size < 5 }
}

// This poet now loses every tie in time, and the others are in the order that they were.
spec fn goes_to_the_back(seat: Seat, was: Game, now: Game) -> Bool {
  every other in Seat.all {
    if other != seat {
      now.poets[Int(other)].moved_at == was.poets[Int(other)].moved_at
        and now.poets[Int(other)].moved_at < now.poets[Int(seat)].moved_at
    }
  }
}

// What an answer does to time and turns. The last answer to a cup floats the next one, unless it
// ends the game, and any other leaves everyone's time alone.
spec fn is_answer_by(seat: Seat, was: Game, now: Game) -> Bool {
  is_last = every other in Seat.all { other == seat or was.poets[Int(other)].has_answered }
  goes_to_the_back(seat, was, now)
    and now.drafter is none
    and if is_last and was.cup < 5 and not now.is_chain_dead {
      now.cup == was.cup + 1
        and every poet in now.poets { poet.spent == 0 and not poet.has_answered }
    } else {
      now.cup == was.cup and every at, poet in now.poets {
        poet.spent == was.poets[at].spent
          and poet.has_answered == (at == Int(seat) or was.poets[at].has_answered)
      }
    }
}

// No card moves in the deck, the stream or another hand. Since none is ever lost, this poet keeps
// all that they didn't recite.
spec fn leaves_other_cards(seat: Seat, was: Game, now: Game) -> Bool {
  now.deck == was.deck
    and now.stream == was.stream
    and every at, poet in now.poets { at == Int(seat) or poet.hand == was.poets[at].hand }
}
