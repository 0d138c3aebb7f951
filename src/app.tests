import ./samples { positions, your_topic }

pub fn playing(current: Game, deal_name: DealName = DealName.new(1)) -> App {
  App { deal_name, game: current, page: :garden }
}

// Returns the state with this verse arranged, wherever its cards really are.
pub fn arranging(state: App, verse: [Card]) -> App { App { ..state, verse: copy verse } }

pub fn with_every_deed(state: App, deed: Deed) -> App { App { ..state, deeds: [deed; 4] } }

test "a poet's deed says what they really took, and what they really scored" (seed: u32) {
  all = positions(seed)
  var took: Card? = none
  for at in 1..all.size {
    (was, now) = (all[at - 1].game, all[at].game)
    seat = was.turn() else panic("the game was over")
    expect Seat.all.all(
      other => other == seat or all[at].deeds[Int(other)] == all[at - 1].deeds[Int(other)]
    )
    if now.moves == was.moves { continue }

    // The player drafts and answers in separate steps of one turn.
    if was.drafter is none { took = none }
    took = was.stream.first_where(card => not now.stream.has(card)) else took
    outcome: Outcome = if now.chain != was.chain {
      :recited(now.chain.points_of(seat) - was.chain.points_of(seat))
    } else if now.poet(seat).cups_drunk > was.poet(seat).cups_drunk {
      :drank
    } else {
      :waited
    }

    deed = all[at].deeds[Int(seat)]
    expect deed.took == took and deed.outcome == outcome
  }
}

test "a rival is shown as eyeing you just when its plan was aimed at you" (seed: u32) {
  all = positions(seed)
  for at in 1..all.size {
    seat = all[at - 1].rival_to_move() else continue
    var current = copy all[at - 1].game
    expect all[at].deeds[Int(seat)].is_aimed_at_you
      == rival.take_turn(edit current, seat).is_aimed_at_you
  }
}

test "Tab considers the whole hand, against the last two verses and your next topic" (seed: u32) {
  for state in positions(seed) {
    (hand, poem) = (state.game.poet(:you).hand, state.game.chain)
    expect state.best_verse()
      == arrange.best(hand, poem.last().cards, poem.before_last(), your_topic(state.game))
  }
}

test "the cups are adrift until each is drawn where it really is, even a new one" {
  for state in positions(1) {
    var drifting = App { ..state, cup_steps: [0; 4] }
    while drifting.are_cups_adrift() { drifting.drift_cups() }
    expect drifting.cup_steps == state.cup_steps
  }
}
