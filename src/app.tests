import ./samples { positions }

test "a poet's deed says what they really took, and what they really scored" (seed: u32) {
  all = positions(seed)
  var took: Card? = none
  for at in 1..all.size {
    (was, now) = (all[at - 1].game, all[at].game)
    seat = was.turn() else panic("the game was over")
    expect Seat.all.all(
      other => other == seat or all[at].deeds[Int(other)] == all[at - 1].deeds[Int(other)]
    )
    if now.moves == was.moves { continue }

    // The player drafts and answers in separate steps of one turn.
    if was.drafter is none { took = none }
    took = was.stream.first_where(card => not now.stream.has(card)) else took
    outcome: Outcome = if now.chain != was.chain {
      :recited(now.chain.points_of(seat) - was.chain.points_of(seat))
    } else if now.poet(seat).cups_drunk > was.poet(seat).cups_drunk {
      :drank
    } else {
      :waited
    }

    deed = all[at].deeds[Int(seat)]
    expect deed.took == took and deed.outcome == outcome
  }
}
