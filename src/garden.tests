import ./cards { Card }

test describe {
  Deed {}                                    => ""
  Deed { took: :owl }                        => "took Owl"
  Deed { took: :owl, is_aimed_at_you: true } => "took Owl, eyeing you"
  Deed { took: :owl, outcome: :recited(9) }  => "took Owl, recited +9"
  Deed { outcome: :recited(12) }             => "recited +12"
  Deed { took: :owl, outcome: :drank }       => "took Owl, drank the cup"
}

test "whatever a poet did, with whichever card, it fits on their row" {
  // No verse scores more than five links, a flow and a fresh theme.
  outcome = each(app.Outcome.waited, :recited(18), :drank)
  is_aimed_at_you = each(false, true)
  for took in Card.all {
    expect deed_column + describe(Deed { took, outcome, is_aimed_at_you }).size <= 80
  }
}
