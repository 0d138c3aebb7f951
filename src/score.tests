// Water and Travel, and then Travel and Love.
const last: List<Card> = [:ferry, :parting]

fn shown(verse: [Card]) -> Text { "{reason_for(verse, last)}" }

expect shown([:homecoming]) == "+6 = 3 link (Travel) + 2 flow (Travel) + 1 fresh (Home)"
expect shown([:heron]) == "+4 = 3 link (Water) + 1 fresh (Birds)"

test "the order of the images decides the flow" {
  expect shown([:open_door, :sparrows, :heron])
    == "+14 = 6 link (Water Love) + 6 flow (Love Home Birds) + 2 fresh (Home Birds)"
  expect shown([:heron, :open_door, :sparrows])
    == "+10 = 6 link (Water Love) + 2 flow (Home) + 2 fresh (Home Birds)"
}

test "a theme on two images links once" {
  expect reason_for([:exile, :homecoming], last).links == [:travel]
}

test "the numbers in a reason add up to its score" (verse: List<Card>, previous: List<Card>) {
  reason = reason_for(verse, previous)
  numbers = "{reason}".words().filter_map(word => word.to_int())
  expect numbers[0] == reason.points() and numbers[1..].sum() == reason.points()
}
