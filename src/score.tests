// Water and Travel, and then Travel and Love.
const last: List<Card> = [:ferry, :parting]

fn shown(verse: [Card]) -> Text { "{reason_for(verse, last, :winter)}" }

expect shown([:homecoming]) == "+6 = 3 link (Travel) + 2 flow (Travel) + 1 fresh (Home)"
expect shown([:heron]) == "+4 = 3 link (Water) + 1 fresh (Birds)"

test "the order of the images decides the flow" {
  expect shown([:open_door, :sparrows, :heron])
    == "+20 = 6 link (Water Love) + 6 measure + 6 flow (Love Home Birds) + 2 fresh (Home Birds)"
  expect shown([:heron, :open_door, :sparrows])
    == "+16 = 6 link (Water Love) + 6 measure + 2 flow (Home) + 2 fresh (Home Birds)"
}

test "only two cards after three, or three after one or two, earn their link points again" {
  (size, last_size) = (each(1..=3), each(1..=3))
  reason = reason_for(
    [Card.heron, :gulls, :sparrows][..size],
    [Card.ferry, :parting, :exile][..last_size],
    :winter,
  )
  is_in_measure = (size, last_size) is (2, 3) | (3, 1) | (3, 2)
  expect "{reason}".contains("= 3 link (Water) + 3 measure + ") == is_in_measure
  expect "{reason}".contains("measure") == is_in_measure
}

test "the topic earns its points once, whether it links or is fresh" {
  expect "{reason_for([:exile, :homecoming], last, :travel)}"
    == "+14 = 3 link (Travel) + 4 flow (Travel Travel) + 2 fresh (Home Memory) + 5 topic (Travel)"
  expect "{reason_for([:heron], last, :birds)}"
    == "+9 = 3 link (Water) + 1 fresh (Birds) + 5 topic (Birds)"
  expect "{reason_for([:heron], last, :love)}" == shown([:heron])
}

test "a theme on two images links once" {
  expect reason_for([:exile, :homecoming], last, :winter).links == [:travel]
}

test "the numbers in a reason add up to its score" (
  verse: List<Card>,
  previous: List<Card>,
  topic: Theme?,
) {
  reason = reason_for(verse, previous, topic)
  numbers = "{reason}".words().filter_map(word => word.to_int())
  expect numbers[0] == reason.points() and numbers[1..].sum() == reason.points()
}
