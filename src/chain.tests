fn sample() -> Chain {
  var chain = Chain.new([:hazy_moon, :petal_raft])
  chain.add(:komachi, [:ferry, :parting])
  chain.add(:you, [:homecoming])
  chain
}

test "a verse is judged against the two before it" {
  var chain = sample()
  expect chain.add(:narihira, [:open_door]) fails :looks_back(:love)
  expect chain.add(:narihira, [:gulls]) fails :no_link
  expect chain == sample()
  chain.add(:narihira, [:young_greens])
  expect chain.last() == Verse { author: :narihira, cards: [:young_greens] }
}

test "each poet has the points of their own verses" {
  var chain = sample()
  expect Seat.all.map(seat => chain.points_of(seat)) == [6, 9, 0, 0]
  expect chain.leaders() == [:komachi]
  chain.add(:you, [:young_greens])
  expect chain.points_of(:you) == 12 and chain.leaders() == [:you]
}

test "a tie has more than one leader" {
  var chain = Chain.new([:hazy_moon])
  chain.add(:you, [:owl])
  chain.add(:shonagon, [:heron])
  expect chain.leaders() == [:you, :shonagon]
}

test "a verse is signed by its own poet" {
  signatures = Seat.all.map(author => Text(Verse { author, cards: [:owl] }.signature()))
  expect signatures == ["You", "Komachi", "Narihira", "Shonagon"]
}
