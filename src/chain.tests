// Few of the tests' verses have its topic.
pub const first_cup = Cup { number: 1, topic: :winter }

fn sample() -> Chain {
  var chain = Chain.new([:hazy_moon, :petal_raft])
  chain.add(:komachi, [:ferry, :parting], first_cup)
  chain.add(:you, [:homecoming], first_cup)
  chain
}

test "a verse is judged against the two before it" {
  var chain = sample()
  expect chain.add(:narihira, [:open_door], first_cup) fails :looks_back(:love)
  expect chain.add(:narihira, [:gulls], first_cup) fails :no_link
  expect chain == sample()
  chain.add(:narihira, [:young_greens], first_cup)
  expect chain.last() == Verse { author: :narihira, cards: [:young_greens], cup: first_cup }
}

test "each poet has the points of their own verses" {
  var chain = sample()
  expect Seat.all.map(seat => chain.points_of(seat)) == [6, 9, 0, 0]
  expect chain.leaders() == [:komachi]
  chain.add(:you, [:young_greens], first_cup)
  expect chain.points_of(:you) == 12 and chain.leaders() == [:you]
}

test "a tie has more than one leader" {
  var chain = Chain.new([:hazy_moon])
  chain.add(:you, [:owl], first_cup)
  chain.add(:shonagon, [:heron], first_cup)
  expect chain.leaders() == [:you, :shonagon]
}

test "a verse is signed by its own poet" {
  signatures =
    Seat.all.map(author => Text(Verse { author, cards: [:owl], cup: first_cup }.signature()))
  expect signatures == ["You", "Komachi", "Narihira", "Shonagon"]
}
