expect lines_of([:hazy_moon, :petal_raft, :heron])
  == ["a hazy spring moon", "fallen petals dam the brook", "a wading heron"]

expect lines_of([:ferry, :parting])
  == ["the ferryman leans and poles", "you look back once from the road"]

expect lines_of([:heron]) == ["a heron stands on itself"]

test "no two cards share a line" {
  lines = Card.all.flat_map(card => [Text(words_of(card).0), Text(words_of(card).1)])
  expect Set.of(lines).size == 2 * Card.all.size
}
