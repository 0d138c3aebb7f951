import ./cards { Theme }
import ./link

fn Game.draft_and_wait(edit self, seat: Seat, place: Size) {
  @draft(seat, place)
  @wait(seat)
}

test "a seed always deals the same game" {
  expect Game.new(7) == Game.new(7) and Game.new(7).stream != Game.new(8).stream
}

test "the host's verses keep to one season" {
  for opening in openings {
    expect Theme.all.count(theme => theme.is_season and link.has_theme(opening, theme)) == 1
  }
}

test "a card that's drafted leaves the stream, and the others float down" {
  var game = Game.new(1)
  (stream, top) = (game.stream, game.deck[0])
  game.draft(:you, 2)
  expect game.poet(:you).hand.last() == stream[2] and game.poet(:you).spent == 3
  expect game.stream == [stream[0], stream[1], stream[3], stream[4], top]
}

test "the least time drafts next, and a tie goes to whoever has waited longest" {
  var game = Game.new(1)
  game.draft_and_wait(:you, 3)
  game.draft_and_wait(:komachi, 1)
  game.draft_and_wait(:narihira, 0)
  game.draft_and_wait(:shonagon, 4)
  expect game.turn() == :narihira
  expect game.draft(:you, 0) fails :not_your_turn
  game.draft_and_wait(:narihira, 0)
  expect game.turn() == :komachi
}

test "a turn lasts until it's ended, and has one draft unless the poet is still behind" {
  var game = Game.new(1)
  expect game.wait(:you) fails :must_draft
  game.draft(:you, 0)
  expect game.draft(:you, 0) fails :not_your_turn
  expect game.draft(:komachi, 0) fails :not_your_turn
  game.wait(:you)
  for rival in [Seat.komachi, :narihira, :shonagon] { game.draft_and_wait(rival, 4) }
  game.draft(:you, 0)
  expect game.may_draft(:you)
}

test "nobody reaches past the cup, or past the stream" {
  var game = Game.new(1)
  expect game.draft(:you, 5) fails :no_such_card
  for seat in Seat.all { game.draft_and_wait(seat, 3) }
  expect game.draft(:you, 2) fails :out_of_reach
  game.draft(:you, 1)
  expect game.poet(:you).breaths_left() == 0
}

test "a full hand lets one card go, which goes under the deck" {
  var game = Game.new(1)
  first = game.poet(:you).hand[0]
  expect game.draft(:you, 0, first) fails :hand_not_full
  for _ in 0..2 {
    for seat in Seat.all { game.draft_and_wait(seat, 0) }
  }

  expect game.draft(:you, 0) fails :hand_full
  expect game.draft(:you, 0, game.stream[1]) fails :no_such_card
  game.draft(:you, 0, first)
  expect game.poet(:you).hand.size == 5 and game.deck.last() == first
}
