import sim
import system { FakeDisk }
import tasks
import ./chain { Cup }

with Fs, Disk, FileInfo, FileControl = FakeDisk.new()

fn sample() -> Chain {
  var poem = Chain.new([:hazy_moon, :petal_raft, :heron])
  poem.add(:komachi, [:ferry, :parting], Cup { number: 1, topic: :summer })
  poem.add(:you, [:homecoming], Cup { number: 1, topic: :summer })
  poem.add(:you, [:persimmons], Cup { number: 3, topic: :autumn })
  poem
}

test "the file has every verse in order, signed by its poet, under the cup that it answered" {
  expect save(sample(), DealName.new(7)) == "poem-7.txt"
  expect io.read_text("poem-7.txt") == """
    Before the Cup Arrives
    Linked verse from the garden stream, deal 7

    a hazy spring moon
    fallen petals dam the brook
    a wading heron                            The host

    -- Cup 1: Summer --

    the ferryman leans and poles
    you look back once from the road          Komachi

    the horse knows the way back home         You

    -- Cup 3: Autumn --

    persimmons dry by the door                You

    """
}

test "a name that's taken is left alone" {
  io.save("poem-7.txt", "mine")
  io.make_folders("poem-7-2.txt")
  expect save(sample(), DealName.new(7)) == "poem-7-3.txt"
  expect io.read_text("poem-7.txt") == "mine"
}

test "a full disk leaves no part of a poem" {
  Fs.free_bytes = 20
  expect save(sample(), DealName.new(7)) fails io.Error { reason: :full, .. }
  expect io.list_names(".").is_empty()
}

test "whatever fails, an older poem is untouched, and one that's said to be saved is whole" {
  io.save("poem-7.txt", "mine")
  saved: Text? = simulate(() => some(save(sample(), DealName.new(7))) catch _ { none })
  Disk.restart(Sim.below(9))
  expect io.read_text("poem-7.txt") == "mine"
  expect saved is none or saved == "poem-7-2.txt"
  if saved is not none or io.exists("poem-7-2.txt") {
    expect io.read_text("poem-7-2.txt") == text_of(sample(), DealName.new(7))
  }
}

test "games of the same deal that are saved at once each get a file of their own" {
  poems = [sample(), Chain.new([:owl]), Chain.new([:heron])]
  names = simulate(only: [], () => tasks.map_index(3, at => save(poems[at], DealName.new(7))))
  expect names.sorted() == ["poem-7-2.txt", "poem-7-3.txt", "poem-7.txt"]
  for at, name in names {
    expect io.read_text("./{name}") == text_of(poems[at], DealName.new(7))
  }
}
