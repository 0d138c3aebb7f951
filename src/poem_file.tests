import system { FakeDisk }

with Fs, Disk, FileInfo, FileControl = FakeDisk.new()

fn sample() -> Chain {
  var poem = Chain.new([:hazy_moon, :petal_raft, :heron])
  poem.add(:komachi, [:ferry, :parting])
  poem.add(:you, [:homecoming])
  poem
}

test "the file has every verse in order, signed by its poet" {
  expect save(sample(), 7) == "poem-7.txt"
  expect io.read_text("poem-7.txt") == """
    Before the Cup Arrives
    Linked verse from the garden stream, deal 7

    a hazy spring moon
    fallen petals dam the brook
    a wading heron                            The host

    the ferryman leans and poles
    you look back once from the road          Komachi

    the horse knows the way back home         You

    """
}

test "a name that's taken is left alone" {
  io.save("poem-7.txt", "mine")
  io.make_folders("poem-7-2.txt")
  expect save(sample(), 7) == "poem-7-3.txt"
  expect io.read_text("poem-7.txt") == "mine"
}

test "a full disk leaves no part of a poem" {
  Fs.free_bytes = 20
  expect save(sample(), 7) fails io.Error { reason: :full, .. }
  expect io.list_names(".").is_empty()
}
