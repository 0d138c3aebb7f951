fn drawn(image: Card) -> Text {
  var frame = Frame.new((card_width, 4)), poem = Chain.new([:hazy_moon, :petal_raft])
  poem.add(:you, [:ferry, :parting])
  card(edit frame, 0, 0, image, Edge { key: "2", note: "2 breaths" }, poem)
  frame.text()
}

test "a card shows its key, its themes and its note" {
  expect drawn(:homecoming).trim_end() == """
    ╭2 Homecoming
    │Travel Home
    ╰2 breaths links
    """
}

test "every card fits in its slot, and is marked by what it would do" {
  for image in Card.all {
    text = drawn(image)
    looks_back = image.has(:spring) or image.has(:night) or image.has(:water)
    expect text.contains("╭2 {image.title()}\n│{image.first.title()} {image.second.title()}\n")
    expect text.contains(" avoid") == looks_back
    expect text.contains(" links") == (not looks_back and (image.has(:travel) or image.has(:love)))
  }
}

test "the longest reason fits on a row" {
  reason = score.reason_for([:exile, :mossy_grave, :ginkgo_leaves], [:last_cricket, :parting])
  expect reason_text(reason)
    == "+16 = 9 link Autumn Travel Memory + 6 flow Travel Memory Temple + 1 fresh Temple"
}

test "a reason fits on a row, for any verse made of the longest themes" {
  longest = [Theme.autumn, :travel, :temple, :memory, :night, :water]
  images = Card.all.filter(image => longest.has(image.first) and longest.has(image.second))
  for one in images {
    for two in images {
      for three in images {
        if one == two or two == three or one == three { continue }
        found = score.reason_for([one, two, three], [one])

        // A reason has the most digits when all but one of its themes link.
        themes = found.links + found.fresh
        reason = Reason { links: themes[1..], flows: found.flows, fresh: themes[..1] }
        expect reason_text(reason).size <= 80
      }
    }
  }
}

test "each theme on a card has its own color" {
  var frame = Frame.new((card_width, 4)), poem = Chain.new([:hazy_moon, :petal_raft])
  poem.add(:you, [:ferry, :parting])
  card(edit frame, 0, 0, :long_wait, Edge {}, poem)
  runs = frame.runs()[1]
  expect runs.has(run("Night", stale)) and runs.has(run("Love", open))
}
