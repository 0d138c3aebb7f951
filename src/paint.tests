import ./chain { first_cup }
import ./game

// Spring, Night and Water have to be left behind, Travel and Love are open.
fn sample() -> Game {
  var poem = Chain.new([:hazy_moon, :petal_raft])
  poem.add(:you, [:ferry, :parting], first_cup)
  game.position(poem, [], :night)
}

fn drawn(image: Card, current: Game) -> Text {
  var frame = Frame.new((card_width, 4))
  card(edit frame, 0, 0, image, Edge { key: "2", note: "2 breaths" }, current)
  frame.text()
}

test "a card shows its key, its themes and its note" {
  expect drawn(:homecoming, sample()).trim_end() == """
    ╭2 Homecoming
    │Travel Home
    ╰2 breaths links
    """
}

test "every card fits in its slot, and is marked by what it would do" {
  topic = each(Theme.all)
  current = game.position(sample().chain, [], topic)
  for image in Card.all {
    text = drawn(image, current)
    looks_back = image.has(:spring) or image.has(:night) or image.has(:water)
    expect text.contains("╭2 {image.title()}\n│{image.first.title()} {image.second.title()}")
    expect text.contains("★") == image.has(topic)
    expect text.contains(" avoid") == looks_back
    expect text.contains(" links") == (not looks_back and (image.has(:travel) or image.has(:love)))
  }
}

test "a long reason breaks before a term" {
  reason = score.reason_for([:exile, :mossy_grave, :ginkgo_leaves], [:last_cricket, :parting], none)
  expect reason_rows(reason) == [
    "+25 = 9 link (Autumn Travel Memory) + 9 measure + 6 flow (Travel Memory Temple)",
    "+ 1 fresh (Temple)",
  ]
}

fn expect_whole(reason: Reason) {
  rows = reason_rows(reason)
  expect rows.join(" ") == "{reason}"
  expect rows[0].size <= 80 and rows[1..].sum(row => row.size) <= second_row_width
}

test "a reason fits on its two rows, for any verse made of the longest themes" {
  is_in_measure = each(false, true)
  is_on_topic = each(false, true)
  longest = [Theme.autumn, :travel, :temple, :memory, :night, :water]
  images = Card.all.filter(image => longest.has(image.first) and longest.has(image.second))
  for one in images {
    for two in images {
      for three in images {
        if one == two or two == three or one == three { continue }
        topic: Theme? = if is_on_topic { one.first } else { none }
        found = score.reason_for([one, two, three], [one], topic)

        // Where it breaks depends on how many of its themes link.
        themes = found.links + found.fresh
        for fresh in 1..themes.size {
          expect_whole(Reason {
            ..found,
            links: themes[fresh..],
            fresh: themes[..fresh],
            is_in_measure,
          })
        }
      }
    }
  }
}

test "each theme on a card has its own color" {
  var frame = Frame.new((card_width, 4))
  card(edit frame, 0, 0, :long_wait, Edge {}, sample())
  runs = frame.runs()[1]
  expect runs.has(run("Night", stale)) and runs.has(run("Love", open))
}
