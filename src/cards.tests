test "each pair of themes is on exactly one card, unless both are seasons" {
  for one in Theme.all {
    for other in Theme.all {
      if one == other { continue }
      expected = if one.is_season() and other.is_season() { 0 } else { 1 }
      expect Card.all.count(card => card.has(one) and card.has(other)) == expected
    }
  }
}

expect Theme.all.filter(theme => theme.is_season()) == [:spring, :summer, :autumn, :winter]
expect Card.all.all(card => card.first != card.second)
expect Card.wild_geese.title() == "Wild geese"
expect Theme.autumn.title() == "Autumn"
