// The theme that each of the five cups carries.
import random
import ./cards { Card, Season, Theme }
import ./link { carries }

const other_themes = Theme.all.filter(theme => not theme.is_season())

// This gives the year's order a second time on purpose, so that the proofs check the table's.
spec fn is_next_season(season: Theme, next: Theme) -> Bool {
  (season, next) is (:spring, :summer)
    | (:summer, :autumn)
    | (:autumn, :winter)
    | (:winter, :spring)
}

// Cups 1, 3 and 5 go on through the year from the host's season, with two other themes between.
pub spec fn follow_the_host(topics: [Theme; 5], opening: [Card]) -> Bool {
  (any season in Theme.all {
    carries(opening, season) and is_next_season(season, topics[0])
  })
    and is_next_season(topics[0], topics[2])
    and is_next_season(topics[2], topics[4])
    and not topics[1].is_season()
    and not topics[3].is_season()
    and topics[1] != topics[3]
}

pub fn choose(host: Season, edit rng: random.Rng) -> [Theme; 5] {
  claim follow_the_host(result, host.opening)

  second = rng.below(other_themes.size)
  fourth = (second + 1 + rng.below(other_themes.size - 1)) % other_themes.size
  [
    host.next().theme,
    other_themes[second],
    host.next().next().theme,
    other_themes[fourth],
    host.next().next().next().theme,
  ]
}
