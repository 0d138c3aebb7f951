// The name of a deal, which has all that a friend needs to get the same one.
import ./cards { Season }
import ./game { Game }

pub type Deal { pub readonly seed: u32, pub readonly season: Season? }

// The season is left out if the deal opens in it anyway.
pub fn Deal.new(seed: u32, season: Season? = none) -> Deal {
  claim result.seed == seed and Game.new(seed, result.season) == Game.new(seed, season)
  claim (result.season is none) == (Game.new(seed, season) == Game.new(seed))

  Deal { seed, season: if Game.new(seed, season) == Game.new(seed) { none } else { season } }
}

pub fn Deal.title(self) -> Text {
  if @season is some(season) { "{@short_title()} in {season}" } else { @short_title() }
}

// This is for where there's no room for the season.
pub fn Deal.short_title(self) -> Text { "deal {@seed}" }

expect Deal.new(41, :summer).title() == "deal 41 in summer"
expect Deal.new(41, :autumn).title() == "deal 41"
