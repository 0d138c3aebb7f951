// A deal is how a game starts: where each card lies, and the topics. Its name has all that a friend
// needs to get the same one.
import ./cards { Season }
import ./game { Game }

pub type DealName { pub readonly seed: u32, pub readonly season: Season? }

// The season is left out if the number alone gives the same deal. To find that out, this deals the
// game both ways, so that the name stays right without knowing what a season changes in the
// dealing.
pub fn DealName.new(seed: u32, season: Season? = none) -> DealName {
  claim result.seed == seed and Game.new(seed, result.season) == Game.new(seed, season)
  claim (result.season is none) == (Game.new(seed, season) == Game.new(seed))

  DealName { seed, season: if Game.new(seed, season) == Game.new(seed) { none } else { season } }
}

pub fn DealName.title(self) -> Text {
  if @season is some(season) { "{@short_title()} in {season}" } else { @short_title() }
}

// This is for where there's no room for the season.
pub fn DealName.short_title(self) -> Text { "deal {@seed}" }

expect DealName.new(41, :summer).title() == "deal 41 in summer"
expect DealName.new(41, :autumn).title() == "deal 41"
