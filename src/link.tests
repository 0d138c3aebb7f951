// Spring, Night and Water, and then Water, Travel and Love. So Travel and Love are open.
const before: List<Card> = [:hazy_moon, :petal_raft]
const last: List<Card> = [:ferry, :parting]

expect fault([:homecoming], last, before) is none
expect fault([:old_letters, :last_cricket, :wild_geese], last, before) is none
expect fault([], last, before) == :empty
expect fault([:exile, :doorpost, :sparrows, :gulls], last, before) == :too_long
expect fault([:gulls], last, before) == :no_link
expect fault([:straw_hat, :snowy_peak], last, before) == :two_seasons
expect fault([:parting], [:exile, :open_door], []) == :nothing_new

test "one image that looks back spoils a verse, wherever it stands" {
  expect fault([:homecoming, :sparrows, :owl], last, before) == :looks_back(:night)
}

test "the theme that made the last link can't make the next" {
  expect fault([:heron], last, before) == :looks_back(:water)
}

test "a theme comes back once it's three verses old" {
  expect fault([:lamplit_loom], [:homecoming], last) is none
}

expect "{Fault.looks_back(:night)}" == "Night looks back to the verse before last."
