// The deck. There's one card for each pair of themes, except that no card has two seasons.

pub type Theme =
  | spring
  | summer
  | autumn
  | winter
  | night
  | water
  | hills
  | travel
  | love
  | temple
  | home
  | birds
  | wind
  | memory

// All that the code knows about the seasons comes from this table, which is in the order of the
// year. `opening` is the verse that the host begins with in that season.
pub table Season | theme: Theme | opening: [Card; 3] {
  spring         | :spring      | [:hazy_moon, :petal_raft, :heron]
  summer         | :summer      | [:fireflies, :rice_planting, :fishing_boats]
  autumn         | :autumn      | [:silver_grass, :wild_geese, :gulls]
  winter         | :winter      | [:snowy_peak, :woodsmoke, :charcoal_fire]
}

pub fn Season.next(self) -> Season { Season.all[(Int(self) + 1) % Season.all.size] }

pub fn Theme.is_season(self) -> Bool { Season.all.any(season => season.theme == self) }

pub Season is Shown, FromText {
  misfit = "has to be spring, summer, autumn or winter"

  fn text(self) -> Text { @name }
  fn read(text: Str) -> Season? { Season.from_name(text.lower_ascii()) }
}

pub table Card  | first: Theme | second: Theme {
  hazy_moon     | :spring      | :night
  petal_raft    | :spring      | :water
  wild_cherry   | :spring      | :hills
  willow_road   | :spring      | :travel
  plum_sprig    | :spring      | :love
  peach_buds    | :spring      | :temple
  young_greens  | :spring      | :home
  bush_warbler  | :spring      | :birds
  paper_kite    | :spring      | :wind
  old_blossoms  | :spring      | :memory
  fireflies     | :summer      | :night
  rice_planting | :summer      | :water
  thunderheads  | :summer      | :hills
  straw_hat     | :summer      | :travel
  scented_fan   | :summer      | :love
  lotus         | :summer      | :temple
  bamboo_blinds | :summer      | :home
  cuckoo        | :summer      | :birds
  wind_chime    | :summer      | :wind
  summer_grass  | :summer      | :memory
  harvest_moon  | :autumn      | :night
  maple_river   | :autumn      | :water
  calling_stag  | :autumn      | :hills
  dewy_sandals  | :autumn      | :travel
  damp_sleeves  | :autumn      | :love
  ginkgo_leaves | :autumn      | :temple
  persimmons    | :autumn      | :home
  wild_geese    | :autumn      | :birds
  silver_grass  | :autumn      | :wind
  last_cricket  | :autumn      | :memory
  frosty_stars  | :winter      | :night
  thin_ice      | :winter      | :water
  snowy_peak    | :winter      | :hills
  snow_tracks   | :winter      | :travel
  shared_quilt  | :winter      | :love
  midnight_bell | :winter      | :temple
  charcoal_fire | :winter      | :home
  plovers       | :winter      | :birds
  north_wind    | :winter      | :wind
  white_hair    | :winter      | :memory
  fishing_boats | :night       | :water
  moonrise      | :night       | :hills
  grass_pillow  | :night       | :travel
  long_wait     | :night       | :love
  stone_lantern | :night       | :temple
  lamplit_loom  | :night       | :home
  owl           | :night       | :birds
  racing_clouds | :night       | :wind
  old_dream     | :night       | :memory
  waterfall     | :water       | :hills
  ferry         | :water       | :travel
  name_in_sand  | :water       | :love
  shrine_basin  | :water       | :temple
  well_bucket   | :water       | :home
  heron         | :water       | :birds
  white_sail    | :water       | :wind
  lost_bridge   | :water       | :memory
  high_pass     | :hills       | :travel
  far_ridge     | :hills       | :love
  hermit        | :hills       | :temple
  woodsmoke     | :hills       | :home
  circling_hawk | :hills       | :birds
  high_pines    | :hills       | :wind
  ruined_fort   | :hills       | :memory
  parting       | :travel      | :love
  pilgrim_staff | :travel      | :temple
  homecoming    | :travel      | :home
  inn_rooster   | :travel      | :birds
  road_dust     | :travel      | :wind
  exile         | :travel      | :memory
  secret_vow    | :love        | :temple
  open_door     | :love        | :home
  paired_ducks  | :love        | :birds
  perfume       | :love        | :wind
  old_letters   | :love        | :memory
  begging_bowl  | :temple      | :home
  temple_doves  | :temple      | :birds
  incense       | :temple      | :wind
  mossy_grave   | :temple      | :memory
  sparrows      | :home        | :birds
  torn_screen   | :home        | :wind
  doorpost      | :home        | :memory
  gulls         | :birds       | :wind
  empty_nest    | :birds       | :memory
  far_flute     | :wind        | :memory
}

pub fn Card.has(self, theme: Theme) -> Bool { @first == theme or @second == theme }

pub fn Card.title(self) -> Text { title_of(@name) }

pub fn Theme.title(self) -> Text { title_of(@name) }

fn title_of(name: Str) -> Text { name[..1].upper_ascii() + name[1..].replace("_", " ") }
