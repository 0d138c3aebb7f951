// The words of each card, in five syllables and in seven.
import ./cards { Card }

// Three images make a long verse of 5, 7 and 5 syllables, and two make a short verse of 7 and 7.
// One image is a single line of 7.
pub fn lines_of(verse: [Card]) -> List<Text> {
  var lines = List<Text>()
  for at, card in verse {
    (five, seven) = words_of(card)
    lines.push(if verse.size == 3 and at != 1 { five } else { seven })
  }

  lines
}

table words_of(card: Card) -> (Str, Str) {
  :hazy_moon     => ("a hazy spring moon", "the moon blurs through plum blossom")
  :petal_raft    => ("petals on the stream", "fallen petals dam the brook")
  :wild_cherry   => ("wild mountain cherries", "cherry blossom climbs the hill")
  :willow_road   => ("green roadside willows", "new willows brush the packhorse")
  :plum_sprig    => ("a plum sprig, unsigned", "you send me the year's first plum")
  :peach_buds    => ("peach buds for Buddha", "a nun brings peach buds to prayer")
  :young_greens  => ("young greens in the pot", "the kitchen smells of young greens")
  :bush_warbler  => ("the first bush warbler", "a warbler tries out its song")
  :paper_kite    => ("a kite on spring wind", "the east wind steals a child's kite")
  :old_blossoms  => ("the same old blossoms", "the tree we planted blooms on")
  :fireflies     => ("the night's first firefly", "fireflies stitch the short night shut")
  :rice_planting => ("flooded fields of rice", "rice planters wade through the sky")
  :thunderheads  => ("thunder on the ridge", "summer clouds outgrow the peaks")
  :straw_hat     => ("a sun-bleached straw hat", "the noon road swims in the heat")
  :scented_fan   => ("your sandalwood fan", "two heads hide behind one fan")
  :lotus         => ("the temple lotus", "the abbot's lotus opens")
  :bamboo_blinds => ("cool new bamboo blinds", "the whole house naps through the heat")
  :cuckoo        => ("one cry: the cuckoo", "a cuckoo calls, and is gone")
  :wind_chime    => ("a wind chime at noon", "one cool breeze finds the wind chime")
  :summer_grass  => ("grass where castles stood", "tall grass hides the battlefield")
  :harvest_moon  => ("the full harvest moon", "the harvest moon clears the eaves")
  :maple_river   => ("red leaves in the weir", "maples dye the river red")
  :calling_stag  => ("a stag in the hills", "a stag cries on the far slope")
  :dewy_sandals  => ("sandals soaked with dew", "I set out through autumn dew")
  :damp_sleeves  => ("dew, or tears, on silk", "I blame the dew for wet sleeves")
  :ginkgo_leaves => ("gold on temple steps", "a monk sweeps up ginkgo gold")
  :persimmons    => ("ripe red persimmons", "persimmons dry by the door")
  :wild_geese    => ("a line of wild geese", "wild geese write across the sky")
  :silver_grass  => ("wind in silver grass", "the gale combs the silver grass")
  :last_cricket  => ("the year's last cricket", "a cricket sings of past years")
  :frosty_stars  => ("stars sharpened by frost", "frost settles under the stars")
  :thin_ice      => ("thin ice on the pond", "the stream talks under its ice")
  :snowy_peak    => ("first snow on the peak", "snow rounds off the northern hills")
  :snow_tracks   => ("footprints in new snow", "snow fills the tracks behind me")
  :shared_quilt  => ("one quilt, four cold feet", "you warm my hands in your sleeve")
  :midnight_bell => ("the year's final bell", "cold monks ring the old year out")
  :charcoal_fire => ("the last warm charcoal", "we draw closer to the coals")
  :plovers       => ("plovers in the sleet", "plovers cry on the cold shore")
  :north_wind    => ("wind through bare branches", "the north wind strips the last leaf")
  :white_hair    => ("frost in my own hair", "it snowed like this long ago")
  :fishing_boats => ("torches on dark waves", "night boats trail their fishing lights")
  :moonrise      => ("moonrise on the ridge", "the dark hill lets go the moon")
  :grass_pillow  => ("a pillow of grass", "I sleep where the road grows dark")
  :long_wait     => ("awake for your step", "I wait up till the moon sets")
  :stone_lantern => ("one lit stone lantern", "the shrine lamp burns on till dawn")
  :lamplit_loom  => ("the loom at midnight", "mother weaves by one small lamp")
  :owl           => ("an owl after dark", "an owl questions the darkness")
  :racing_clouds => ("clouds blown past the moon", "night wind herds the clouds away")
  :old_dream     => ("that old dream again", "the dead visit me in dreams")
  :waterfall     => ("a white waterfall", "the cliff lets down its white thread")
  :ferry         => ("the last ferryboat", "the ferryman leans and poles")
  :name_in_sand  => ("your name in wet sand", "the tide takes your name away")
  :shrine_basin  => ("the shrine's stone basin", "pilgrims rinse their dusty hands")
  :well_bucket   => ("the old well bucket", "someone draws the day's water")
  :heron         => ("a wading heron", "a heron stands on itself")
  :white_sail    => ("one sail, full of wind", "a gust leans on one white sail")
  :lost_bridge   => ("where the bridge once stood", "the river forgets its bridge")
  :high_pass     => ("the road through the pass", "past this peak, another peak")
  :far_ridge     => ("the hills between us", "you live beyond that blue ridge")
  :hermit        => ("a hermit's steep path", "the hermit prays above clouds")
  :woodsmoke     => ("smoke from hillside huts", "the woodcutter heads for home")
  :circling_hawk => ("a hawk above crags", "a hawk circles the bare crag")
  :high_pines    => ("wind in the high pines", "wind pours down through mountain pines")
  :ruined_fort   => ("a hill fort in moss", "moss has taken the hill fort")
  :parting       => ("goodbye at the gate", "you look back once from the road")
  :pilgrim_staff => ("a worn pilgrim's staff", "nine more temples left to walk")
  :homecoming    => ("my own roof at last", "the horse knows the way back home")
  :inn_rooster   => ("the inn's loud rooster", "a rooster wakes the whole inn")
  :road_dust     => ("dust blown down the road", "the wind and I share the road")
  :exile         => ("an exile's worn map", "the exile counts up his years")
  :secret_vow    => ("a vow at the shrine", "I ask the gods for one name")
  :open_door     => ("the door left unlatched", "I still set out your rice bowl")
  :paired_ducks  => ("two mandarin ducks", "even the ducks go in pairs")
  :perfume       => ("your scent on the breeze", "the blind stirs: only the wind")
  :old_letters   => ("your faded letters", "your old letters keep their scent")
  :begging_bowl  => ("a monk at the door", "we spare the monk our last rice")
  :temple_doves  => ("doves in temple eaves", "doves mutter through the sutra")
  :incense       => ("windblown incense smoke", "a draft bends the incense smoke")
  :mossy_grave   => ("a name on a grave", "the priest reads the names we knew")
  :sparrows      => ("sparrows in the thatch", "sparrows squabble in our yard")
  :torn_screen   => ("a torn paper screen", "the wind lets itself indoors")
  :doorpost      => ("my height on the post", "the doorpost still shows my height")
  :gulls         => ("gulls tossed on the wind", "gulls lean hard against the wind")
  :empty_nest    => ("last year's empty nest", "a nest outlasts its singers")
  :far_flute     => ("a flute on the wind", "the wind brings back an old tune")
}
