// What a link scores, and why. A score is worked out from its reason, so the two can't disagree.
import ./cards { Card, Theme }
import ./link { carries, has_theme }

pub const link_points = 3
pub const flow_points = 2
pub const fresh_points = 1
pub const topic_points = 5

pub data Reason {
  // The themes that the verse shares with the last verse.
  links: List<Theme>,
  // A verse that's in measure earns its link points a second time.
  is_in_measure: Bool,
  // For each image that shares a theme with the image just before it, that theme. The first image
  // comes after the last verse's final one.
  flows: List<Theme>,
  // The verse's themes that the last verse doesn't have.
  fresh: List<Theme>,
  // The cup's topic, if the verse has it.
  topic: Theme?,
}

spec fn connects(one: Card, other: Card) -> Bool {
  one.first == other.first
    or one.first == other.second
    or one.second == other.first
    or one.second == other.second
}

spec fn flows_at(verse: [Card], last: [Card], at: Int) -> Bool {
  if at == 0 {
    verse.size > 0 and last.size > 0 and connects(verse[0], last[last.size - 1])
  } else {
    0 < at < verse.size and connects(verse[at], verse[at - 1])
  }
}

// The theme that an image shares with the one just before it, if there is one.
spec fn flow_theme_at(verse: [Card], last: [Card], at: Int) -> Theme? {
  card = try verse.get(at)
  previous = try if at == 0 { last.last() } else { verse.get(at - 1) }
  if carries([previous], card.first) { return card.first }
  if carries([previous], card.second) { card.second } else { none }
}

spec fn flow_themes(verse: [Card], last: [Card]) -> [Theme] {
  range_list(0, verse.size).filter_map(at => flow_theme_at(verse, last, at))
}

// Long and short alternate. A single line is never in measure.
spec fn alternates(verse: [Card], last: [Card]) -> Bool {
  (verse.size == 2 and last.size == 3) or (verse.size == 3 and 1 <= last.size <= 2)
}

pub spec fn points_by_the_rules(verse: [Card], last: [Card], topic: Theme?) -> Int {
  opaque
  linking = 3 * Theme.all.count(theme => carries(verse, theme) and carries(last, theme))
  linking
    + (if alternates(verse, last) { linking } else { 0 })
    + 2 * range_list(0, verse.size).count(at => flows_at(verse, last, at))
    + Theme.all.count(theme => carries(verse, theme) and not carries(last, theme))
    + (if topic is some(theme) and carries(verse, theme) { 5 } else { 0 })
}

pub spec fn names_the_themes(reason: Reason, verse: [Card], last: [Card], topic: Theme?) -> Bool {
  reason.flows == flow_themes(verse, last) and every theme in Theme.all {
    reason.links.has(theme) == (carries(verse, theme) and carries(last, theme))
      and reason.fresh.has(theme) == (carries(verse, theme) and not carries(last, theme))
      and (reason.topic == theme) == (carries(verse, theme) and topic == theme)
  }
}

// Different cards have at most one theme in common.
fn common_theme(one: Card, other: Card) -> Theme? {
  claim (result is not none) == connects(one, other)
  claim if result is some(theme) { carries([one], theme) and carries([other], theme) }

  if other.has(one.first) { return one.first }
  if other.has(one.second) { one.second } else { none }
}

fn flows_of(verse: [Card], last: [Card]) -> List<Theme> {
  claim result.size == range_list(0, verse.size).count(at => flows_at(verse, last, at))
  claim result == flow_themes(verse, last)

  var flows = List<Theme>()
  for at, card in verse {
    invariant flows == range_list(0, at).filter_map(each => flow_theme_at(verse, last, each))

    previous: Card? = if at == 0 { last.last() } else { verse[at - 1] }
    if previous is some(image) and common_theme(card, image) is some(theme) { flows.push(theme) }
  }

  flows
}

// Returns how many cards a verse needs to be in measure after `last`.
pub fn measure_after(last: [Card]) -> Size? {
  claim every verse: List<Card> { (verse.size == result) == alternates(verse, last) }

  match last.size {
    1 | 2 => 3
    3 => 2
    else => none
  }
}

pub fn reason_for(verse: [Card], last: [Card], topic: Theme?) -> Reason {
  claim result.points() == points_by_the_rules(verse, last, topic)
  claim names_the_themes(result, verse, last, topic)

  reason = Reason {
    links: Theme.all.filter(theme => has_theme(verse, theme) and has_theme(last, theme)),
    is_in_measure: verse.size == measure_after(last),
    flows: flows_of(verse, last),
    fresh: Theme.all.filter(theme => has_theme(verse, theme) and not has_theme(last, theme)),
    topic: if topic is some(theme) and has_theme(verse, theme) { theme } else { none },
  }

  prove reason.links.size
    == Theme.all.count(theme => carries(verse, theme) and carries(last, theme))
  prove reason.fresh.size
    == Theme.all.count(theme => carries(verse, theme) and not carries(last, theme))
  prove reason.is_in_measure == alternates(verse, last)
  reason
}

fn Reason.measure_points(self) -> Int {
  if @is_in_measure { link_points * @links.size } else { 0 }
}

pub fn Reason.points(self) -> Int {
  link_points * @links.size
    + @measure_points()
    + flow_points * @flows.size
    + fresh_points * @fresh.size
    + topic_points * Int(@topic is not none)
}

// As in "+14 = 3 link (Love) + 3 measure + 2 flow (Love) + 1 fresh (Home) + 5 topic (Home)".
pub Reason is Shown {
  fn text(self) -> Text {
    terms = [
      term("link", link_points, @links),
      if @is_in_measure { "{@measure_points()} measure" } else { none },
      term("flow", flow_points, @flows),
      term("fresh", fresh_points, @fresh),
      if @topic is some(theme) { term("topic", topic_points, [theme]) } else { none },
    ]

    "+{@points()} = {terms.filter_map(each => each).join(" + ")}"
  }
}

fn term(name: Str, points_each: Int, themes: [Theme]) -> Text? {
  if themes.is_empty() { return none }
  "{points_each * themes.size} {name} ({themes.map(theme => theme.title()).join(" ")})"
}
