// The rules of linking: which verses may come next. A verse is its cards, in the order that
// they're recited.
import ./cards { Card, Theme }

pub const max_images = 3

pub type Fault = empty | too_long | looks_back(Theme) | two_seasons | no_link | nothing_new

pub Fault is Shown {
  fn text(self) -> Text {
    match self {
      :empty => "A verse needs at least one image."
      :too_long => "A verse has at most {max_images} images."
      :looks_back(theme) => "{theme.title()} looks back to the verse before last."
      :two_seasons => "A verse keeps to one season."
      :no_link => "It shares no theme with the last verse."
      :nothing_new => "It needs a fresh theme, for the next poet to link to."
    }
  }
}

pub spec fn carries(verse: [Card], theme: Theme) -> Bool {
  any card in verse { card.first == theme or card.second == theme }
}

// The brief's rule: connect with the last verse, and leave the one before that behind.
pub spec fn links_and_leaves(verse: [Card], last: [Card], before: [Card]) -> Bool {
  (any theme in Theme.all { carries(verse, theme) and carries(last, theme) })
    and (every theme in Theme.all { not (carries(verse, theme) and carries(before, theme)) })
}

// The next poet has to avoid all of `last`, so without such a theme the chain would be stuck.
pub spec fn leaves_an_opening(verse: [Card], last: [Card]) -> Bool {
  any theme in Theme.all { carries(verse, theme) and not carries(last, theme) }
}

pub spec fn is_allowed(verse: [Card], last: [Card], before: [Card]) -> Bool {
  1 <= verse.size <= 3
    and links_and_leaves(verse, last, before)
    and leaves_an_opening(verse, last)
    and Theme.all.count(theme => theme.is_season() and carries(verse, theme)) <= 1
}

pub fn has_theme(verse: [Card], theme: Theme) -> Bool {
  claim result == carries(verse, theme)

  verse.any(card => card.has(theme))
}

// Returns why `verse` can't come after `before` and `last`, or none if it can.
pub fn fault(verse: [Card], last: [Card], before: [Card]) -> Fault? {
  claim (result is none) == is_allowed(verse, last, before)
  claim if result is some(:looks_back(theme)) { carries(verse, theme) and carries(before, theme) }

  if verse.is_empty() { return :empty }
  if verse.size > max_images { return :too_long }
  if Theme.all.first_where(theme => has_theme(verse, theme) and has_theme(before, theme))
      is some(stale) {
    return :looks_back(stale)
  }

  if Theme.all.count(theme => theme.is_season() and has_theme(verse, theme)) > 1 {
    return :two_seasons
  }

  if not Theme.all.any(theme => has_theme(verse, theme) and has_theme(last, theme)) {
    return :no_link
  }

  if not Theme.all.any(theme => has_theme(verse, theme) and not has_theme(last, theme)) {
    return :nothing_new
  }

  none
}
