// A key that would throw away an unsaved poem asks first, and goes ahead if it's pressed again
// straight away. The question is a notice, so any key that clears the notice withdraws it.
part of app

// What q, n and Ctrl-C each ask for.
pub table Discard | request: Str {
  quit            | "Press q again to quit anyway."
  next_game       | "Press n again to deal anyway."
  interrupt       | "Press Ctrl-C again to quit."
}

fn Discard.warning(self) -> Text { "This poem isn't saved. {@request}" }

pub fn App.has_unsaved_play(self) -> Bool { @game.moves > 0 and @saved_as is none }

// Returns whether the poem may be discarded now. If not, the player is warned.
pub fn App.confirm(edit self, discard: Discard) -> Bool {
  if not @has_unsaved_play() or @notice == :warning(discard) { return true }
  @notice = :warning(discard)
  false
}

pub fn App.is_warning_shown(self) -> Bool { @notice is some(:warning(_)) }
