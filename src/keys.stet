// What each key does.
import extra/term_ui as ui
import extra/tui { Key }
import ./app { App, Discard, verses_per_page }

pub const hand_keys = "abcde"

// Returns false to leave the event to term_ui.
pub fn handle(edit state: App, event: tui.Event, is_page_shown: Bool) -> Bool {
  if discard_of(event, state, is_page_shown) is some(discard) {
    if not state.confirm(discard) { return true }
    match discard {
      :quit => ui.quit()
      :next_game => state.start_next_game()
      :interrupt => return false  // term_ui then ends the game, as interrupted.
    }
  } else {
    key = key_of(event) else return false
    state.clear_notice()
    if is_page_shown { press(edit state, key) }
  }

  true
}

// q and Ctrl-C are the only keys that work while the window is too small to show the page.
fn discard_of(event: tui.Event, state: App, is_page_shown: Bool) -> Discard? {
  match event {
    :key(:char('q'), :plain) => :quit
    :key(:char('c'), :ctrl) => :interrupt
    :key(:char('n'), :plain) if is_page_shown and state.game.is_over() => :next_game
    else => none
  }
}

fn key_of(event: tui.Event) -> Key? {
  match event {
    :key(key, :plain) => key
    :key(:char('h'), :ctrl) => :backspace  // as some terminals send it
    :key(:char('j'), :ctrl) => :enter      // a line feed, as tmux sends for the keypad's Enter
    else => none
  }
}

// Acts on any key but those that discard the poem.
pub fn press(edit state: App, key: Key) {
  match key {
    :char('n') => {}  // It does nothing until the game is over.
    :char('p') => state.toggle(:poem)
    :char('r') => state.toggle(:rivals)
    :char('?') => state.toggle(if state.page is :points { :garden } else { :rules })
    :char('s') => state.save()
    _ if state.page is :garden => press_in_garden(edit state, key)
    :escape | :enter => state.toggle(:garden)
    :char(' ') | :down | :page_down if state.page is :rules => state.toggle(:points)
    :char(' ') | :up | :page_up if state.page is :points => state.toggle(:rules)
    :up => state.scroll(-1)
    :down => state.scroll(1)
    :page_up => state.scroll(-verses_per_page)
    :page_down | :char(' ') => state.scroll(verses_per_page)
    else => {}
  }
}

fn press_in_garden(edit state: App, key: Key) {
  if state.game.is_over() { return }
  match key {
    :char(digit) if digit is '1'..='5' => state.reach(Int(digit) - Int('1'))
    :char(letter) if letter is 'a'..='e' => state.choose_card(Int(letter) - Int('a'))
    :backspace | :escape => state.take_back()
    _ if state.reaching_for is not none =>
      state.remark("First choose a card to let go, or press Esc.")
    :tab => state.suggest()
    :enter => state.recite()
    :char(' ') if state.rival_to_move() is not none => state.move_rival()
    :char(' ') => state.wait()
    :char('x') => state.drink()
    else => {}
  }
}

// Returns the keys that matter most just now, each with what it does.
pub fn help(state: App) -> List<(Str, Str)> {
  match state.page {
    :garden => moves(state) + [("p", "poem"), ("r", "rivals"), ("?", "rules"), ("q", "quit")]
    :poem => moves(state) + [("↑↓", "scroll"), ("Esc", "garden"), ("q", "quit")]
    :rivals => [("Enter", "to the garden"), ("q", "quit")]
    :rules => [("Enter", "to the garden"), ("Space", "next page"), ("q", "quit")]
    :points => [("Enter", "to the garden"), ("Space", "first page"), ("q", "quit")]
  }
}

fn moves(state: App) -> List<(Str, Str)> {
  if state.game.is_over() { return [("s", "save the poem"), ("n", "new game")] }
  if state.page is not :garden { return [] }
  if state.reaching_for is not none {
    return [("a-e", "let that card go"), ("Esc", "keep them all")]
  }

  arranging: List<(Str, Str)> = [("a-e", "verse"), ("Tab", "best")]
  if state.game.turn() != :you { return arranging + [("Space", "hurry")] }
  if state.game.poet(:you).is_out_of_time() {
    return arranging + [("Enter", "recite"), ("x", "drink")]
  }

  if state.game.may_draft(:you) { return [("1-5", "take")] + arranging + [("Enter", "recite")] }
  arranging + [("Enter", "recite"), ("Space", "wait")]
}
