import ./game { Game }
import ./rival
import ./samples { positions }

// The game after a key in the garden, by the table of keys in README.md.
fn game_after(state: App, key: Key) -> Game {
  var after = copy state.game
  {
    match (key, state.reaching_for) {
      (:char(letter), some(place)) if "abcde".char_list().find(letter) is some(slot) =>
        after.draft(:you, place, state.game.poet(:you).hand[slot])
      (_, some(_)) => {}
      (:char(digit), _) if "12345".char_list().find(digit) is some(place) =>
        after.draft(:you, place)
      (:enter, _) => after.recite(:you, state.verse)
      (:char('x'), _) => after.drink(:you)
      (:char(' '), _) if state.game.turn() is some(seat) => if seat == :you {
        after.wait(:you)
      } else {
        _ = rival.take_turn(edit after, seat)
      }
      else => {}
    }
  } catch _ {}  // A move that's refused changes nothing.

  after
}

test "each key makes the move that it stands for, and no other" (seed: u32) {
  others: List<Key> = [:enter, :tab, :backspace, :escape, :up]
  all = "0123456abcdefx pr?".char_list().map(letter => Key.char(letter)) + others
  for state in positions(seed) {
    for key in all {
      var pressed = copy state
      press(edit pressed, key)
      expect pressed.game == game_after(state, key)
    }
  }
}

test "no key makes a move from another page" {
  var state = App.new(1)
  state.toggle(:garden)
  state.suggest()
  state.toggle(each(app.Page.poem, :rivals, :rules, :points))
  press(edit state, each(Key.char('1'), :char(' '), :enter))
  expect state.game == Game.new(1)
}

test "the poem scrolls by a verse or a page, and stops at its beginning" {
  var all = positions(1)
  var state = all.pop() else panic("there's no game")
  steps = [(Key.up, 0), (:down, 1), (:page_down, 4), (:char(' '), 7), (:up, 6), (:page_up, 3)]
  for (key, first) in steps {
    press(edit state, key)
    expect state.first_shown == first
  }
}

test "the keys that are listed fit on a row, and only offer moves that can be made" (seed: u32) {
  for state in positions(seed) {
    listed = help(state).map(((key, action)) => "{key} {action}")
    (current, is_free) = (state.game, state.reaching_for is none)
    has_time = current.poet(:you).spent < 6
    expect tui.display_width(listed.join("  ")) <= 80
    expect listed.has("1-5 take") == (is_free and has_time and current.may_draft(:you))
    expect listed.has("Space wait")
      == (has_time and current.drafter == :you and not current.may_draft(:you))
    expect listed.has("x drink") == (current.turn() == :you and not has_time)
    expect listed.has("Enter recite") == (is_free and current.turn() == :you)
    expect listed.has("s save the poem") == current.is_over()
  }
}
