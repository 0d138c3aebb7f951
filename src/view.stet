// Puts a page on the screen, and passes on keys and time.
import extra/term_ui as ui
import extra/tui { Frame }
import ./app { App }
import ./garden
import ./guide
import ./keys
import ./paint
import ./reading

const max_rows = 29

// A rival pauses before moving, and for longer if there's a new verse to read.
const rival_pause = 900ms
const reading_pause = 1500ms

const ripple_step = 600ms
const cup_step = 150ms

// This runs again after every key or timer, so it changes the state only inside a handler.
pub fn show(edit state: App) {
  ui.with_size((columns, rows) => {
    has_room = columns >= paint.width and rows >= paint.height
    ui.intercept_keys(event => keys.handle(edit state, event, is_page_shown: has_room))
    if has_room { show_page(edit state) } else { ask_for_room(state) }
  })
}

fn ask_for_room(state: App) {
  ui.canvas((edit frame) => {
    frame.put(0, 0, "The garden needs {paint.width} by {paint.height}.", paint.strong)
    frame.put(0, 1, "Please enlarge the window.", paint.plain)
    frame.put(0, 2, state.notice_text(), paint.lacquer)
  })
}

fn show_page(edit state: App) {
  drift = ui.elapsed().ms() / ripple_step.ms()
  ui.canvas((edit frame) => draw(edit frame, state, drift))
  pace_rivals(edit state)
  if state.are_cups_adrift() and ui.every("cups", cup_step) { state.drift_cups() }

  // This timer's only job is to make the view run again.
  if state.page is :garden { _ = ui.every("ripples", ripple_step) }
}

// Rivals wait while the player is on another page, or has been asked to confirm something.
fn pace_rivals(edit state: App) {
  if state.page is not :garden or state.is_warning_shown() { return }
  if state.rival_to_move() is none { return }
  pause = if state.has_new_verse { rival_pause + reading_pause } else { rival_pause }
  if ui.after("rival after move {state.game.moves}", pause) { state.move_rival() }
}

// Centers the page in a large terminal.
fn draw(edit frame: Frame, state: App, drift: Int) {
  var page = Frame.new((paint.width, if frame.rows >= max_rows { max_rows } else { paint.height }))
  match state.page {
    :garden => garden.draw(edit page, state, drift)
    :poem => reading.draw(edit page, state)
    :rivals => guide.draw_rivals(edit page, state.game)
    :rules => guide.draw_rules(edit page)
    :points => guide.draw_points(edit page)
  }

  // The garden needs these two rows for itself.
  if state.page is not :garden {
    page.put(0, 0, "Before the Cup Arrives", paint.strong)
    paint.put_right(edit page, 0, paint.heading(state.game, state.deal_name.title()), paint.faint)
    page.put(0, page.rows - 2, state.notice_text(), paint.lacquer)
  }

  paint.key_help(edit page, keys.help(state))
  frame.put_frame((frame.columns - page.columns) / 2, (frame.rows - page.rows) / 2, page)
}
