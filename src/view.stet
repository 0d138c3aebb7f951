// Puts a page on the screen, and says what each key does.
import extra/term_ui as ui
import extra/tui { Frame }
import ./app { App }
import ./game
import ./garden
import ./paint

const max_rows = 29

// This runs again after every key or timer, so it changes the state only inside a handler.
pub fn show(edit state: App) {
  ui.canvas((edit frame) => draw(edit frame, state))
  if ui.is_pressed(:char('q')) { ui.quit() }
}

// Centers the page in a large terminal.
fn draw(edit frame: Frame, state: App) {
  if frame.columns < paint.width or frame.rows < paint.height {
    frame.put(0, 0, "The garden needs {paint.width} by {paint.height}.", paint.strong)
    frame.put(0, 1, "Please enlarge the window.", paint.plain)
    return
  }

  var page = Frame.new((paint.width, if frame.rows >= max_rows { max_rows } else { paint.height }))
  page.put(0, 0, "Before the Cup Arrives", paint.strong)
  heading = "Cup {state.game.cup} of {game.cups} · deal {state.seed}"
  paint.put_right(edit page, 0, heading, paint.faint)
  garden.draw(edit page, state)
  frame.put_frame((frame.columns - page.columns) / 2, (frame.rows - page.rows) / 2, page)
}
