// What the screen shows, and what each key does.
import extra/term_ui as ui
import ./app { App }
import ./paint

pub fn show(edit app: App) {
  ui.label("Before the Cup Arrives", style: paint.strong)
  ui.canvas((edit frame) => {
    for place, card in app.stream {
      paint.card(edit frame, place * (paint.card_width + 1), 1, card, " {place + 1} ")
    }
  })

  if ui.is_pressed(:char('q'), help: "quit") { ui.quit() }
  ui.key_help()
}
