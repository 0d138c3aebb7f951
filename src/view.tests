// A Session runs the view with no terminal.

test "the screen shows the cards in the stream" {
  var app = App.new(1), session = ui.Session.new((80, 24))
  frame = session.render((edit provider) => with ui.View = edit provider { show(edit app) })
  expect app.stream.all(card => frame.text().contains(card.title()))
}
