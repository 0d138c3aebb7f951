// Types into the built program, PROGRAM, on a terminal of its own, and checks what it draws.
// It plays a whole game on a fresh deal, and saves the poem.
import exec
import io
import net
import settings
import tasks
import extra/tui

// Plays the program's output on `screen`, which is a terminal emulator, until that shows `text`.
fn wait_for(terminal: net.Conn, edit screen: tui.Pane, text: Str) {
  while not screen.frame(0).text().contains(text) {
    output = tasks.limit_waits(10s, () => terminal.next()) catch _ { none }
    _ = screen.push(output else panic("it didn't show {text}, but {screen.frame(0).text()}"))
  }
}

fn main() {
  program = settings.program("PROGRAM") else panic("PROGRAM isn't set")
  options = exec.Start {
    input: :terminal,
    output: :terminal,
    rows: 24,
    columns: 80,
    input_permit: exec.any_input(),
  }

  :started(child) = exec.start(program, options) else panic("it didn't start")
  terminal = Exec.stream(child, :input) else panic("it has no terminal")
  var screen = tui.Pane.new(80, 24, 0)
  wait_for(terminal, edit screen, "Four poets sit")
  terminal.add("\r".bytes)
  wait_for(terminal, edit screen, "Your turn")

  // This waits for a rival to move by the real clock.
  terminal.add("5 ".bytes)
  wait_for(terminal, edit screen, "Narihira is composing")

  // Each round of these keys makes at least one move, whoever's turn it is, and a game has at
  // most 140.
  terminal.add("1a\t\rx ".repeat(140).bytes)
  terminal.add("s".bytes)
  wait_for(terminal, edit screen, "Saved as poem-")
  name =
    io.list_names(".").first_where(each => each.starts_with("poem-")) else panic("it saved nothing")
  poem = io.read_text("./{name}")
  if not poem.contains("The host") { panic("it saved {poem}") }

  terminal.add("q".bytes)

  // Read to the end, since it can't end while the terminal's buffer is full.
  while tasks.limit_waits(10s, () => terminal.next()) is not none {}
  if not exec.wait_for_end(child) is :exited(0) { panic("it didn't end cleanly") }
}
