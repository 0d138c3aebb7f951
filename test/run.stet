// Types into the built program, PROGRAM, on a terminal of its own, and checks what it draws.
import exec
import io
import settings
import tasks
import extra/tui

// `screen` is a terminal emulator.
type Player { child: exec.Child, screen: tui.Pane }

// Starts a game in `folder`, and goes past the rules.
fn Player.new(command: exec.Command, folder: Path) -> Player {
  options = exec.Start {
    input: :terminal,
    output: :terminal,
    folder,
    rows: 24,
    columns: 80,
    input_permit: exec.any_input(),
  }

  :started(child) = exec.start(command, options) else panic("it didn't start")
  var player = Player { child, screen: tui.Pane.new(80, 24, 0) }
  player.press("", until: "Four poets sit")
  player.press("\r", until: "Your turn")
  player
}

// Types, and then plays the program's output on the screen until that shows the text `until`.
fn Player.press(edit self, typed: Str, until: Str) {
  terminal = Exec.stream(@child, :input) else panic("it has no terminal")
  terminal.add(typed.bytes)
  while not @screen.frame(0).text().contains(until) {
    output = tasks.limit_waits(10s, () => terminal.next()) catch _ { none }
    _ = @screen.push(output else panic("it didn't show {until}, but {@screen.frame(0).text()}"))
  }
}

// Each round of these keys makes at least one move, whoever's turn it is, and a game has at most
// 140.
fn Player.finish_and_save(edit self) {
  @press("1a\t\rx ".repeat(140) + "s", until: "Saved as poem-")
}

fn Player.quit(edit self, typed: Str, exit_code: Int) {
  terminal = Exec.stream(@child, :input) else panic("it has no terminal")
  terminal.add(typed.bytes)

  // Read to the end, since it can't end while the terminal's buffer is full.
  while tasks.limit_waits(10s, () => terminal.next()) is not none {}
  :exited(code) = exec.wait_for_end(@child) else panic("it didn't exit")
  if code != exit_code { panic("it exited with {code}, and not {exit_code}") }
}

fn play_a_fresh_deal(program: exec.Command) {
  var player = Player.new(program, ".")

  // This waits for a rival to move by the real clock.
  player.press("5 ", until: "Narihira is composing")
  player.finish_and_save()
  name =
    io.list_names(".").first_where(each => each.starts_with("poem-")) else panic("it saved nothing")
  poem = io.read_text("./{name}")
  if not poem.contains("The host") { panic("it saved {poem}") }
  player.quit("q", exit_code: 0)
}

fn lose_the_working_folder(program: exec.Command) {
  io.make_folders("poems")
  var player = Player.new(program, "poems")
  player.finish_and_save()
  [name] = io.list_names("poems") else panic("it didn't save one file")
  io.remove_tree("poems")
  player.press("s", until: "Not saved: \"./{name}\": no such file or folder")
  player.press("q", until: "Press q again")
  player.press("\x03", until: "Press Ctrl-C again")
  player.quit("\x03", exit_code: 130)
}

fn main() {
  program = settings.program("PROGRAM") else panic("PROGRAM isn't set")
  play_a_fresh_deal(program)
  lose_the_working_folder(program)
}
