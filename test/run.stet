// Types into the built program, PROGRAM, on a terminal of its own, and checks what it draws and
// saves.
import exec
import file_details
import io
import net
import settings
import tasks
import extra/tui

// Plays the program's output on `screen`, which is a terminal emulator, until that shows `text`.
fn wait_for(terminal: net.Conn, edit screen: tui.Pane, text: Str) {
  while not screen.frame(0).text().contains(text) {
    output = tasks.limit_waits(30s, () => terminal.next()) catch _ { none }
    _ = screen.push(output else panic("it didn't show {text}, but {screen.frame(0).text()}"))
  }
}

// Each step is some keys, and the text that they should bring up.
fn play(child: exec.Child, steps: [(Str, Str)], last_key: Str, exit_code: Int) {
  terminal = Exec.stream(child, :input) else panic("it has no terminal")
  var screen = tui.Pane.new(80, 24, 0)
  for (keys, expected) in steps {
    terminal.add(keys.bytes)
    wait_for(terminal, edit screen, expected)
  }

  terminal.add(last_key.bytes)

  // Read to the end, since it can't end while the terminal's buffer is full.
  while tasks.limit_waits(30s, () => terminal.next()) is not none {}
  if not (exec.wait_for_end(child) is :exited(code) and code == exit_code) {
    panic("it didn't exit with {exit_code}")
  }
}

fn on_terminal() -> exec.Start {
  exec.Start {
    input: :terminal,
    output: :terminal,
    rows: 24,
    columns: 80,
    input_permit: exec.any_input(),
  }
}

fn main() {
  program = settings.program("PROGRAM") else panic("PROGRAM isn't set")

  :started(practice) = exec.start(program, on_terminal()) else panic("it didn't start")
  play(
    practice,
    [("", "1 of 120 fits"), ("111", "6 of 120 fit"), ("s", "Saved in"), (" Z", "about Z")],
    "\x03",
    130,
  )
  if not io.read_text("practice.txt").contains("in middle age") { panic("the change wasn't saved") }
  if file_details.metadata("practice.txt", true)?.mode != 0o600 {
    panic("the new draft isn't private")
  }

  if not io.list_names(".").any(name => name.starts_with("unsaved-")) {
    panic("the last change was lost")
  }
}
