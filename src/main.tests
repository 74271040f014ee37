// These tests run the real main on a fake terminal. Time is simulated, so waiting takes no time.
import sockets { FakeSignals }
import system { FakeDisk, FakeEnv, FakeLog, FakeStdin, FakeStdout }
import unix { FakeTerminal }
import extra/tui

with Env = FakeEnv.new(),
  Fs, Disk, FileInfo, FileControl = FakeDisk.new(),
  Log = FakeLog.new(),
  Signals = FakeSignals.new(),
  Stdin = FakeStdin { input: [], stays_open: true },
  Stdout, Console = FakeStdout.new(),
  Terminal = FakeTerminal.new()

test "q quits, and the terminal is put back" {
  // If the q were lost, the program would rightly keep running.
  run_as_written()
  Stdin.after(2s, "q")
  expect main() == 0 and Terminal.mode is :normal
  expect Stdout.out.contains("Quillfeather")
}

test "Ctrl-C isn't a success" {
  run_as_written()
  Stdin.after(1s, "\x03")
  expect main() == 130
}

test "the terminal is put back after SIGTERM" {
  run_as_written()  // If the signal were lost, the program would rightly keep running.
  Signals.after(1s, :term)
  _ = main()
  expect Terminal.mode is :normal and Signals.exit_signal == :term
}

test "it says so if there's no terminal" {
  Terminal.attached = false
  expect main() == 1 and Log.lines.any(line => line.contains("can't use the terminal"))
}

fn put(name: Str, text: Str) { Fs.files[name] = copy text.bytes }

// The last screen that the program drew, before it gave the terminal back.
fn last_screen() -> Text {
  var pane = tui.Pane.new(80, 24, 0)
  _ = pane.push(Stdout.out.cut_bytes("\x1b[?1049l").0)
  pane.frame(0).text()
}

test "it uses the roster, the hierarchy, the draft and the crowd that it's given" {
  run_as_written()
  put("r.csv", "\u{feff}name,team\r\nJo,Lab\r\nAl,Lab\r\nMo,Yard\r\n")
  put("h.txt", "\u{feff}[team]\r\nsite\r\n  Lab: lab\r\n  Yard: yard\r\n")
  put("d.txt", "\{A: A lab hand}\r\n")
  Env.arguments = ["d.txt", "--roster", "r.csv", "--hierarchy", "h.txt", "--crowd", "3"]
  Stdin.after(1s, "q")
  expect main() == 0 and last_screen().contains("2 of 3 fit: fewer than 3!")
}

test "a draft that doesn't exist yet starts empty" {
  run_as_written()
  Env.arguments = ["new.txt"]
  Stdin.after(1s, "q")
  expect main() == 0 and last_screen().contains("No source yet")
}

test "a file that can't be used is reported, with its line" {
  run_as_written()
  put("bad", "[team]\n\{a: lab")
  (arguments, expected) = each(
    ("bad", "line 2 of the draft: a tag is written"),
    ("--roster bad", "line 1 of the roster: the hierarchy needs exactly one column"),
    ("--hierarchy bad", "line 1 of the built-in roster"),
    ("--roster missing", "no such file"),
  )
  Env.arguments = arguments.words().map(word => copy word)
  expect main() == 1 and Log.lines.any(line => line.contains(expected))
}

test "a crowd of one is refused" {
  run_as_written()
  Env.arguments = ["--crowd", "1"]
  expect main() == 2
}
