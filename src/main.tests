// These tests run the real main on a fake terminal. Time is simulated, so waiting takes no time.
import file_details
import sockets { FakeSignals }
import system { FakeDisk, FakeEnv, FakeLog, FakeStdin, FakeStdout }
import tasks
import unix { FakeTerminal }
import extra/tui
import ./fixtures { plain_draft }
import ./keystrokes {
  alt, alt_left, alt_right, backspace, ctrl_c, ctrl_h, down, end, enter, escape, left, right, tab,
}
import ./markup

with Env = FakeEnv.new(),
  Fs, Disk, FileInfo, FileControl = FakeDisk.new(),
  Log = FakeLog.new(),
  Signals = FakeSignals.new(),
  Stdin = FakeStdin { input: [], stays_open: true },
  Stdout, Console = FakeStdout.new(),
  Terminal = FakeTerminal.new()

test "q quits, and the terminal is put back" {
  // If the q were lost, the program would rightly keep running.
  run_as_written()
  Stdin.after(2s, "q")
  expect main() == 0 and Terminal.mode is :normal
  expect Stdout.out.contains("Quillfeather")
}

test "Ctrl-C isn't a success" {
  run_as_written()
  Stdin.after(1s, ctrl_c)
  expect main() == 130
}

test "the terminal is put back after SIGTERM" {
  run_as_written()  // If the signal were lost, the program would rightly keep running.
  Signals.after(1s, :term)
  _ = main()
  expect Terminal.mode is :normal and Signals.exit_signal == :term
}

test "the program says so if there's no terminal" {
  Terminal.attached = false
  expect main() == 1 and Log.lines.any(line => line.contains("can't use the terminal"))
}

fn put(name: Str, text: Str) { Fs.files[name] = copy text.bytes }

// The last screen that the program drew, before it gave the terminal back.
fn last_frame() -> tui.Frame {
  var pane = tui.Pane.new(80, 24, 0)
  _ = pane.push(Stdout.out.cut_bytes("\x1b[?1049l").0)
  pane.frame(0)
}

fn last_screen() -> Text { last_frame().text() }

test "the program uses the roster, the hierarchy, the draft and the crowd that it's given" {
  run_as_written()
  put("r.csv", "\u{feff}name,team\r\nJo,Lab\r\nAl,Lab\r\nMo,Yard\r\n")
  put("h.txt", "\u{feff}[team]\r\nsite\r\n  Lab: lab\r\n  Yard: yard\r\n")
  put("d.txt", "\{A: A lab hand}\r\n")
  Env.arguments = ["d.txt", "--roster", "r.csv", "--hierarchy", "h.txt", "--crowd", "3"]
  Stdin.after(1s, "q")
  expect main() == 0 and last_screen().contains("2 of 3 fit: fewer than 3!")
}

test "a draft that doesn't exist yet starts empty" {
  run_as_written()
  Env.arguments = ["new.txt"]
  Stdin.after(1s, "q")
  expect main() == 0 and last_screen().contains("No source yet")
}

test "a file that can't be used is reported, with its line" {
  run_as_written()
  put("bad", "[team]\n\{a: lab")
  (arguments, expected) = each(
    ("bad", "line 2 of the draft: a tag is written"),
    ("--roster bad", "line 1 of the roster: the hierarchy needs exactly one column"),
    ("--hierarchy bad", "line 1 of the built-in roster"),
    ("--roster missing", "no such file"),
  )
  Env.arguments = arguments.words().map(word => copy word)
  expect main() == 1 and Log.lines.any(line => line.contains(expected))
}

test "a crowd of one is refused" {
  run_as_written()
  Env.arguments = ["--crowd", "1"]
  expect main() == 2
}

fn contents(name: Str) -> Text? { Fs.files.get(name)?.utf8_lossy() }

// Opens d.txt, which holds one sentence.
fn open_draft() {
  run_as_written()
  put("d.txt", "A clerk.")
  Env.arguments = ["d.txt"]
}

test "the practice story is saved, and is there the next time" {
  run_as_written()
  Stdin.after(1s, "Zsq")
  expect main() == 0
  expect contents("practice.txt") is some(saved) and saved.starts_with("\{Z: Quillfeather")

  Stdout.out.clear()
  Stdin.after(1s, "q")
  expect main() == 0 and last_screen().contains("Recognized about Z")
}

fn permissions(path: Path) -> Int? { file_details.metadata(path, true)?.mode }

test "a new draft is its owner's alone, whatever the umask" {
  run_as_written()
  Fs.default_umask = each(0o022, 0)
  is_practice = each(true, false)
  if not is_practice { Env.arguments = ["new.txt"] }
  Stdin.after(1s, "sq")
  expect main() == 0 and permissions(if is_practice { "practice.txt" } else { "new.txt" }) == 0o600
}

test "a draft that's already there keeps its permissions" {
  open_draft()
  mode = each(0o660, 0o644, 0o600)
  file_details.chmod("d.txt", mode)
  Stdin.after(1s, "Asq")
  expect main() == 0 and contents("d.txt") == `{A: A clerk.}` and permissions("d.txt") == mode
}

test "quitting with changes asks whether to save them" {
  open_draft()
  (keys, expected) = each(
    ("Aqy", `{A: A clerk.}`),
    ("Aqqn", "A clerk."),
    ("Auq", "A clerk."),
    ("As {end}Bsq", `{B: A clerk.}`),
  )
  Stdin.after(1s, keys)
  expect main() == 0 and contents("d.txt") == expected and Fs.files.size == 1
}

test "Esc goes back to the story from the question about saving, and saves nothing" {
  open_draft()
  Stdin.after(1s, "Aq")
  goes_back = each(false, true)
  if goes_back { Stdin.after(2s, escape) }
  Stdin.after(3s, ctrl_c)
  expect main() == 130 and contents("d.txt") == "A clerk."
  expect last_screen().contains("Save your changes before quitting?") != goes_back
  expect last_screen().contains("│ A clerk.") and last_screen().contains("could be 14")
}

test "a file that something else has changed is only overwritten after a yes" {
  open_draft()
  (answer, expected) = each(("y", `{A: A clerk.}`), ("nqn", "Theirs."))
  Stdin.after(2s, "Aqy{answer}")
  (code, _) = tasks.all(
    () => main(),
    () => {
      _ = tasks.sleep(1s)
      put("d.txt", "Theirs.")
    },
  )
  expect code == 0 and contents("d.txt") == expected
}

test "a save that fails doesn't quit, and the story isn't lost" {
  open_draft()
  Fs.free_bytes = 0
  Stdin.after(1s, "Aqy")
  Stdin.after(2s, ctrl_c)
  expect main() == 130 and contents("d.txt") == "A clerk."
  expect Stdout.out.contains("Not saved") and Stdout.out.contains(`{A: A clerk.}`)
}

test "a story that has to be printed keeps its paragraphs" {
  open_draft()
  put("d.txt", "A clerk.\n\n\tA driver.")
  Fs.free_bytes = 0
  Stdin.after(1s, "A")
  Stdin.after(2s, ctrl_c)
  expect main() == 130 and Stdout.out.contains("\{A: A clerk.}\n\n\tA driver.")
}

test "a story that can't be kept is printed as it would be saved, but for control characters" {
  open_draft()
  text = List.filled_by(256, code => "{Char(u8(code))}").filter(char => char != "\r").join("")
  written = markup.write(plain_draft(text + "“日本”"))
  put("d.txt", written)
  Fs.free_bytes = 0
  Stdin.after(1s, "ix")
  Stdin.after(2s, ctrl_c)
  expected = written.char_list().map(char => match char {
    '\n' | '\t' => "{char}"
    '\0'..='\x1f' | '\x7f'..='\u{9f}' => "\u{fffd}"
    else => "{char}"
  })

  expect main() == 130 and Stdout.out.contains("x{expected.join("")}")
}

test "changes survive Ctrl-C or a hangup, in a file of their own" {
  open_draft()
  Stdin.after(1s, "A")
  if each(true, false) { Stdin.after(2s, ctrl_c) } else { Signals.after(2s, :hup) }
  _ = main()
  expect contents("d.txt") == "A clerk."
  expect Fs.files.any((name, bytes) => name.contains("unsaved-") and bytes == `{A: A clerk.}`)
}

const pinned = `A {+gender: woman}mother{/+gender} spoke.`

test "pins are saved, and kept after Ctrl-C" {
  open_draft()
  put("d.txt", pinned)
  (keys, file) = each(("Asq", "d.txt"), ("A{ctrl_c}", "unsaved-"))
  Stdin.after(1s, keys[..1])
  Stdin.after(2s, keys[1..])
  _ = main()
  expect last_screen().contains("63 pinned gender: woman “mother”")
  expect Fs.files.any((name, bytes) => name.contains(file) and bytes == "\{A: {pinned}}")
}

test "a draft that pins a column that the hierarchy lacks is refused, with its line" {
  open_draft()
  put("d.txt", "Title\n\n{pinned}")
  put("h.txt", "[age]\n0..: aged #")
  Env.arguments = ["d.txt", "--hierarchy", "h.txt"]
  expect main() == 1
  expect Log.lines.any(line => line.contains("line 3 of the draft: the hierarchy has no [gender]"))
}

const two_sentences = """
  The source, a mother of two who keeps the books, has worked there since 2015.
  An accountant said that her manager ignored concerns about quality.
  """

test "pins and dismissals are there after a save, and --plain leaves them out" {
  open_draft()
  put("d.txt", two_sentences)
  Stdin.after(1s, "Awww+{down.repeat(3)}{enter}{down}{enter}")
  Stdin.after(2s, "wwww ww+{down}{enter}{down.repeat(2)}{enter}")
  Stdin.after(3s, "wwww w+{down.repeat(5)}{enter}12{enter}")
  Stdin.after(4s, "wBnnn-n-s")
  Stdin.after(5s, "q")
  expect main() == 0 and last_screen().contains("A  could be 3!   B  could be 7")
  saved = contents("d.txt") else panic("it's there")

  for (keys, listed) in [
    (
      "l",
      [
        "63 pinned gender: woman “mother”",
        "7 pinned role: accountant “keeps the books”",
        "3 pinned years of service: 12 “since 2015”",
      ],
    ),
    (
      "{tab}l",
      [
        "7 gender: woman “her”",
        "dismissed role: manager “manager”",
        "dismissed department: Quality “quality”",
      ],
    ),
  ] {
    Stdout.out.clear()
    Stdin.after(1s, keys)
    Stdin.after(2s, ctrl_c)
    expect main() == 130 and last_screen().contains("A  could be 3!   B  could be 7")
    expect listed.all(line => last_screen().contains(line))
  }

  Stdout.out.clear()
  Terminal.attached = false
  Env.arguments = ["d.txt", "--plain"]
  expect main() == 0 and Stdout.out == two_sentences
  expect contents("d.txt") == saved and Fs.files.size == 1
}

test "README.md's example goes from an untagged draft to the words for publishing" {
  run_as_written()
  put("story.txt", "The accountant, 42, kept a copy of the memo.\n")
  Env.arguments = ["story.txt"]
  Stdin.after(1s, "A")
  Stdin.after(2s, "1")
  Stdin.after(3s, "sq")
  expect main() == 0 and Stdout.out.contains("2 of 120 fit: fewer than 5!")
  expect last_screen().contains("5 of 120 fit")

  Stdout.out.clear()
  Terminal.attached = false
  Env.arguments = ["story.txt", "--plain"]
  expect main() == 0
  expect Stdout.out == "The accountant, in their forties, kept a copy of the memo.\n"
}

test "--plain gives a file the exact words, whatever is pinned, and a terminal harmless ones" {
  open_draft()
  put("d.txt", "\{A: \{+rank: major}Jo\{/+rank}} \\\{x\\}\x1b\n")
  Terminal.has_piped_output = each(true, false)
  Env.arguments = ["--plain", "d.txt"]
  expect main() == 0
  expect Stdout.out
    == if Terminal.has_piped_output { "Jo \{x}\x1b\n" } else { "Jo \{x}\u{fffd}\n\n" }
}

test "--plain prints the practice story, as it was last saved" {
  run_as_written()
  Terminal.attached = false
  Env.arguments = ["--plain"]
  expect main() == 0 and Stdout.out.contains("said a woman who works") and Fs.files.is_empty()

  Stdout.out.clear()
  put("practice.txt", `{A: Jo}`)
  expect main() == 0 and Stdout.out == "Jo"
}

test "--plain prints nothing of a draft that's missing, or whose pin is mistyped" {
  open_draft()
  put("d.txt", "Jo\n\{+role: clerk Jo")
  (name, expected) = each(("d.txt", "line 2 of the draft"), ("other.txt", "no such file"))
  Env.arguments = [name, "--plain"]
  expect main() == 1 and Stdout.out.is_empty() and Log.lines.any(line => line.contains(expected))
}

test "Alt+Backspace and Alt+B don't end typing, but Esc alone does" {
  open_draft()
  put("d.txt", `{A: A lawyer who}`)
  Stdin.after(1s, "{end}i{alt(backspace)}{alt("b")} needs")
  is_saved = each(false, true)
  if is_saved {
    Stdin.after(2s, escape)
    Stdin.after(3s, "s")
  }

  Stdin.after(4s, ctrl_c)
  expect main() == 130 and last_screen().contains("│ A lawyer who needs")
  expect last_screen().contains("Typing.") != is_saved
  expect contents("d.txt") == if is_saved { `{A: A lawyer who needs}` } else { `{A: A lawyer who}` }
}

// The screen, with its cursor, and the files, after some bursts of keys and then Ctrl-C.
fn outcome_of(bursts: [Str]) -> (Text, (Int, Int)?, List<List<u8>>) {
  Fs.files.clear()
  put("d.txt", "\{A: A lawyer who spoke}\nup\nand then left")
  Stdout.out.clear()
  for at, keys in bursts { Stdin.after(1s * (at + 1), keys) }
  Stdin.after(1s * (bursts.size + 1), ctrl_c)
  expect main() == 130
  (last_screen(), last_frame().cursor, Fs.files.values())
}

// Keys that put the editor in each of its modes, and keys that show that it's still there.
table Mode  | before: Str           | after: Str {
  commands  | "w"                   | "B"
  notified  | "u"                   | ""
  selecting | "w "                  | "wB"
  typing    | "wwi"                 | "needs"
  descent   | "{end}{down}"         | down
  page      | "l"                   | "d"
  menu      | "+"                   | "{enter}{enter}"
  number    | "+{end}{enter}12..19" | "0{enter}"
  question  | " Bq"                 | ""
}

test "Alt with a letter or Backspace does nothing, whatever the editor is doing" {
  set_time_limit(120s)
  open_draft()
  mode = each(Mode.all)
  without = outcome_of([mode.before, mode.after])
  for key in "abcdefghijklmnopqrstuvwxyzABOPZé{backspace}{ctrl_h}".chars {
    expect outcome_of([mode.before, alt("{key}"), mode.after]) == without
  }
}

test "Alt with an arrow moves by a word, even while typing" {
  open_draft()
  (forward, back) = each((alt_right, alt_left), (alt(right), alt(left)))
  expect outcome_of(["i", forward, forward, back, "x"]).0.contains("A xlawyer who")
}
