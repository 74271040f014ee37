// unnamed [DRAFT] [--roster FILE] [--hierarchy FILE] [--crowd N] [--plain]
//
// A story editor that counts how many people fit what a draft says about each unnamed source.
import cli
import io
import printf
import screen_io { ScreenIo }
import system
import terminal
import extra/term_ui as ui
import ./app { App }
import ./casebook { Minimum, usual_minimum }
import ./exercise
import ./files
import ./notes
import ./screen { Screen }
import ./view

// Shows how the details about an unnamed source add up.
data Options {
  draft: cli.File?,  // the story. Without one, it's a practice story that's kept in practice.txt
  roster: cli.File?,  // the staff, as CSV, in place of the practice roster
  hierarchy: cli.File?,  // the phrases to recognize and offer, in place of the practice ones
  crowd: Minimum = usual_minimum,  // warn when fewer than N people fit
  plain: Bool,  // print the draft's words, with no tags, pins or dismissals, and exit
}

Options is cli.Cli { draft as "DRAFT" }

// How long the program has to finish after a signal such as SIGTERM.
const time_to_stop = 5s

// `on_disk` is what the draft's file held when it was last read or saved.
type State { screen: Screen, on_disk: Text? }

fn save_if_asked(path: Path, edit state: State) {
  request = state.screen.save_request.take() else return
  text = notes.write(state.screen.app.book, state.screen.app.reading)
  files.save_draft(path, text, edit state.on_disk, request.overwrites) catch e {
    match e {
      files.ChangedOnDisk(_) => state.screen.question = :overwrite(request)
      io.Error(problem) => state.screen.app.notice = "Not saved: {problem}"
    }

    return
  }

  state.screen.app.mark_saved()
  state.screen.app.notice = "Saved in {path.display()}."
  if request.then_quits { ui.quit() }
}

// Keeps changes that the user had no chance to save. If there's nowhere to put them, they're
// printed.
fn rescue(app: App) {
  if not app.has_unsaved_changes() { return }
  text = notes.write(app.book, app.reading)
  name = as_cleanup(() => files.rescue(text)) catch e {
    print_harmlessly(text)
    return Log.line("unnamed: can't keep your unsaved draft, so it's printed above: {e}")
  }

  Log.line("unnamed: your unsaved draft is in {name}")
}

// Replaces whatever could control the terminal.
fn print_harmlessly(text: Str) {
  for line in text.split('\n') {
    Console.print(line.split('\t').map(part => printf.replace_control_chars(part)).join("\t"))
  }
}

fn print_plain(path: Path?) {
  words = files.load_words(path, exercise.story)
  if Terminal.is_terminal(:output) { print_harmlessly(words) } else { io.write_stdout(words) }
}

// Takes over the terminal, runs the view until it ends, and then puts the terminal back.
fn run_on_screen(path: Path, edit state: State) -> ui.Ending {
  (ending, received) = terminal.full_screen(time_to_stop, tty => with ScreenIo = tty.io() {
    ui.run(
      edit state,
      ui.Options { uses_mouse: false },
      (edit draft, edit provider) => with ui.View = edit provider {
        view.show(edit draft.screen)
        save_if_asked(path, edit draft)
      },
    )
  })

  // If a signal stopped the program, it exits by that signal once main has returned.
  if received is some(signal) { Signals.exit_with_signal(signal) }
  ending
}

fn run(options: Options) -> u8 {
  path: Path = if options.draft is some(file) { file.path() } else { "practice.txt" }
  if options.plain {
    print_plain(if options.draft is none and not io.exists(path) { none } else { path })
    return 0
  }

  book = files.load_casebook(options.roster?.path(), options.hierarchy?.path(), options.crowd)
  loaded = files.load_draft(path, if options.draft is none { exercise.story } else { "" }, book)

  var state = State { screen: Screen { app: App.new(book, loaded.story) }, on_disk: loaded.on_disk }
  ending = run_on_screen(path, edit state) catch e {
    rescue(state.screen.app)
    fail files.Unusable { message: "can't use the terminal: {e}" }
  }

  if ending is :quit { return 0 }
  rescue(state.screen.app)
  130  // as a shell reports Ctrl-C
}

fn main() -> u8 {
  system.private_file_modes()  // A draft holds every detail about its sources.
  options = cli.read<Options>("unnamed") catch e { return cli.report(e) }
  run(options) catch e {
    match e {
      files.Unusable(problem) => io.report(1, "unnamed: {problem.message}")
      io.Error(problem) => io.report(1, "unnamed: {problem}")
    }
  }
}
