// unnamed [DRAFT] [--roster FILE] [--hierarchy FILE] [--crowd N]
//
// A story editor that counts how many people fit what a draft says about each unnamed source.
import cli
import io
import screen_io { ScreenIo }
import terminal
import extra/term_ui as ui
import ./app { App }
import ./casebook { Minimum, usual_minimum }
import ./exercise
import ./files
import ./screen { Screen }
import ./view

// Shows how the details about an unnamed source add up.
data Options {
  draft: cli.File?,  // the story. Without one, it's a practice story that's kept in practice.txt
  roster: cli.File?,  // the staff, as CSV, in place of the practice roster
  hierarchy: cli.File?,  // the phrases to recognize and offer, in place of the practice ones
  crowd: Minimum = usual_minimum,  // warn when fewer than N people fit
}

Options is cli.Cli { draft as "DRAFT" }

// How long the program has to finish after a signal such as SIGTERM.
const time_to_stop = 5s

// Takes over the terminal, runs the view until it ends, and then puts the terminal back.
fn run_on_screen(edit screen: Screen) -> ui.Ending {
  (ending, received) = terminal.full_screen(time_to_stop, tty => with ScreenIo = tty.io() {
    ui.run(
      edit screen,
      ui.Options { uses_mouse: false, uses_alt: false },
      (edit draft, edit provider) => with ui.View = edit provider { view.show(edit draft) },
    )
  })

  // If a signal stopped the program, it exits by that signal once main has returned.
  if received is some(signal) { Signals.exit_with_signal(signal) }
  ending
}

fn run(options: Options) -> u8 {
  book = files.load_casebook(options.roster?.path(), options.hierarchy?.path(), options.crowd)
  path: Path = if options.draft is some(file) { file.path() } else { "practice.txt" }
  loaded = files.load_draft(path, if options.draft is none { exercise.story } else { "" })

  var screen = Screen { app: App.new(book, loaded.story) }
  ending = run_on_screen(edit screen) catch e {
    fail files.Unusable { message: "can't use the terminal: {e}" }
  }

  match ending {
    :quit => 0
    :interrupted => 130  // as a shell reports Ctrl-C
  }
}

fn main() -> u8 {
  options = cli.read<Options>("unnamed") catch e { return cli.report(e) }
  run(options) catch e {
    match e {
      files.Unusable(problem) => io.report(1, "unnamed: {problem.message}")
      io.Error(problem) => io.report(1, "unnamed: {problem}")
    }
  }
}
