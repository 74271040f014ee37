// unnamed
//
// A story editor that counts how many people fit what a draft says about each unnamed source.
import cli
import io
import screen_io { ScreenIo }
import terminal
import extra/term_ui as ui
import ./app { App }
import ./casebook { Casebook, usual_minimum }
import ./exercise
import ./hierarchy
import ./markup
import ./roster
import ./screen { Screen }
import ./view

// Shows how the details about an unnamed source add up.
data Options is cli.Cli {}

// How long the program has to finish after a signal such as SIGTERM.
const time_to_stop = 5s

// Takes over the terminal, runs the view until it ends, and then puts the terminal back.
fn run_on_screen(edit screen: Screen) -> ui.Ending {
  (ending, received) = terminal.full_screen(time_to_stop, tty => with ScreenIo = tty.io() {
    ui.run(
      edit screen,
      ui.Options { uses_mouse: false, uses_alt: false },
      (edit draft, edit provider) => with ui.View = edit provider { view.show(edit draft) },
    )
  })

  // If a signal stopped the program, it exits by that signal once main has returned.
  if received is some(signal) { Signals.exit_with_signal(signal) }
  ending
}

fn main() -> u8 {
  _ = cli.read<Options>("unnamed") catch e { return cli.report(e) }
  phrases = hierarchy.read(exercise.hierarchy)
  book = Casebook.new(phrases, roster.read(exercise.roster, phrases), usual_minimum)
  var screen = Screen { app: App.new(book, markup.read(exercise.story)) }
  ending = run_on_screen(edit screen) catch e {
    return io.report(1, "unnamed: can't use the terminal: {e}")
  }

  // Save the user's work however it ended, but act on what they chose only after a quit.
  match ending {
    :quit => 0
    :interrupted => 130  // as a shell reports Ctrl-C
  }
}
