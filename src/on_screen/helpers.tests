// The tests in this folder press keys and read the screen, with a file for each subject. These are
// the helpers that they share. A Session runs the view with no terminal.
import extra/term_ui as ui
import extra/tui { Frame }
import ../app { App }
import ../casebook { Casebook }
import ../exercise
import ../fixtures { book }
import ../keystrokes { down, enter }
import ../notes
import ../screen { Screen }
import ../view

// Esc needs a pause after it, or it would be read with the next key as Alt.
const pause = "\u{e000}"
pub const escape: Text = keystrokes.escape + pause

pub data Player { screen: Screen, session: ui.Session }

pub fn Player.new(
  story: Str = exercise.story,
  size: (Int, Int) = (80, 24),
  casebook: Casebook = book,
) -> Player {
  Player {
    screen: Screen { app: App.new(casebook, notes.read(casebook, story)) },
    session: ui.Session.new(size),
  }
}

pub fn Player.marked_up(self) -> Text { notes.write(@screen.app.book, @screen.app.reading) }

pub fn Player.frame(edit self) -> Frame {
  @session.render((edit provider) => with ui.View = edit provider { view.show(edit @screen) })
}

// Returns the text on the screen after these keys.
pub fn Player.press(edit self, pressed: Str) -> Text {
  for burst in pressed.split_text(pause) { @session.send_keys(burst) }
  @frame().text()
}

// Goes down a menu to a line, and chooses it.
pub fn Player.choose(edit self, line: Str) -> Text {
  for _ in 0..20 {
    if ui.highlighted_text(@frame()).lines().last()?.trim() == line { return @press(enter) }
    _ = @press(down)
  }

  panic("{line} isn't in {@frame().text()}")
}

// Puts the cursor on the words, and selects them if there are several.
pub fn Player.go_to(edit self, words: Str) {
  @screen.app.move_to(fixtures.span_of(@screen.app.story(), words).start)
  if words.has(' ') { _ = @press(" " + "w".repeat(words.count(" "))) }
}

pub fn Player.pin(edit self, words: Str, column: Str, meaning: Str) -> Text {
  @go_to(words)
  _ = @press("+")
  is_numeric = @choose(column).contains("Type a whole number")
  if is_numeric { @press("{meaning}{enter}") } else { @choose(meaning) }
}

// The text of the right-hand panel, on one line.
pub fn crowd_panel(shown: Str) -> Text {
  rows = shown.lines().filter_map(line => line.cut_text("││").1)
  rows.join(" ").replace("│", "").words().list().join(" ")
}

pub fn title_of(story: Str, columns: Int, casebook: Casebook = book) -> Text {
  copy Player(story, (columns, 20), casebook).press("").lines()[0]
}
