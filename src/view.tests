// A Session runs the view with no terminal.
import extra/tui { Frame }
import ./exercise
import ./fixtures { book }
import ./markup

const up = "\x1b[A"
const down = "\x1b[B"
const right = "\x1b[C"
const end = "\x1b[F"
const page_down = "\x1b[6~"

type Player { screen: Screen, session: ui.Session }

fn Player.new(story: Str = exercise.story, size: (Int, Int) = (80, 24)) -> Player {
  Player {
    screen: Screen { app: App.new(book, markup.read(story)) },
    session: ui.Session.new(size),
  }
}

fn Player.frame(edit self) -> Frame {
  @session.render((edit provider) => with ui.View = edit provider { show(edit @screen) })
}

// Returns the text on the screen after these keys.
fn Player.press(edit self, pressed: Str) -> Text {
  @session.send_keys(pressed, uses_alt: false)
  @frame().text()
}

test "the margin counts down beside the details" {
  shown = Player().press("")
  expect shown.contains(
    ` A 63         │ "The recall was costed in March, then shelved," said a woman`
  )
  expect shown.contains(" A 13         │ who works in Finance.")
  expect shown.contains(" B 16›8       │ A technician at Riverside")
}

test "a crowded margin keeps its last counts" {
  shown = Player(`{A: female Downtown Finance accountant, 42, for 12 years}`).press("")
  expect shown.contains(" A 13›7›1›1!  │ female")
}

test "the title has each source's count for the whole draft" {
  expect Player().press("").lines()[0] == " Of 120 people,  A  could be 1!   B  could be 3!"
}

test "the story scrolls to keep the cursor in view" {
  var player = Player()
  expect not player.press("").contains("fears being fired")
  expect player.press(page_down.repeat(3)).contains("fears being fired")
  expect player.press(up.repeat(40)).contains("Quillfeather sold soup")
}

test "Down keeps its column past a short row" {
  var player = Player("one two\n\nthree four")
  _ = player.press("w{right}{down}{down}")
  expect player.frame().cursor == (21, 3)
  _ = player.press("{end}b")
  expect player.screen.app.cursor == 15
}

test "Tab goes round the sources, and n and p through the details" {
  var player = Player(`{A: a clerk} and {B: a driver} in Sales`)
  var visited = List<Size>()
  for key in ["\t", "\t", "n", "n", "n", "n", "p"] {
    _ = player.press(key)
    visited.push(player.screen.app.cursor)
  }

  expect visited == [12, 0, 2, 14, 21, 21, 14]
}

test "a window that's too small says so" {
  expect Player(size: (40, 10)).press("").contains("at least 60 by 20")
}
