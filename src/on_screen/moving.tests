// The keys that move the cursor, and how the story scrolls.
import ../keystrokes { ctrl_left, ctrl_right, down, end, page_down, right, tab, up }
import ./helpers { Player }

test "the story scrolls to keep the cursor in view" {
  var player = Player()
  expect not player.press("").contains("fears being fired")
  expect player.press(page_down.repeat(3)).contains("fears being fired")
  expect player.press(up.repeat(40)).contains("Quillfeather sold soup")
}

test "Down keeps its column past a short row" {
  var player = Player("one two\n\nthree four")
  _ = player.press("w{right}{down}{down}")
  expect player.frame().cursor == (21, 3)
  _ = player.press("{end}b")
  expect player.screen.app.cursor == 15
}

test "Tab goes round the sources, and n and p through the details" {
  var player = Player(`{A: a clerk} and {B: a driver} in Sales`)
  var visited = List<Size>()
  for key in [tab, tab, "n", "n", "n", "n", "p"] {
    _ = player.press(key)
    visited.push(player.screen.app.cursor)
  }

  expect visited == [12, 0, 2, 14, 21, 21, 14]
}

test "Ctrl with Left or Right moves by a word" {
  var player = Player("one two three")
  _ = player.press("{ctrl_right}{ctrl_right}{ctrl_left}iX")
  expect player.marked_up() == "one Xtwo three"
}
