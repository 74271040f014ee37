// Typing, pasting and deleting, and how they're undone.
import ../keystrokes { backspace, ctrl_j, delete, end, enter, paste, right, tab }
import ./helpers { Player, escape }

test "the count follows the typing, and letters aren't commands meanwhile" {
  var player = Player(`{A: a technician}`)
  expect player.press("{end}i at Riversid").contains("16 of 120 fit")
  expect player.press("e").contains("8 of 120 fit")
  expect player.press(backspace).contains("16 of 120 fit")
  _ = player.press("e{enter}wq{escape}")
  expect player.marked_up() == "\{A: a technician at Riverside}\nwq"
    and not player.session.has_quit()
}

test "Tab and Ctrl-J are typed as a tab and a line break, and a detail is counted across them" {
  var player = Player(`{A: A clerk}`)
  expect player.press("{end}i{tab}in{ctrl_j}Legal{escape}").contains("could be 2!")
  expect player.marked_up() == "\{A: A clerk\tin}\nLegal"
}

test "a detail that's retyped at the start of a passage stays tagged" {
  var player = Player(`a {A: 42-year-old}`)
  _ = player.press("wi{delete}{delete}57")
  expect player.marked_up() == `a {A: 57-year-old}`
}

test "a line that's pasted at the end of a passage is counted, as it is when typed" {
  var player = Player(`{A: a clerk}`)
  expect player.press(end + paste(" in Legal\n")).contains("2 of 120 fit")
  expect player.marked_up() == "\{A: a clerk in Legal}\n"
}

test "a paste joins the passages that its ends touch, however many lines it has" {
  lines = "\nx".repeat(each(0..3)) + "\n"
  (story, expected) = each(
    (`ab`, "a1{lines}2b"),
    (`{A: ab}`, "\{A: a1{lines}2b}"),
    (`{A: a}b`, "\{A: a1}{lines}2b"),
    (`a{B: b}`, "a1{lines}\{B: 2b}"),
    (`{A: a}{B: b}`, "\{A: a1}{lines}\{B: 2b}"),
  )
  var player = Player(story)
  _ = player.press(right + paste("1{lines}2"))
  expect player.marked_up() == expected
}

test "typing is undone a word at a time, and a paste all at once" {
  var player = Player("")
  _ = player.press("ione two" + paste(" 3\r\nq") + escape)
  expect player.marked_up() == "one two 3\nq"
  _ = player.press("u")
  expect player.marked_up() == "one two"
  _ = player.press("u")
  expect player.marked_up() == "one "
}

test "a word that's mended with Backspace is still one step to undo" {
  var player = Player("")
  _ = player.press("ione twp{backspace}o{escape}u")
  expect player.marked_up() == "one "
  _ = player.press("y")
  expect player.marked_up() == "one two"
}

test "Delete removes a selection, and the source whose last passage that was" {
  var player = Player(`{A: clerk} {B: driver}`)
  expect player.press(" {delete}").contains("Recognized about B")
  expect player.marked_up() == ` {B: driver}`
}
