// The broader phrases and the deletion on offer, and what taking them does.
import ../exercise
import ../fixtures { casebook_from }
import ../keystrokes { end, tab }
import ./helpers { Player, crowd_panel, escape }

test "a number takes a broader phrase, and the count is the one that was promised" {
  var player = Player(`{A: a 42-year-old accountant}`)
  expect player.press("").contains("│ 1 fortysomething ← “42-year-old”   5 │")
  expect player.press("1").contains("5 of 120 fit")
  expect player.marked_up() == `{A: a fortysomething accountant}`
  expect not player.press("1d").contains("Broader phrases")
  expect player.press("u").contains("2 of 120 fit")
}

test "d makes the deletion that helps most" {
  var player = Player(`{A: a 42-year-old accountant} {B: a clerk}`)
  expect player.press("").contains("│ d age “42-year-old”               10 │")
  expect player.press("d").contains("Changed 1 place. A could now be 10.")
  expect player.marked_up() == `{A: an accountant} {B: a clerk}`
}

test "the deletion shown is the best even if another detail has a word of its column" {
  var player = Player(`{A: A lawyer and long-serving employee at headquarters said so.}`)
  expect player.press("").contains("│ d role “lawyer”                   23 │")
  expect player.press("d").contains("23 of 120 fit")
}

test "if no one deletion helps, d makes a start, and the next one is offered" {
  var player = Player(`{A: A lawyer in Sales and a driver in Legal spoke.}`)
  shown = player.press("")
  expect shown.contains("could be 0!")
  expect crowd_panel(shown).contains("No one deletion helps. Start with d department ×2 ")
    and crowd_panel(shown).ends_with(" 0")

  after = player.press("d")
  expect after.contains("could be 0!") and player.marked_up() == `{A: A lawyer and a driver spoke.}`
  expect crowd_panel(after).ends_with("d role ×2 “lawyer” “driver” 120")
}

test "each suggestion's line has the count that its key leads to" {
  key = each("1", "2", "3", "4", "5", "d")
  var player = Player()
  line = player.press("").lines().first_where(each => each.contains("││ {key} "))
    else panic("the practice story has five broader phrases")
  count = line.trim_suffix("│").words().last() else panic("it ends with a count")
  expect player.press(key).contains("╭ {count} of 120 fit")
}

test "if the best deletion can't be made, it's named, and a worse one isn't offered" {
  // Without the cook, "night" and "shift" join, and so do "night" and an ellipsis.
  casebook = casebook_from(
    "[role]\na: cook\nb: baker\n[hours]\nc: night shift / night …\nd: days\n[site]\ne: east\nf: west",
    "role,hours,site\na,d,e\na,d,f\nb,d,e\nb,d,e\nb,c,e",
  )
  var player = Player(`{A: east night cook shift}`, (60, 20), casebook)
  shown = player.press("d")
  expect shown.contains("│ Best: delete this by hand  │")
  expect shown.contains("│ role                     4 │")
  expect not shown.contains("helps most") and player.marked_up() == `{A: east night cook shift}`
}

test "if even the whole roster is too small a crowd, the panel says that there's nothing to offer" {
  story = `{A: Jo spoke.}`
  var player = Player(story, casebook: casebook_from(exercise.hierarchy, exercise.roster, 121))
  shown = player.press("")
  expect shown.contains("120 of 120 fit: fewer than 121!")
  expect crowd_panel(shown) == "There's no broader phrase to offer. There's no deletion to offer."
  expect player.press(each("1", "d")) == shown and player.marked_up() == story
}

test "the suggestions follow the source and the typing" {
  var player = Player(`{A: a lawyer} {B: a chemist}`)
  expect player.press("").contains("1 office worker")
  expect not player.press(tab).contains("Broader phrases")
  expect player.press("{end}i in Legal").contains("Press Esc to see suggestions")
  expect player.press(escape).contains("d department “in Legal”")
}

test "the rows after a changed phrase stay in view" {
  expect Player().press("1").contains("Somebody had to")
}
