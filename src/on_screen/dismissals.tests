// Dismissing a detail, and when a dismissal ends.
import ../fixtures { pin }
import ../keystrokes { backspace, ctrl_end, ctrl_home, delete, enter, right }
import ./helpers { Player, escape }

const complaint = `{A: An accountant said that her manager ignored concerns about quality.}`

// The same, with its two misread details dismissed.
const dismissed: Text = complaint
  .replace("manager", `{-A role: manager}manager{/-A role}`)
  .replace("quality", `{-A department: Quality}quality{/-A department}`)

test "- dismisses a detail or brings it back, and is one step to undo" {
  var player = Player(complaint, each((80, 24), (60, 20)))
  expect player.press("").contains("could be 0!")
  expect player.press("nnn-n-").contains("could be 7") and player.marked_up() == dismissed
  expect player.screen.app.has_unsaved_changes()
  expect player.press("p-").contains("could be 0!") and player.press("u").contains("could be 7")
  expect player.press("u").count("dismissed") == 1 and player.press("y").count("dismissed") == 2
}

test "a dismissed detail isn't counted, but it's listed, and n and p stop at it" {
  var player = Player(dismissed, each((80, 24), (60, 20)))
  expect player.press("").contains("could be 7") and player.press("").count("dismissed") == 2
  expect player.press("nnn").contains("›dismissed role: manager")
  expect player.press("n").contains("›dismissed department:")
  expect player.press("pl").contains("›dismissed role: manager “manager”")
  expect player.press("").contains(" dismissed department: Quality “quality”")
}

test "a dismissed denial raises no doubt, and its words can be pinned" {
  var player = Player(`{A: Why didn't the lawyer speak?}`)
  expect player.press("").contains("could be 117?")
  expect player.press("n-").lines()[0] == " Of 120 people,  A  could be 120"
  expect player.pin("lawyer", "role", "lawyer").contains("could be 3!")
  expect player.press("d").contains("could be 120")
}

test "- asks which detail and which source, and hides that one alone" {
  (line, counts) = each(
    ("Dismiss A's age: 40–49 “in her forties”", [63, 29]),
    ("Dismiss B's age: 40–49 “in her forties”", [17, 120]),
    ("Dismiss A's gender: woman “her”", [29, 29]),
  )
  var player = Player(`{A: in her} {B: forties}`)
  expect player.press("w-").count("Dismiss") == 3
  expect player.choose(line).contains("dismissed")
  expect player.screen.app.reading.tallies.map(tally => tally.count) == counts
  expect player.press("-").contains(line.replace("Dismiss", "Bring back"))
}

test "- says so if there's no tagged detail or pin" {
  story = each("", "clerk", `{A: Jo, a clerk}`)
  var player = Player(story)
  expect player.press("-").contains("There's no tagged detail or pin here.")
  expect player.marked_up() == story

  var untagged = Player(pin("role", "accountant", "Jo"))
  _ = untagged.press("-")
  expect untagged.marked_up() == "Jo"
}

// The title after some keys, which are pressed with the cursor on the dismissed "manager".
fn title_after(keys: Str) -> Text {
  var player = Player(dismissed)
  player.go_to("manager")
  copy player.press(keys).lines()[0]
}

test "edits elsewhere leave a dismissal be" {
  keys = each(
    "{ctrl_home}iLater, ",
    "inew ",
    "icompany's ",
    "w {delete}",
    "{right.repeat(7)}i, Jo,",
    " A",
    "w A",
    "w x",
    "+{enter}{enter}",
  )
  expect title_after(keys) == " Of 120 people,  A  could be 7"
}

test "a dismissal doesn't cover the same words elsewhere" {
  expect title_after("{ctrl_end}i The manager spoke.").ends_with("could be 0!")
}

test "a dismissal ends when its words are changed, retagged or read differently" {
  expect title_after(" {delete}ilawyer").ends_with("could be 0!")
  expect title_after(" B") == " Of 120 people,  A  could be 7   B  could be 7"

  var player = Player(dismissed)
  player.go_to("manager")
  expect player.press("inot a {escape}l").contains("7 role: not manager “not a manager”")
}

test "putting a dismissal's words back doesn't bring it back, but undo does" {
  keys = each(
    "{right.repeat(7)}is{backspace}",
    "{right.repeat(7)}i{backspace}r",
    "{right}i {backspace}",
    "ix{backspace}",
    "ix{escape}b{right}i ",
    "inot {backspace.repeat(4)}",
    " B A",
    " x A",
  )
  expect title_after(keys).ends_with("could be 0!")
  expect title_after("{keys}{escape}uu").ends_with("could be 7")
}

test "a dismissal that has ended isn't saved, and leaves no step to undo" {
  var player = Player(`{A: {-A role: manager}manager{/-A role}}`)
  _ = player.press(" B B")
  expect player.marked_up() == `{B: manager}` and player.press("u").contains("dismissed")
  expect not player.screen.app.has_unsaved_changes()
}
