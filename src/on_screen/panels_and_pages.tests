// The list of a source's details, the crowd that's left, and the pages that cover the story.
import ../keystrokes { down, end, tab }
import ./helpers { Player, crowd_panel, escape }

test "a window that's too small says so" {
  expect Player(size: (40, 10)).press("").contains("at least 60 by 20")
}

test "the panel lists each detail, its meaning and the count after it" {
  shown = Player().press(tab)
  expect shown.contains("Recognized about B") and shown.contains("3 of 120 fit: fewer than 5!")
  expect shown.contains(" 16 role: technician “technician”")
  expect shown.contains("  5 age: 30–39 “in his thirties”")
}

test "a list that's too long for the panel says so, and l shows all of it" {
  var player = Player("\{A: {"she ".repeat(11)}in Sales}")
  expect player.press("").contains("and 4 more: l lists them all")
  expect player.press(end).contains("department: Sales")

  listed = player.press("l")
  expect listed.count("gender: woman “she”") == 11 and listed.contains("“in Sales”")
  expect player.press(escape).contains("and 4 more")
}

test "every detail that was counted can be reached, in the smallest window" {
  ages = List.filled_by(60, step => "aged {20 + step}")
  var player = Player("\{A: {ages.join(" ")}}", (60, 20))
  var seen = player.press("l")
  for _ in ages { seen.add(player.press(down)) }
  expect ages.all(age => seen.contains("“{age}”"))
}

test "a crowd that's large enough is drawn, but isn't called safe" {
  shown = Player(`{A: a technician}`).press("")
  expect shown.contains("16 of 120 fit") and not shown.contains("!")
  expect shown.count("●") == 16 and shown.count("·") == 104
  expect shown.contains(
    "Only pins and recognized details count. A reader may know more than the roster."
  )
  expect crowd_panel(shown).contains("That's only what was recognized, and any pins.")
}

test "a crowd of nobody is a warning" {
  shown = Player(`{A: in Sales and in Legal}`).press("")
  expect shown.contains("0 of 120 fit: details conflict!") and shown.contains("could be 0!")
}

test "r shows just the people who fit" {
  shown = Player().press("{tab}r")
  expect shown.contains("Who could be B?") and shown.count("technician") == 3
  expect Player("No tags").press("r").contains("The roster")
}

test "? shows the keys, and q there only goes back" {
  var player = Player()
  shown = player.press("?")
  expect shown.contains("Go to the next source")
  expect shown.contains("+             Pin") and shown.contains("-             Dismiss")
  expect player.press("q").contains("Quillfeather") and not player.session.has_quit()
}
