// Numbers that have an ending, or are linked to another.
import ../fixtures { column_named }
import ./helpers { Player, crowd_panel }

test "\"years or older\" is counted and listed with its number" {
  var player = Player(`{A: A supervisor aged 50 years or older spoke.}`)
  expect player.press("").contains("could be 5")
  expect player.press("l").contains("5 age: 50 or more “aged 50 years or older”")
}

test "two numbers with \"or\" are counted, broadened and deleted as one range" {
  var player = Player(`{A: An accountant aged 41 or 42 spoke.}`)
  shown = player.press("")
  expect shown.contains("could be 2!")
  expect crowd_panel(shown).contains("1 in their forties ← “aged 41 or … 5")
  expect crowd_panel(shown).ends_with("d age “aged 41 or 42” 10")
  expect player.press("1").contains("5 of 120 fit")
  expect player.marked_up() == `{A: An accountant in their forties spoke.}`
  expect player.press("ud").contains("10 of 120 fit")
  expect player.marked_up() == `{A: An accountant spoke.}`
}

test "two numbers with \"or\" are one range at the start of a wording" {
  var player = Player(`{A: The accountant has 11 or 12 years of service.}`)
  expect player.press("").contains("4 years of service: 11–12")

  service = column_named("years of service")
  expect player.screen.app.advice?.broader.first_where(each => each.column == service)?.count == 7
  key = player.screen.app.advice?.broader.find_where(each => each.column == service)
    else panic("it's there")
  expect player.press("{key + 1}").contains("7 of 120 fit")
  expect player.marked_up() == `{A: The accountant has ten to nineteen years of service.}`
}

test "a third number after \"or\" isn't a part of the range, and is left behind" {
  var player = Player(`{A: An accountant aged 41 or 42 or 43 spoke.}`)
  shown = player.press("")
  expect shown.contains("could be 2!") and shown.contains("2 age: 41–42 “aged 41 or 42”")
  expect crowd_panel(shown).contains("1 in their forties ← “aged 41 or … 5")
  expect player.press("1").contains("5 of 120 fit")
  expect player.marked_up() == `{A: An accountant in their forties or 43 spoke.}`
}
