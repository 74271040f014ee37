import ./exercise
import ./fixtures { casebook_from }
import ./keystrokes { ctrl_end, delete, end, tab }
import ./on_screen/helpers { Player, crowd_panel, escape }

test "\"years or older\" is counted and listed with its number" {
  var player = Player(`{A: A supervisor aged 50 years or older spoke.}`)
  expect player.press("").contains("could be 5")
  expect player.press("l").contains("5 age: 50 or more “aged 50 years or older”")
}

test "a number takes a broader phrase, and the count is the one that was promised" {
  var player = Player(`{A: a 42-year-old accountant}`)
  expect player.press("").contains("│ 1 fortysomething ← “42-year-old”   5 │")
  expect player.press("1").contains("5 of 120 fit")
  expect player.marked_up() == `{A: a fortysomething accountant}`
  expect not player.press("1d").contains("Broader phrases")
  expect player.press("u").contains("2 of 120 fit")
}

test "d makes the deletion that helps most" {
  var player = Player(`{A: a 42-year-old accountant} {B: a clerk}`)
  expect player.press("").contains("│ d age “42-year-old”               10 │")
  expect player.press("d").contains("Changed 1 place. A could now be 10.")
  expect player.marked_up() == `{A: an accountant} {B: a clerk}`
}

test "the deletion shown is the best even if another detail has a word of its column" {
  var player = Player(`{A: A lawyer and long-serving employee at headquarters said so.}`)
  expect player.press("").contains("│ d role “lawyer”                   23 │")
  expect player.press("d").contains("23 of 120 fit")
}

test "each suggestion's line has the count that its key leads to" {
  key = each("1", "2", "3", "4", "5", "d")
  var player = Player()
  line = player.press("").lines().first_where(each => each.contains("││ {key} "))
    else panic("the practice story has five broader phrases")
  count = line.trim_suffix("│").words().last() else panic("it ends with a count")
  expect player.press(key).contains("╭ {count} of 120 fit")
}

test "if the best deletion can't be made, it's named, and a worse one isn't offered" {
  // Without the cook, "night" and "shift" join, and so do "night" and an ellipsis.
  casebook = casebook_from(
    "[role]\na: cook\nb: baker\n[hours]\nc: night shift / night …\nd: days\n[site]\ne: east\nf: west",
    "role,hours,site\na,d,e\na,d,f\nb,d,e\nb,d,e\nb,c,e",
  )
  var player = Player(`{A: east night cook shift}`, (60, 20), casebook)
  shown = player.press("d")
  expect shown.contains("│ Best: delete this by hand  │")
  expect shown.contains("│ role                     4 │")
  expect not shown.contains("helps most") and player.marked_up() == `{A: east night cook shift}`
}

test "the suggestions follow the source and the typing" {
  var player = Player(`{A: a lawyer} {B: a chemist}`)
  expect player.press("").contains("1 office worker")
  expect not player.press(tab).contains("Broader phrases")
  expect player.press("{end}i in Legal").contains("Press Esc to see suggestions")
  expect player.press(escape).contains("d department “in Legal”")
}

test "the rows after a changed phrase stay in view" {
  expect Player().press("1").contains("Somebody had to")
}

const ignored = `{A: "As a woman, I was ignored," said an accountant, 42.}`

test "a quoted detail is counted, and listed as quoted" {
  var player = Player(ignored, each((80, 24), (60, 20)))
  expect player.press("").contains("could be 1!") and player.press("").count("quoted") == 1

  listed = player.press("l")
  expect listed.contains(" 63 quoted gender: woman “woman”")
  expect listed.contains(" 7 role: accountant “accountant”")
    and listed.contains(" 1 age: 42 “, 42”")
}

test "a quotation can be typed in, tagged and dismissed from" {
  var player = Player(ignored)
  player.go_to("woman")
  expect player.press("iyoung {escape}").contains("quoted age: up to 39 “young”")
  expect player.press("-").contains("dismissed quoted gender: woman")
  expect player.press(" B").contains(" 63 quoted gender: woman “woman”")
}

// What's offered for `ignored`, and for drafts that say the same.
fn expect_offers_outside_quotation(shown: Str) {
  expect shown.contains("could be 1!")
  expect crowd_panel(shown)
    == "Broader phrases would fit 1 in middle age ← “, 42” 6 2 employee ← “accountant” 2"
      + " The deletion that helps most d age “, 42” 7"
}

test "no suggestion changes a quotation, wherever it ends and however it's tagged" {
  story = each(
    ignored,
    `"{A: As a woman, I was ignored}," said {A: an accountant, 42}.`,
    `{A: "As a woman, I was ignored.}` + "\n\n" + `{A: "So I left," said an accountant, 42.}`,
    `{A: "As a woman, I was ignored.}` + "\n\n" + `{A: The source is an accountant, 42.}`,
  )
  (key, words, count) =
    each(("1", "accountant, in middle age", 6), ("2", "employee, 42", 2), ("d", "accountant", 7))
  var player = Player(story)
  expect_offers_outside_quotation(player.press(""))
  expect player.press(key).contains("could be {count}")
  expect player.marked_up() == story.replace("accountant, 42", words)
}

test "nor one in curly marks" {
  story = `{A: “Nobody at Riverside would listen,” said a technician who is 34 years old.}`
  var player = Player(story)
  shown = player.press("")
  expect shown.contains("could be 1!") and not crowd_panel(shown).contains("Riverside")
  expect crowd_panel(shown).contains("1 in their thirties ← “34 years o… 5")
  expect player.press("1").contains("could be 5")
  expect player.marked_up() == story.replace("34 years old", "in their thirties")
}

test "nor a pin in one" {
  var player = Player(`{A: "I am a mother," said an accountant, 42.}`)
  expect player.press("").contains("could be 2!")
  expect_offers_outside_quotation(player.pin("mother", "gender", "woman"))
  expect player.press("l").contains(" 63 pinned quoted gender: woman “mother”")
}

test "a quotation is ordinary text once its marks are deleted, until that's undone" {
  var player = Player(ignored)
  _ = player.press(delete)
  player.go_to("\"")
  shown = player.press(delete)
  expect not shown.contains("quoted") and crowd_panel(shown).contains("person ← “woman” 2")
  expect_offers_outside_quotation(player.press("uu"))
}

test "single marks protect nothing" {
  story = `{A: The source's 'woman of the year' award went to an accountant, 42.}`
  expect crowd_panel(Player(story).press("")).contains("person ← “woman” 2")
}

test "what's between two quotations isn't quoted" {
  var player = Player(`{A: "We knew," said an accountant, 42. "We all did."}`)
  shown = player.press("")
  expect shown.contains("could be 2!") and not shown.contains("quoted")
  expect crowd_panel(shown).ends_with("d age “, 42” 10")
  expect player.press("d").contains("could be 10")
  expect player.marked_up() == `{A: "We knew," said an accountant. "We all did."}`
}

test "if the best deletion is in a quotation, it's named as quoted, and d does nothing" {
  story = `{A: "As a lawyer, I was ignored," she said.}`
  var player = Player(story, (60, 20))
  shown = player.press("d")
  expect crowd_panel(shown).ends_with("Best: delete this by hand quoted role 63")
  expect not shown.contains("helps most") and player.marked_up() == story
}

test "a quoted deletion is ranked by all that its words give away" {
  (lead, count) = each(
    ("A colleague described the operator as", 31),
    ("A colleague described the supervisor at Hillcrest as", 7),
  )
  story = "\{A: {lead} \"in her forties.\"}"
  var player = Player(story, each((80, 24), (60, 20)))
  shown = player.press("d")
  expect crowd_panel(shown).ends_with("Best: delete this by hand quoted age {count}")
  expect player.marked_up() == story

  player.go_to("\"")
  expect player.press(" {ctrl_end}{delete}").contains("{count} of 120 fit")
}

test "a suggestion leaves names alone, and still mends a real article" {
  byline = "By Nguyen Van An\n\n"
  (story, key, expected) = each(
    (
      `{A: The accountant, 42, told Ms. An she would quit.}`,
      "3",
      `{A: The accountant, 42, told Ms. An they would quit.}`,
    ),
    (byline + `{A: She is an accountant, 42.}`, "3", byline + `{A: They is an accountant, 42.}`),
    (`{A: The Xi'an Legal clerk spoke.}`, "1", `{A: The Xi'an back-office clerk spoke.}`),
    (`{A: A former Ping An lawyer spoke.}`, "d", `{A: A former Ping An spoke.}`),
    (
      `{A: A lawyer spoke. So did a lawyer.}`,
      "1",
      `{A: An office worker spoke. So did an office worker.}`,
    ),
  )
  var player = Player(story)
  _ = player.press(key)
  expect player.marked_up() == expected
}

test "two numbers with \"or\" are counted, broadened and deleted as one range" {
  var player = Player(`{A: An accountant aged 41 or 42 spoke.}`)
  shown = player.press("")
  expect shown.contains("could be 2!")
  expect crowd_panel(shown).contains("1 in their forties ← “aged 41 or … 5")
  expect crowd_panel(shown).ends_with("d age “aged 41 or 42” 10")
  expect player.press("1").contains("5 of 120 fit")
  expect player.marked_up() == `{A: An accountant in their forties spoke.}`
  expect player.press("ud").contains("10 of 120 fit")
  expect player.marked_up() == `{A: An accountant spoke.}`
}

test "so are they at the start of a wording" {
  var player = Player(`{A: The accountant has 11 or 12 years of service.}`)
  expect player.press("").contains("4 years of service: 11–12")
  expect player.screen.app.advice?.broader.first_where(each => each.column == 5)?.count == 7
  key = player.screen.app.advice?.broader.find_where(each => each.column == 5)
    else panic("it's there")
  expect player.press("{key + 1}").contains("7 of 120 fit")
  expect player.marked_up() == `{A: The accountant has ten to nineteen years of service.}`
}

test "on a tie, the deletion that the editor can make comes before a quoted one" {
  (story, line, expected) = each(
    (`{A: The "clerk" in Shipping spoke.}`, "department “in Shipping”", `{A: The "clerk" spoke.}`),
    (`{A: The clerk "in Shipping" spoke.}`, "role “clerk”", `{A: The "in Shipping" spoke.}`),
  )
  var player = Player(story)
  shown = player.press("")
  expect shown.contains("could be 2!")
  expect crowd_panel(shown).ends_with("The deletion that helps most d {line} 14")
  expect player.press("d").contains("14 of 120 fit") and player.marked_up() == expected
}

test "of two quoted deletions that tie, the more telling is named, and d does nothing" {
  story = `{A: The "clerk in Shipping" spoke.}`
  var player = Player(story)
  shown = player.press("")
  expect shown.contains("could be 2!")
  expect crowd_panel(shown)
    == "There's no broader phrase to offer. Best: delete this by hand quoted department 14"
  expect player.press("d") == shown and player.marked_up() == story
}

test "if no one deletion helps, d makes a start, and the next one is offered" {
  var player = Player(`{A: A lawyer in Sales and a driver in Legal spoke.}`)
  shown = player.press("")
  expect shown.contains("could be 0!")
  expect crowd_panel(shown).contains("No one deletion helps. Start with d department ×2 ")
    and crowd_panel(shown).ends_with(" 0")

  after = player.press("d")
  expect after.contains("could be 0!") and player.marked_up() == `{A: A lawyer and a driver spoke.}`
  expect crowd_panel(after).ends_with("d role ×2 “lawyer” “driver” 120")
}

test "if even the whole roster is too small a crowd, the panel says that there's nothing to offer" {
  story = `{A: Jo spoke.}`
  var player = Player(story, casebook: casebook_from(exercise.hierarchy, exercise.roster, 121))
  shown = player.press("")
  expect shown.contains("120 of 120 fit: fewer than 121!")
  expect crowd_panel(shown) == "There's no broader phrase to offer. There's no deletion to offer."
  expect player.press(each("1", "d")) == shown and player.marked_up() == story
}

test "a third number after \"or\" isn't a part of the range, and is left behind" {
  var player = Player(`{A: An accountant aged 41 or 42 or 43 spoke.}`)
  shown = player.press("")
  expect shown.contains("could be 2!") and shown.contains("2 age: 41–42 “aged 41 or 42”")
  expect crowd_panel(shown).contains("1 in their forties ← “aged 41 or … 5")
  expect player.press("1").contains("5 of 120 fit")
  expect player.marked_up() == `{A: An accountant in their forties or 43 spoke.}`
}
