// How a quoted detail is shown, and how suggestions pass over a quotation.
import ../fixtures
import ../keystrokes { ctrl_end, delete }
import ./helpers { Player, crowd_panel, escape }

const ignored = `{A: "As a woman, I was ignored," said an accountant, 42.}`

test "a quoted detail is counted, and listed as quoted" {
  var player = Player(ignored, each((80, 24), (60, 20)))
  expect player.press("").contains("could be 1!") and player.press("").count("quoted") == 1

  listed = player.press("l")
  expect listed.contains(" 63 quoted gender: woman “woman”")
  expect listed.contains(" 7 role: accountant “accountant”")
    and listed.contains(" 1 age: 42 “, 42”")
}

test "a quotation can be typed in, tagged and dismissed from" {
  var player = Player(ignored)
  player.go_to("woman")
  expect player.press("iyoung {escape}").contains("quoted age: up to 39 “young”")
  expect player.press("-").contains("dismissed quoted gender: woman")
  expect player.press(" B").contains(" 63 quoted gender: woman “woman”")
}

// What's offered for `ignored`, and for drafts that say the same.
fn expect_offers_outside_quotation(shown: Str) {
  expect shown.contains("could be 1!")
  expect crowd_panel(shown)
    == "Broader phrases would fit 1 in middle age ← “, 42” 6 2 employee ← “accountant” 2"
      + " The deletion that helps most d age “, 42” 7"
}

test "no suggestion changes a quotation, wherever it ends and however it's tagged" {
  story = each(
    ignored,
    `"{A: As a woman, I was ignored}," said {A: an accountant, 42}.`,
    `{A: "As a woman, I was ignored.}` + "\n\n" + `{A: "So I left," said an accountant, 42.}`,
    `{A: "As a woman, I was ignored.}` + "\n\n" + `{A: The source is an accountant, 42.}`,
  )
  (key, words, count) =
    each(("1", "accountant, in middle age", 6), ("2", "employee, 42", 2), ("d", "accountant", 7))
  var player = Player(story)
  expect_offers_outside_quotation(player.press(""))
  expect player.press(key).contains("could be {count}")
  expect player.marked_up() == story.replace("accountant, 42", words)
}

test "no suggestion changes a quotation in curly marks" {
  story = `{A: “Nobody at Riverside would listen,” said a technician who is 34 years old.}`
  var player = Player(story)
  shown = player.press("")
  expect shown.contains("could be 1!") and not crowd_panel(shown).contains("Riverside")
  expect crowd_panel(shown).contains("1 in their thirties ← “34 years o… 5")
  expect player.press("1").contains("could be 5")
  expect player.marked_up() == story.replace("34 years old", "in their thirties")
}

test "no suggestion changes a pin's words in a quotation" {
  var player = Player(`{A: "I am a mother," said an accountant, 42.}`)
  expect player.press("").contains("could be 2!")
  expect_offers_outside_quotation(player.pin("mother", "gender", "woman"))
  expect player.press("l").contains(" 63 pinned quoted gender: woman “mother”")
}

test "a quotation is ordinary text once its marks are deleted, until that's undone" {
  var player = Player(ignored)
  _ = player.press(delete)
  player.go_to("\"")
  shown = player.press(delete)
  expect not shown.contains("quoted") and crowd_panel(shown).contains("person ← “woman” 2")
  expect_offers_outside_quotation(player.press("uu"))
}

test "single quotation marks protect nothing" {
  story = `{A: The source's 'woman of the year' award went to an accountant, 42.}`
  expect crowd_panel(Player(story).press("")).contains("person ← “woman” 2")
}

test "what's between two quotations isn't quoted" {
  var player = Player(`{A: "We knew," said an accountant, 42. "We all did."}`)
  shown = player.press("")
  expect shown.contains("could be 2!") and not shown.contains("quoted")
  expect crowd_panel(shown).ends_with("d age “, 42” 10")
  expect player.press("d").contains("could be 10")
  expect player.marked_up() == `{A: "We knew," said an accountant. "We all did."}`
}

test "if the best deletion is in a quotation, it's named as quoted, and d does nothing" {
  story = `{A: "As a lawyer, I was ignored," she said.}`
  var player = Player(story, (60, 20))
  shown = player.press("d")
  expect crowd_panel(shown).ends_with("Best: delete this by hand quoted role 63")
  expect not shown.contains("helps most") and player.marked_up() == story
}

test "a quoted deletion is ranked by all that its words give away" {
  (lead, count) = each(
    ("A colleague described the operator as", 31),
    ("A colleague described the supervisor at Hillcrest as", 7),
  )
  story = "\{A: {lead} \"in her forties.\"}"
  var player = Player(story, each((80, 24), (60, 20)))
  shown = player.press("d")
  expect crowd_panel(shown).ends_with("Best: delete this by hand quoted age {count}")
  expect player.marked_up() == story

  player.go_to("\"")
  expect player.press(" {ctrl_end}{delete}").contains("{count} of 120 fit")
}

test "on a tie, the deletion that the editor can make comes before a quoted one" {
  (story, line, expected) = each(
    (`{A: The "clerk" in Shipping spoke.}`, "department “in Shipping”", `{A: The "clerk" spoke.}`),
    (`{A: The clerk "in Shipping" spoke.}`, "role “clerk”", `{A: The "in Shipping" spoke.}`),
  )
  var player = Player(story)
  shown = player.press("")
  expect shown.contains("could be 2!")
  expect crowd_panel(shown).ends_with("The deletion that helps most d {line} 14")
  expect player.press("d").contains("14 of 120 fit") and player.marked_up() == expected
}

test "of two quoted deletions that tie, the more telling is named, and d does nothing" {
  story = `{A: The "clerk in Shipping" spoke.}`
  var player = Player(story)
  shown = player.press("")
  expect shown.contains("could be 2!")
  expect crowd_panel(shown)
    == "There's no broader phrase to offer. Best: delete this by hand quoted department 14"
  expect player.press("d") == shown and player.marked_up() == story
}
