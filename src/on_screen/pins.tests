// Pinning a meaning to words, and how a pin follows edits.
import ../fixtures { casebook_from, column_named, pin }
import ../keystrokes { backspace, delete, down, end, enter, page_down, paste }
import ./helpers { Player, crowd_panel, escape }

fn accountant(words: Str) -> Text { pin("role", "accountant", words) }

const mother = `{A: The source, a mother of two who keeps the books, has worked there since 2015.}`

fn pin_mother(edit player: Player) -> List<Text> {
  [
    player.pin("mother", "gender", "woman"),
    player.pin("keeps the books", "role", "accountant"),
    player.pin("since 2015", "years of service", "12"),
  ]
}

test "+ pins a meaning, which is counted and listed, and is one step to undo" {
  var player = Player(mother, each((80, 24), (60, 20)))
  expect player.press("").contains("could be 120")
  expect pin_mother(edit player).map(shown => copy shown.lines()[0].cut_text("could be ").1 else "")
    == ["63", "7", "3!"]
  expect player.press("").count(" pinned ") == 3 and player.screen.app.has_unsaved_changes()

  listed = player.press("l")
  expect listed.contains("63 pinned gender: woman “mother”")
  expect listed.contains("7 pinned role: accountant “keeps the books”")
  expect listed.contains("3 pinned years of service: 12 “since 2015”")
  expect player.press("{escape}u").contains("could be 7") and player.press("y").contains("be 3!")
  _ = player.press("uuu")
  expect player.marked_up() == mother and not player.screen.app.has_unsaved_changes()
}

test "a pin's broader phrase is recognized in its place" {
  var player = Player(mother)
  _ = pin_mother(edit player)
  shown = crowd_panel(player.press(""))
  expect shown.contains("d years of service “since 2015” 7")

  offered = copy player.screen.app.advice else panic("the crowd is too small")
  at = offered.broader.find_where(each => each.column == column_named("years of service"))
    else panic("it's offered")
  expect offered.broader[at].count == 6 and player.press("{at + 1}").contains("could be 6")
  expect player.marked_up().ends_with("has worked there for ten to nineteen years.}")
  expect player.press("l").contains(" 6 years of service: 10–19 “for ten to nineteen years”")

  _ = player.press(escape)
  player.go_to("books")
  expect player.press("icompany's ").contains("could be 6")
}

const grandfather = `{A: A grandfather in Finance spoke.}`

test "words can be pinned in each column, and pinning one again replaces its pin" {
  var player = Player(grandfather, (60, 20))
  expect player.press("").contains("could be 18")
  expect player.pin("grandfather", "gender", "man").contains("could be 5")
  expect player.pin("grandfather", "age", "60..").contains("could be 1!")
  expect player.pin("grandfather", "age", "40..").contains("could be 4!")
  expect player.press("").count(" pinned ") == 2
}

test "a bad number is refused with the reason, and can be mended or canceled" {
  (typed, reason) = each(
    ("60..40", "a range begins with its lower number"),
    (each("old", "", "-5", "4.5", "1..2..3"), "expected a whole number or a range like 10..19"),
  )
  var player = Player(grandfather, (60, 20))
  expect player.pin("grandfather", "age", typed).contains("Not pinned: {reason}")
  expect player.marked_up() == grandfather
  if each(true, false) {
    expect player.press("{backspace.repeat(typed.size)}..39{enter}")
      .contains("pinned age: up to 39")
  } else {
    expect player.press("{escape}u").contains("nothing to undo")
  }
}

test "Esc cancels either menu, and letters aren't commands in one" {
  var player = Player(grandfather)
  before = player.press("w")
  expect player.press("+{each("", enter)}xBq{escape}") == before
}

test "a pin that would share only some words with another is refused" {
  var player = Player("\{A: Jo {accountant("keeps books")} here}", (60, 20))
  player.go_to(each("keeps", "Jo keeps", "books here", "Jo keeps books here"))
  expect player.press("+").contains("Another pin shares only some of these words: “keeps books”")

  var other = Player(grandfather)
  _ = other.pin("grandfather", "gender", "man")
  other.go_to("grandfather in")
  expect other.press("+").contains("shares only some") and other.screen.menu is none
}

test "a pin is on words, and not the punctuation beside them" {
  expect Player(each("", ". Jo")).press("+").contains("There's no word here to pin.")

  var player = Player(`"Jo."`)
  expect player.press(" {end}+{enter}{enter}")
    .contains("It won't be counted until its words are tagged.")
  expect player.marked_up() == `"{+department: corporate}Jo{/+department}."`
}

test "the last of many columns and values can be pinned in the smallest window" {
  names = List.filled_by(50, at => "{"long ".repeat(12)}name{at}")
  values = names.map(name => "  {name}: {name}\n").join("")
  casebook = casebook_from(
    names.map(name => "[{name}]\nanyone\n{values}").join(""),
    "{names.join(",")}\n".repeat(2),
  )
  var player = Player(`{A: Jo}`, (60, 20), casebook)
  last = each(end, page_down.repeat(20), down.repeat(50))
  expect player.press("+{last}").contains("name49")
    and player.press("{enter}{last}").contains("name49")
  _ = player.press(enter)
  expect player.marked_up() == "\{A: {pin(names[49], names[49], "Jo")}}"
}

test "- removes a pin, and asks which if there are several" {
  var player = Player(grandfather, (60, 20))
  _ = player.pin("grandfather", "gender", "man")
  before = player.pin("grandfather", "age", "40..")
  expect player.press("-").contains("Remove the pinned gender: man “grandfather”")
  expect player.press(escape) == before and player.press("-").contains("Which one?")
  expect player.choose("Remove the pinned age: 40 or more “grandfather”").contains("could be 5")
  expect player.press("-").contains("could be 18") and player.marked_up() == grandfather
}

test "text that's typed or pasted inside a pin joins it, and text at its ends doesn't" {
  (keys, expected) = each(
    ("wwicompany's ", accountant("keeps the company's books")),
    ("ww" + paste("big\nold "), accountant("keeps the big\nold books")),
    ("iJo ", "Jo " + accountant("keeps the books")),
    ("{end}i well", accountant("keeps the books") + " well"),
  )
  var player = Player("\{A: {accountant("keeps the books")}}")
  expect player.press(keys).contains("10 of 120 fit") and player.marked_up() == "\{A: {expected}}"
}

test "a pin is on whole words, even while letters are typed onto it" {
  var player = Player("\{A: {accountant("count")}}")
  expect player.press("iac{end}s{escape}l").contains("pinned role: accountant “accounts”")
}

test "a pin goes when the last of its words does" {
  var player = Player("\{A: Jo {accountant("keeps, books")}.}")
  expect player.press("w {delete}").contains("10 of 120 fit")
  expect player.marked_up() == "\{A: Jo , {accountant("books")}.}"
  expect player.press("w {delete}").contains("120 of 120 fit")
  expect player.marked_up() == `{A: Jo , .}`
  expect player.press("u").contains("10 of 120 fit")
}

test "retagging or untagging keeps a pin" {
  var player = Player("\{A: {accountant("Jo")}}")
  expect player.press(" B").lines()[0] == " Of 120 people,  B  could be 10"
  expect player.press("x").contains("1 untagged") and player.marked_up() == accountant("Jo")
}
