// Tagging and untagging a sentence, a selection or a passage.
import extra/term_ui as ui
import ../fixtures { Phrase, Speaker }
import ../keystrokes { end, home }
import ./helpers { Player }

test "a capital letter tags the sentence, and its details are counted" {
  var player = Player("A clerk in Legal spoke. A driver left.")
  expect player.press("").contains("No source yet")
  expect player.press("C").contains("2 of 120 fit")
  expect player.marked_up() == `{C: A clerk in Legal spoke.} A driver left.`
}

test "tagging a sentence leaves another source's words, and says whose they are" {
  story = `A woman in Finance told {B: a lawyer who is 64 years old} about it.`
  var player = Player(story, (60, 20))
  shown = player.press("wA")
  expect shown.lines()[0] == " Of 120 people,  A  could be 13   B  could be 1!"
  expect shown.contains("Words tagged B stay so. A selection can retag them.")
  expect player.marked_up()
    == `{A: A woman in Finance told} {B: a lawyer who is 64 years old} {A: about it.}`

  _ = player.press("u")
  expect player.marked_up() == story
}

test "only a selection retags a sentence that's all another source's" {
  story = each(`{B: A lawyer spoke.}`, `"{B: A lawyer} {B: spoke}."`)
  var player = Player(story)
  expect player.press("A").contains("Words tagged B stay so. A selection can retag them.")
  expect player.marked_up() == story and player.press("u").contains("nothing to undo")
  expect player.press(" {end}A").lines()[0] == " Of 120 people,  A  could be 3!"
}

test "a sentence's tag stays off the comma of another source's aside" {
  var player = Player(`A woman told {B: Jo, 42}, about it.`)
  expect player.press("A").lines()[0].starts_with(" Of 120 people,  A  could be 63 ")
}

test "a letter with no selection takes no word or detail from another source, and names each" (
  parts: List<(Phrase, Speaker)>,
  words_in: u8,
) {
  letter = each("A", "C")
  var player = Player(fixtures.marked_up(parts.first_items(12)))
  before = copy player.screen.app.reading
  shown = player.press("w".repeat(words_in % 16) + letter)
  after = player.screen.app.reading
  for at, cell in before.story.cells {
    if cell.source is not none or not cell.char.is_space() {
      expect after.story.cells[at].source == (cell.source else letter[0])
    }
  }

  others = before.tallies.filter(tally => tally.source != letter[0])
  expect others.all(tally => after.tallies.has(tally))
  names = others.map(tally => "{Char(tally.source)}").join(", ")
  expect shown.contains("Words tagged {names}") == not others.is_empty()
}

test "a selection is shown, and then tagged or untagged" {
  var player = Player("said a clerk about her manager")
  _ = player.press("w w")
  expect ui.highlighted_text(player.frame()) == "a clerk"
  _ = player.press("wwwA")
  expect player.marked_up() == `said {A: a clerk about her manager}`
  _ = player.press(" x")
  expect player.marked_up() == `said {A: a clerk about her }manager`
  expect player.press("bx").contains("No source yet")
}

test "undo and redo bring back tags and counts" {
  var player = Player("A clerk.")
  expect player.press("AA {end}Bu").contains("Recognized about A")
  expect player.press("u").contains("No source yet")
  expect player.press("u").contains("nothing to undo")
  expect player.press("yy").contains("Recognized about B")
  expect player.press("u {home}Cy").contains("nothing to redo")
}

test "there's nothing to tag in an empty draft" {
  expect Player("").press("A").contains("no sentence here")
  expect Player("").press(" A").contains("No source yet")
}

test "x says so if there's no tag to remove" {
  expect Player("A clerk.").press("x").contains("There's no tag here to remove.")
}
