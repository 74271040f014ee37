// The counts in the title and the margin, and what's dropped when they don't fit.
import ../exercise
import ../keystrokes
import ./helpers { Player, title_of }

test "the margin counts down beside the details" {
  shown = Player().press("")
  expect shown.contains(
    ` A 63         │ "The recall was costed in March, then shelved," said a woman`
  )
  expect shown.contains(" A 13         │ who works in Finance.")
  expect shown.contains(" B 16›8       │ A technician at Riverside")
}

test "a crowded margin keeps its last counts" {
  shown = Player(`{A: female Downtown Finance accountant, 42, for 12 years}`).press("")
  expect shown.contains(" A 13›7›1›1!  │ female")
}

test "a margin with no room for every source keeps the smallest crowds" {
  expect Player(`{A: clerk} {B: lawyer} {C: lawyer}`).press("").contains(" B 3! C 3! +  │ clerk")
}

test "the title has each source's count for the whole draft" {
  expect Player().press("").lines()[0]
    == " Of 120 people,  A  could be 1!   B  could be 3!              7 untagged details"
  expect Player(`{A: lawyer} {B: chemist} {C: Jo}`).press("").lines()[0]
    == " Of 120 people,  A  3!   B  5   C  120"
}

// The phrases in turn, each about the next source.
fn sources(phrases: [Str]) -> Text {
  List.filled_by(phrases.size, at => "\{{Char(u8('A' + at))}: {phrases[at]}}").join(". ")
}

test "a narrow title drops its words before a count" {
  expect title_of(exercise.story, 60)
    == " Of 120 people,  A  1!   B  3!            7 untagged details"
}

test "a crowded title tightens, then leaves out the largest crowds and says so" {
  eight: List<Str> = ["she", "he", "Jo", "clerk", "driver", "Sales", "factory", "she he"]
  expect title_of(sources(eight) + " she", 80)
    == " A 63  B 57  C 120  D 14  E 9  F 9  G 73  H 0!                        1 untagged"
  expect title_of(sources(eight + ["Finance", "lawyer"]) + " she", 60)
    == " D 14  E 9  F 9  H 0!  I 18  J 3!   +4 more       1 untagged"
}

test "if the small crowds' counts don't all fit, their letters do" {
  expect title_of(sources(List.filled(26, "lawyer")) + " she", 60)
    == " Too few: ABCDEFGHIJKLMNOPQRSTUVWXYZ              1 untagged"
}

test "a doubt outlasts smaller crowds in the title, but loses its count before one that's too small" {
  doubt: List<Str> = ["not a lawyer"]
  expect title_of(sources(doubt + List.filled(10, "Sales") + ["lawyer"]), 60)
    == " A 117?  L 3!   +10 more"
  expect title_of(sources(List.filled(24, doubt[0]) + ["lawyer", "Jo"]), 60)
    == " Y 3!   In doubt: ABCDEFGHIJKLMNOPQRSTUVWX +1 more"
  expect title_of(sources(doubt + List.filled(25, "lawyer")), 60)
    == " Too few: BCDEFGHIJKLMNOPQRSTUVWXYZ In doubt: A"
}

table Sketch | text: Str | is_too_small: Bool {
  everyone   | "Jo"      | false
  just_five  | "chemist" | false
  only_three | "lawyer"  | true
  nobody     | "she he"  | true
}

type Sketches = List<Sketch> where it.size <= 26
type ExtraColumns = Int where 0 <= it <= 60

test "at any width, the title warns of just the crowds that are too small" (
  sketches: Sketches,
  extra: ExtraColumns,
  untagged: u8,
) {
  story = sources(sketches.map(sketch => sketch.text)) + " she".repeat(untagged)
  line = title_of(story, 60 + extra)
  expect not line.contains("…") and line.contains("{untagged} untagged") == (untagged > 0)

  var shown = 0
  words = line.replace("could be", "").words().list()
  for at, sketch in sketches {
    letter = "{Char(u8('A' + at))}"
    if words[0] == "Too" {
      expect words[2].contains(letter) == sketch.is_too_small
      shown += Int(sketch.is_too_small)
    } else if words.find(letter) is some(place) {
      expect words[place + 1] == ["120", "5", "3!", "0!"][Int(sketch)]
      shown += 1
    } else {
      expect not sketch.is_too_small
    }
  }

  expect line.contains("+{sketches.size - shown} more") == (shown < sketches.size)
}

// None stands for a source in doubt.
type Lineup = List<Sketch?> where it.size <= 26

test "at any width, the title has each source in doubt, beside each whose crowd is too small" (
  lineup: Lineup,
  extra: ExtraColumns,
  untagged: u8,
) {
  story = sources(lineup.map(sketch => sketch?.text else "not a lawyer")) + " she".repeat(untagged)
  line = title_of(story, 60 + extra)
  expect not line.contains("…")

  words = line.replace("could be", "").words().list()
  for at, sketch in lineup {
    letter = "{Char(u8('A' + at))}"
    is_listed = ["few:", "doubt:"].map(
      heading => words.find(heading) is some(place) and words[place + 1].contains(letter)
    )
    count = words.find(letter).map(place => words.get(place + 1) else "") else ""
    expect (is_listed[0] or count.ends_with("!")) == (sketch?.is_too_small else false)
    expect (is_listed[1] or count == "117?") == (sketch is none)
  }
}

test "however many sources share a row, its margin has the smallest count" (sketches: Sketches) {
  story = sources(sketches.map(sketch => sketch.text))
  margin =
    Player(story, (300, 20)).press("").lines()[1].cut_text("│").0.words().map(word => copy word)
  for (sketch, count) in [(Sketch.nobody, "0!"), (:only_three, "3!"), (:just_five, "5")] {
    at = sketches.find(sketch) else continue
    expect margin.find("{Char(u8('A' + at))}") is some(place)
      and margin.get(place + 1) is some(counts)
      and counts.ends_with(count)
    break
  }

  letters = margin.count(word => word[0] is 'A'..='Z')
  expect margin.has("+") == (letters < sketches.size)
}
