import ./fixtures { book, plain_draft }
import ./hierarchy
import ./worlds { EndingWords }

// Lists each mention in the text, as its words and their meaning.
fn found(text: Str) -> Text {
  story = plain_draft(text)
  book.recognizer.mentions(story.cells)
    .map(mention => "{story.text(mention.span)} = {book.phrases.meaning(mention.detail)}")
    .join("; ")
}

fn recognizer_for(phrases: Str) -> Recognizer { Recognizer.new(hierarchy.read(phrases)) }

fn Recognizer.details(self, text: Str) -> List<Detail> {
  @mentions(plain_draft(text).cells).map(mention => mention.detail)
}

test "department, age and years of service are recognized" {
  expect found("A 42-year-old in Finance, there for twelve years")
    == "42-year-old = 42; in Finance = Finance; for twelve years = 12"
}

test "only whole words match" { expect found("the manual, a refinance, then shed") == "" }

test "a wording in capitals has to be in capitals" {
  expect found("it is in IT") == "in IT = IT"
  expect found("FINANCE") == "FINANCE = Finance"
}

test "the same words can give details in two columns" {
  expect found("in her forties") == "in her forties = 40–49; her = woman"
}

test "the longest wording wins within a column" {
  expect found("forty-two years old") == "forty-two years old = 42"
  expect found("more than 10 years of service") == "more than 10 years of service = 11 or more"
}

test "an age can be an aside, but a year isn't one" {
  expect found("Jo, 42, said") == ", 42, = 42"
  expect found("said Jo, 42.") == ", 42 = 42"
  expect found("on March 3, 2024, and then, 42 cans") == ""
}

test "a piece of a number isn't taken for the number" {
  expect found(
    each(
      "a 12 1/2-year veteran",
      ".5 years of service",
      "2,5 years of service",
      "sixty-five years of service",
      "not yet forty-five",
      "a hundred and twenty-year-old firm",
    )
  ) == ""
}

test "the end of a range isn't taken for the range" {
  expect found("15 to 25 years old") == "15 to 25 years old = 15–25"
}

test "a wording isn't matched across punctuation or paragraphs" {
  expect found("human. Resources") == "" and found("human\n\nresources") == ""
  expect found("human\nresources") == "human\nresources = Human Resources"
}

test "a denial turns a detail around" {
  expect found("not a manager") == "not a manager = not manager"
  expect found("isn’t in Sales") == "isn’t in Sales = not Sales"
  expect found("no longer at Riverside") == "no longer at Riverside = not Riverside"
  expect found("did not. A manager") == "manager = manager"
}

test "a comparison after \"no\" isn't read as its opposite" {
  expect found("no longer than 10 years at the company")
    == "no longer than 10 years at the company = up to 10"
  expect found("no less than a decade of service")
    == "no less than a decade of service = not up to 9"
}

test "a denial doesn't reach across a dash" {
  expect found("Scared or not {each("—", "–", "--", "-")} the lawyer spoke") == "lawyer = lawyer"
}

test "a hyphen can end a line, hang, or be doubled in a range" {
  expect found("forty-\ntwo years old") == "forty-\ntwo years old = 42"
  expect found("3-\n5 years of service") == "3-\n5 years of service = 3–5"
  expect found("3- to 5-year veteran") == "3- to 5-year veteran = 3–5"
  expect found("for 3--5 years") == "for 3--5 years = 3–5"
}

test "a wording's own dash can be typed in any way, or left out" {
  recognizer = recognizer_for("[team]\neast: Sales - East")
  expect recognizer.details("Sales{each(" - ", "—", "--", "-", " ")}East").size == 1
}

test "a pronoun isn't denied" {
  expect found("it wasn't her fault, and not his") == "her = woman; his = man"
}

test "every wording in the exercise is read as its own line, in its own form" {
  for column, described in book.phrases.columns {
    for term in described.terms {
      for wording in term.wordings {
        range = if wording.has_number() { Range { low: 33, high: 33 } } else { term.range }
        mentions = book.recognizer.mentions(plain_draft(wording.text.replace("#", "33")).cells)
        expect mentions
            .filter(each => each.detail.column == column)
            .map(each => (each.detail.range, each.form))
          == [(range, wording.form)]
      }
    }
  }
}

test "a dash, however it's typed, parts any two words as an em dash does" {
  dash = each(" - ", " – ", " -- ", "--", "---", "\n- ")
  for term in book.phrases.columns.flat_map(column => copy column.terms) {
    for wording in term.wordings {
      text = "not a {wording.text}".replace("#", "thirty three").replace("-", " ")
      parts = text.words().list()
      for at in 1..parts.size {
        halves = [parts[..at].join(" "), parts[at..].join(" ")]
        expect book.recognizer.details(halves.join(dash))
          == book.recognizer.details(halves.join("—"))
      }
    }
  }
}

test "every wording means the same after \"or not\" as it does alone" {
  lead = each("whether or not", "Believe it OR NOT", "like it or\nnot", "whether-or-not")
  article = each("", "a", "an", "the")
  for term in book.phrases.columns.flat_map(column => copy column.terms) {
    for wording in term.wordings {
      text = wording.text.replace("#", "33")
      expect book.recognizer.details("{lead} {article} {text}") == book.recognizer.details(text)
    }
  }
}

test "\"no\" turns around every comparison, in an amount or in a wording" {
  comparison = each("more", "older", "longer", "less", "fewer", "younger")
  recognizer =
    recognizer_for("[years]\n0..: for # years / # summers\n5..9: {comparison} than a decade")
  (start, end) = each(("for", "ten years"), ("", "ten summers"), ("", "a decade"))
  [plain] = recognizer.details("{start} {comparison} than {end}") else panic("one detail")
  [turned] = recognizer.details("{start} no {comparison} than {end}") else panic("one detail")
  for years in 0..20 {
    person = crowd.Person { facts: [years] }
    expect person.fits(plain) != person.fits(turned)
  }
}

// Each of the exercise's wordings that holds a number.
const numbered: List<Text> = book.phrases.columns
  .flat_map(column => copy column.terms)
  .flat_map(term => copy term.wordings)
  .filter(wording => wording.has_number())
  .map(wording => wording.text)

test "an ending opens a plain number in any wording, and is a part of the detail" {
  number = each("33", "thirty-three")
  ending = each(EndingWords.all)
  meaning = if ending.is_upward { "33 or more" } else { "up to 33" }
  for wording in numbered {
    for text in [
      wording.replace("#", "{number} {ending.text}"),
      wording.replace("#", number) + " {ending.text}",
    ] {
      expect found("Jo {text} left") == "{text} = {meaning}"
    }
  }
}

test "an ending that follows a number's \"year\" or \"years\" opens the number" {
  ending = each(EndingWords.all)
  meaning = if ending.is_upward { "33 or more" } else { "up to 33" }
  for (start, end) in [
    ("aged 33 years", ""),
    ("age thirty-three year", ""),
    (", 33 years", ","),
    ("33 years", " of service"),
    ("joined 33 years", " ago"),
  ] {
    text = "{start} {ending.text}{end}"
    expect found("Jo {text} left") == "{text} = {meaning}"
  }
}

test "a plus that's joined to a number opens it upward, in any wording" {
  number = each("33", "thirty-three") + each("+", "-plus", "-\nplus")
  for wording in numbered {
    text = wording.replace("#", number)
    expect found("Jo {text} left") == "{text} = 33 or more"
  }
}

test "words that aren't an ending add nothing, and nor does an ending after a range or a qualifier" {
  (number, ending) = each(
    ("33", each("and over", "and older", "or so", "plus", "+", ": or more", "— or more")),
    (each("about 33", "more than 33", "23 to 33", "between twenty-three and 33"), "or more"),
  )
  for wording in numbered {
    plain = found("Jo {wording.replace("#", number)} left")
    expect found("Jo {wording.replace("#", number)} {ending} left") == plain

    // In the middle of a wording, they keep it from being recognized.
    inside = found("Jo {wording.replace("#", "{number} {ending}")} left")
    expect inside == if wording.ends_with("#") { plain } else { "" }
  }
}

test "\"years\" adds nothing without an ending, or after a number that isn't plain" {
  expect found("aged 33 years{each("", " or so", ", or more")}") == "aged 33 = 33"
  expect found("aged about 33 years or older") == "aged about 33 = 32–34"
  expect found("{each("about", "23 to")} 33 years or more of service") == ""
}

test "an ending doesn't look past \"years old\"" {
  expect found("aged 50 years old or older") == "aged 50 = 50"
}

test "a wording can spell out an ending itself" {
  ending = each(" or older", " years or older", "+", "-plus")
  recognizer = recognizer_for("[age]\n0..: #{ending} crowd")
  expect recognizer.details("the 33{ending} crowd").map(detail => detail.range)
    == [Range { low: 33, high: amount.unlimited }]
}

type Tens = Int where 2 <= it <= 9
type Ones = Int where 1 <= it <= 9

// A way to write a number, and the whole years that it could mean.
data Numeral { text: Text, years: List<Int>, is_supported: Bool = false }

fn numerals(tens: Tens, ones: Ones) -> List<Numeral> {
  number = 10 * tens + ones
  round = ["twenty", "thirty", "forty", "fifty", "sixty", "seventy", "eighty", "ninety"][tens - 2]
  unit = ["one", "two", "three", "four", "five", "six", "seven", "eight", "nine"][ones - 1]
  [
    Numeral { text: "{number}", years: [number], is_supported: true },
    Numeral { text: "{round}-{unit}", years: [number], is_supported: true },
    Numeral { text: "{ones} to {number}", years: [ones, number], is_supported: true },
    Numeral { text: "{ones} or {number}", years: [ones, number], is_supported: true },
    Numeral { text: "{unit} or {round}-{unit}", years: [ones, number], is_supported: true },
    Numeral {
      text: "between {unit} and {round} {unit}",
      years: [ones, number],
      is_supported: true,
    },
    Numeral { text: "{tens}.{ones}", years: [tens] },
    Numeral { text: "{tens},{ones}", years: [tens] },
    Numeral { text: ".{ones}", years: [0] },
    Numeral { text: "{number} 1/{tens}", years: [number] },
    Numeral { text: "{unit} hundred {round}", years: [100 * ones + 10 * tens] },
    Numeral { text: "a thousand and {round}-{unit}", years: [1000 + number] },
  ]
}

test "a number is read as what it means, or not at all, whatever its line's range" (
  tens: Tens,
  ones: Ones,
  low: u8,
  width: u8,
) {
  high = Int(low) + width
  recognizer = recognizer_for("[age]\n{low}..{high}: aged # / # years old")
  for numeral in numerals(tens, ones) {
    for text in ["aged {numeral.text}", "{numeral.text} years old"] {
      details = recognizer.details(text)
      expect details.all(detail => numeral.years.all(years => detail.range.has(years)))
      if numeral.is_supported {
        expect details.size == Int(numeral.years.any(years => low <= years <= high))
      }
    }
  }
}

test "two rising numbers are one detail in any wording, however they're linked" (
  low: Ones,
  step: Tens,
) {
  link = each(" to ", " or ", " OR\n", "-or-", "-")
  for wording in numbered {
    text = wording.replace("#", "{20 + low}{link}{20 + low + step}")
    expect found("Jo {text} left") == "{text} = {20 + low}–{20 + low + step}"
  }
}

test "\"or\" between two numbers reads as \"to\" does, whatever is around them" {
  lead = each("", "about ", "between ", "more than ", "not ", "20 or ", "a hundred and ")
  (low, high) = each(("33", "34"), ("twenty-three", "thirty-four"), ("34", "33"), ("33", "33"))
  for tail in ["", "+", " or more", " years or older", " or 35", " 1/2", ".5"] {
    for wording in numbered {
      linked = ["or", "to"].map(link => {
        found("Jo {wording.replace("#", "{lead}{low} {link} {high}{tail}")} left")
      })

      expect linked[0].replace("{low} or {high}", "{low} to {high}") == linked[1]
    }
  }
}

test "any text can be searched" (before: Text, after: Text) {
  expect found("{before} . chemist . {after}").contains("chemist = chemist")
}
