import ./amount { unlimited }
import ./crowd { Range }
import ./fixtures { book, casebook_from, column_named, detail_of, span_of }

fn saved(story: Draft, casebook: Casebook = book) -> Text {
  write(casebook, Reading.new(casebook, story))
}

test "pins are saved around their words, whatever those are tagged with" {
  var story = markup.read(`{A: A grandfather who keeps} the books`)
  for (words, wording) in [
    ("grandfather", "aged 60 or older"),
    ("grandfather", "man"),
    ("keeps the books", "office worker"),
  ] {
    pins.add(edit story, span_of(story, words), detail_of(wording))
  }

  expect saved(story)
    == `{A: A {+gender: man}{+age: 60..}grandfather{/+age}{/+gender} who {+role: office worker}keeps} the books{/+role}`
  expect read(book, saved(story)) == story
}

fn expect_kept(casebook: Casebook, detail: Detail) {
  var story = markup.read("Jo")
  pins.add(edit story, story.whole(), detail)
  expect read(casebook, saved(story, casebook)) == story
}

test "every line of a hierarchy can be pinned and saved, however it's named" {
  awkward = casebook_from(
    """
      [a: \{b}\\]
      Sales
        one
          sales: desk
        \{x}\\: field
      IT
        c: c
        d: d
      it
        e: e
        f: f
      [n]
      ..: any
      """,
    "a: \{b}\\,n\nc,1",
  )
  for casebook in [book, awkward] {
    for column, described in casebook.phrases.columns {
      for term in described.terms { expect_kept(casebook, Detail { column, range: term.range }) }
    }
  }
}

test "any range of numbers can be pinned and saved" (one: u32, other: u32?) {
  high = if other is some(number) { Int(max(one, number)) } else { unlimited }
  expect_kept(book, Detail {
    column: column_named("age"),
    range: Range { low: min(one, other else one), high },
  })
}

test "a pin that the hierarchy has no meaning for is refused, with its line" {
  (label, meaning, message) = each(
    ("+rank", "major", "the hierarchy has no [rank] for this pin"),
    ("+role", "major", `the hierarchy has no role "major"`),
    ("+age", "old", "expected a whole number or a range like 10..19"),
  )
  expect read(book, "One\n\{{label}: {meaning}}two\nthree\{/{label}}") fails Mistake {
    line: 2,
    message,
  }
}

test "a pin that's written by hand is drawn in to its words" {
  expect saved(read(book, `{+Role:Clerk} Jo, {/+Role}{+age: 30}-{/+age}{+age: 40}{/+age}`))
    == ` {+role: clerk}Jo{/+role}, -`
}

test "a saved dismissal hides its detail from its source alone, and is saved again" {
  (text, counts) = each(
    (`{A: a {-A role: manager}manager{/-A role}} {B: manager}`, (120, 7)),
    (`{A: {-B department: Finance}in} {B: Finance{/-B department}}`, (18, 120)),
    (`{A: {-A age: 40–49}in her forties{/-A age}} {B: Jo}`, (63, 120)),
    (`{A: {-A role: not lawyer}not a lawyer{/-A role}} {B: Jo}`, (120, 120)),
  )
  found = fixtures.reading_of(text)
  expect (found.tallies[0].count, found.tallies[1].count) == counts
  expect found.tallies.sum(tally => tally.dismissed.size) == 1 and write(book, found) == text
}

test "a saved dismissal that matches nothing recognized is dropped" {
  (label, meaning, words, rest) = each(
    ("-A role", "lawyer", "manager", ""),
    ("-A rank", "manager", "manager", ""),
    ("-B role", "manager", "manager", ""),
    ("-", "manager", "manager", ""),
    ("-A role", "manager", "boss", ""),
    ("-A role", "manager", "manager here", ""),
    ("-A department", "Quality", "quality", " control"),
  )
  text = "\{A: \{{label}: {meaning}}{words}\{/{label}}{rest}}"
  found = fixtures.reading_of(text)
  expect found.tallies == fixtures.reading_of("\{A: {words}{rest}}").tallies
  expect write(book, found) == "\{A: {words}{rest}}"
}
