import unicode
import ./fixtures { Speaker }
import ./markup

// Replaces each passage that's tagged B.
fn rewritten(marked_up: Str, wording: Str) -> Text {
  story = markup.read(marked_up)
  var replacements = List<Replacement>(), start = 0
  for passage in story.cells.chunks_by(cell => cell.source) {
    end = start + passage.size
    if passage[0].source == 'B' {
      replacements.push(Replacement { span: Span { start, end }, wording })
    }

    start = end
  }

  output = apply(story, replacements, 'B')
  output.text(output.whole())
}

test "each phrase is replaced, with a capital where a sentence begins" {
  expect rewritten(`{B: She} left, and {B: she} ran. "{B: She} did."`, "they")
    == `They left, and they ran. "They did."`
  expect rewritten(`the {B: Finance} clerk`, "back-office") == "the back-office clerk"
}

test "a and an follow the next word" {
  expect rewritten(`An {B: analyst} met an {B: analyst}`, "worker") == "A worker met a worker"
  expect rewritten(`A {B: clerk}`, "hourly worker") == "An hourly worker"
  expect rewritten(`a {B: 42-year-old} accountant`, "") == "an accountant"
  expect rewritten(`the Plant A {B: clerk}`, "employee") == "the Plant A employee"
  expect rewritten(`an {B: analyst}`, "union member") == "a union member"
}

test "a deletion leaves no spare space" {
  expect rewritten(`a clerk {B: in Sales} said`, "") == "a clerk said"
  expect rewritten(`a clerk {B: in Sales}.`, "") == "a clerk."
  expect rewritten(`Jo{B: , 42,} said`, "") == "Jo said"
  expect rewritten(`{B: Finance} clerks left`, "") == "Clerks left"
  expect rewritten(`{B: she}`, "") == ""
}

test "a deletion doesn't take the space after a quotation" {
  name = each(`"Jo"`, "“Jo”")
  expect rewritten("{name}\{B: , 42,} said", "") == "{name} said"
}

test "a deletion doesn't run two words together" {
  expect rewritten(`Jo{B: , 42,}said`, "") == "Jo said"
}

test "the words around a change stay one space apart, however it was spaced" {
  text = "Jo{each("", " ")}\{B: , 42,}{each("", " ")}said"
  wording = each("", "older")
  expect rewritten(text, wording) == "Jo {wording} said".words().list().join(" ")
}

test "an aside keeps its commas right" {
  expect rewritten(`Jo{B: , 42,} met Al{B: , 42}.`, ", in middle age,")
    == "Jo, in middle age, met Al, in middle age."
  expect rewritten(`Jo{B: , 42,} said`, "older") == "Jo older said"
}

test "other passages keep their tags" {
  story = markup.read(`{A: a} {B: clerk} {C: ran}`)
  output = apply(story, [Replacement { span: Span { start: 2, end: 7 }, wording: "employee" }], 'B')
  expect markup.write(output) == `{A: an} {B: employee} {C: ran}`
}

table Bit | text: Str {
  phrase  | `{B: X}`
  article | "a"
  other   | "an"
  space   | " "
  stop    | "."
  kept    | "z"
}

test "the words between the phrases are never lost" (bits: List<Bit>, is_deletion: Bool) {
  text = bits.map(bit => bit.text).join("")
  output = rewritten(text, if is_deletion { "" } else { "egg" }).lower_ascii()
  expect output.count("z") == text.count("z") and output.count(".") == text.count(".")
  expect not output.contains("x")
}

table Token | text: Str {
  a         | "a"
  an        | "an"
  capital_a | "A"
  vowel     | "éclair"
  consonant | "nun"
  name      | "Ann"
  stop      | "."
}

type Fate = kept | deleted | replaced(Token)

// A word that the output should have, and whether a change came just before it.
data OutputWord { text: Text, source: Source?, is_after_change: Bool }

fn is_article(word: Str) -> Bool { word is "a" | "an" | "A" | "An" }

test "tidying changes only a capital after a change, and an article before one" (
  parts: List<(Token, Speaker, Fate)>,
) {
  story = markup.read(parts.map(((token, speaker, _)) => speaker.tagging(token.text)).join(" "))
  var replacements = List<Replacement>(), expected = List<OutputWord>()
  var start = 0, is_after_change = false
  for (token, _, fate) in parts {
    span = Span { start, end: start + token.text.char_count() }
    start = span.end + 1
    match fate {
      :kept => expected.push(OutputWord {
        text: token.text,
        source: story.cells[span.start].source,
        is_after_change,
      })
      :deleted => replacements.push(Replacement { span, wording: "" })
      :replaced(other) => {
        replacements.push(Replacement { span, wording: other.text })
        expected.push(OutputWord { text: other.text, source: 'C', is_after_change: true })
      }
    }

    is_after_change = fate is :deleted
  }

  output = apply(story, replacements, 'C')
  found = output.cells.split_where(cell => cell.char.is_space()).filter(word => not word.is_empty())
  expect found.size == expected.size
  for at, wanted in expected {
    word = found[at].map(cell => "{cell.char}").join("")
    is_capitalized = wanted.is_after_change and unicode.lower(word) == wanted.text
    is_refitted =
      is_article(word) and is_article(wanted.text) and expected.get(at + 1)?.is_after_change == true
    expect word == wanted.text or is_capitalized or is_refitted
    expect found[at].all(cell => cell.source == wanted.source)
  }
}

// What can come just before "a" or "an". Some make it the end of a longer word.
table Lead   | text: Str     | is_own_word: Bool | makes_first: Bool {
  space      | "Jo "         | true              | false
  comma      | "Jo,"         | true              | false
  colon      | "Jo: "        | true              | false
  dash       | "Jo—"         | true              | false
  short_dash | "Jo–"         | true              | false
  typed_dash | "Jo--"        | true              | false
  bracket    | "Jo ("        | true              | false
  quote      | "Jo '"        | true              | false
  title      | "Ms. "        | true              | false
  initial    | "J. "         | true              | false
  sentence   | "Jo. "        | true              | true
  quoted     | "Jo? ‘"       | true              | true
  line       | "Jo\n"        | true              | true
  bullet     | "Jo\n - "     | true              | true
  emoji      | "Jo\n⚠️ "     | true              | true
  paragraph  | "Jo\n\n"      | true              | true
  letter     | "Ju"          | false             | false
  accent     | "Jose\u{301}" | false             | false
  apostrophe | "Xi'"         | false             | false
  curly      | "Xi’"         | false             | false
  hyphen     | "Chang-"      | false             | false
  broken     | "Chang-\n"    | false             | false
  slash      | "n/"          | false             | false
  dot        | "S."          | false             | false
}

// What can come between it and the change.
table Gap   | text: Str | is_near: Bool {
  space     | " "       | true
  line      | "\n"      | true
  paragraph | "\n\n"    | false
  indented  | "\n \n "  | false
  comma     | ", "      | false
}

// A word that may be an article, and then a phrase that's deleted or replaced.
data Candidate { lead: Lead, is_capital: Bool, has_n: Bool, gap: Gap, is_before_vowel: Bool }

fn Candidate.spelled(self, has_n: Bool) -> Text {
  "{@lead.text}{if @is_capital { "A" } else { "a" }}{if has_n { "n" } else { "" }}{@gap.text}"
}

// The draft's words have to be just these, with only the real articles respelled.
fn expect_only_articles_mended(candidates: [Candidate], is_deletion: Bool) {
  var text = "", expected = ""
  for candidate in candidates {
    is_article = candidate.lead.is_own_word
      and candidate.gap.is_near
      and (candidate.lead.makes_first or not candidate.is_capital)
    next = if candidate.is_before_vowel { "egg " } else { "nun " }
    has_n = if is_article { candidate.is_before_vowel or not is_deletion } else { candidate.has_n }
    text.add("{candidate.spelled(candidate.has_n)}\{B: x} {next}")
    expected.add("{candidate.spelled(has_n)}{if is_deletion { "" } else { "old " }}{next}")
  }

  expect rewritten(text, if is_deletion { "" } else { "old" }) == expected
}

test "an article before a change is mended, and no other word is respelled" (
  candidates: List<Candidate>,
  is_deletion: Bool,
) {
  expect_only_articles_mended(candidates, is_deletion)
}

test "an article is mended, and a look-alike isn't, after each lead and before each gap" {
  (lead, gap) = (each(Lead.all), each(Gap.all))
  for is_capital in [false, true] {
    for has_n in [false, true] {
      candidate = Candidate { lead, is_capital, has_n, gap, is_before_vowel: false }
      for is_deletion in [false, true] { expect_only_articles_mended([candidate], is_deletion) }
    }
  }
}

test "a deletion doesn't make an article of a name, by leaving it first in its sentence" {
  expect rewritten("\{B: Lawyer} An {each("", `{B: a} `)}\{B: lawyer} spoke", "") == "An spoke"
}

test "an article isn't fitted to a word beyond punctuation" {
  expect rewritten(`a {B: lawyer} {B: clerk}-editor`, "") == "a-editor"
}
