import ./markup

// Replaces each passage that's tagged B.
fn rewritten(marked_up: Str, wording: Str) -> Text {
  story = markup.read(marked_up)
  var replacements = List<Replacement>(), start = 0
  for passage in story.cells.chunks_by(cell => cell.source) {
    end = start + passage.size
    if passage[0].source == 'B' {
      replacements.push(Replacement { span: Span { start, end }, wording })
    }

    start = end
  }

  output = apply(story, replacements, 'B')
  output.text(output.whole())
}

test "each phrase is replaced, with a capital where a sentence begins" {
  expect rewritten(`{B: She} left, and {B: she} ran. "{B: She} did."`, "they")
    == `They left, and they ran. "They did."`
  expect rewritten(`the {B: Finance} clerk`, "back-office") == "the back-office clerk"
}

test "a and an follow the next word" {
  expect rewritten(`An {B: analyst} met an {B: analyst}`, "worker") == "A worker met a worker"
  expect rewritten(`A {B: clerk}`, "hourly worker") == "An hourly worker"
  expect rewritten(`a {B: 42-year-old} accountant`, "") == "an accountant"
  expect rewritten(`the Plant A {B: clerk}`, "employee") == "the Plant A employee"
}

test "a deletion leaves no spare space" {
  expect rewritten(`a clerk {B: in Sales} said`, "") == "a clerk said"
  expect rewritten(`a clerk {B: in Sales}.`, "") == "a clerk."
  expect rewritten(`Jo{B: , 42,} said`, "") == "Jo said"
  expect rewritten(`{B: Finance} clerks left`, "") == "Clerks left"
  expect rewritten(`{B: she}`, "") == ""
}

test "an aside keeps its commas right" {
  expect rewritten(`Jo{B: , 42,} met Al{B: , 42}.`, ", in middle age,")
    == "Jo, in middle age, met Al, in middle age."
  expect rewritten(`Jo{B: , 42,} said`, "older") == "Jo older said"
}

test "other passages keep their tags" {
  story = markup.read(`{A: a} {B: clerk} {C: ran}`)
  output = apply(story, [Replacement { span: Span { start: 2, end: 7 }, wording: "employee" }], 'B')
  expect markup.write(output) == `{A: an} {B: employee} {C: ran}`
}

table Bit | text: Str {
  phrase  | `{B: X}`
  article | "a"
  other   | "an"
  space   | " "
  stop    | "."
  kept    | "z"
}

test "the words between the phrases are never lost" (bits: List<Bit>, is_deletion: Bool) {
  text = bits.map(bit => bit.text).join("")
  output = rewritten(text, if is_deletion { "" } else { "egg" }).lower_ascii()
  expect output.count("z") == text.count("z") and output.count(".") == text.count(".")
  expect not output.contains("x")
}
