test "a tag marks its own words" {
  story = read(`so {B: he} said`)
  expect story.text(story.whole()) == "so he said"
  expect story.cells.map(cell => cell.source == 'B')
    == [false, false, false, true, true, false, false, false, false, false]
}

test "braces and backslashes can be part of the story" {
  story = read(`\{x\} \\ a\b`)
  expect story.text(story.whole()) == `{x} \ a\b`
}

test "a mistyped tag is refused, with its line" {
  expect read("one\n\{a: two}") fails Mistake { line: 2, .. }
  expect read(`{A:two}`) fails Mistake { line: 1, .. }
  expect read(`{A: one {B: two}}`) fails Mistake { message: "a tag opens inside another", .. }
  expect read("\n\none}") fails Mistake { line: 3, .. }
  expect read("\n\{A: one\ntwo") fails Mistake { line: 2, message: "a tag is never closed" }
}

test "a mistyped marker is refused, with its line" {
  expect read(
    "one\n" + each(
      `{+role: clerk}two`,
      `{+role: clerk}two{/+site}`,
      `two{/+role}`,
      `{+role}two{/+role}`,
      `{+role: clerk`,
      "\{+role: cl\nerk}two\{/+role}",
      `{+role: clerk}two{/+role\`,
    )
  ) fails Mistake { line: 2, .. }
}

test "any words and tags read back as they were written" (parts: List<(Char, Source?)>) {
  story = Draft { cells: parts.map(((char, source)) => Cell { char, source }) }
  expect read(write(story)) == story
}

table Awkward | char: Char {
  open        | '{'
  close       | '}'
  backslash   | '\\'
  letter      | 'A'
  colon       | ':'
  space       | ' '
}

test "a story that looks like markup reads back as it was written" (parts: List<(Awkward, Bool)>) {
  cells = parts.map(((part, is_tagged)) => Cell {
    char: part.char,
    source: if is_tagged { source_for('A') } else { none },
  })

  expect read(write(Draft { cells })) == Draft { cells }
}
