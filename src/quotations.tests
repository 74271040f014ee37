import ./markup

// The story's words, with a _ for each character that's a part of a quotation.
fn masked(marked_up: Str) -> Text {
  story = markup.read(marked_up)
  var text = ""
  for at, is_quoted in find(story) {
    text.push_char(if is_quoted { '_' } else { story.cells[at].char })
  }

  text
}

test "a quotation is between double marks, straight or curly" {
  expect masked("a {each("\"", "“")}b{each("\"", "”")} c") == "a ___ c"
  expect masked(`"a" b "" c “d”`) == "___ b __ c ___"
  expect masked("") == ""
}

test "a curly mark only opens, or only closes" {
  expect masked("a” b") == "a” b"
  expect masked("“a “b” c” d") == "______ c” d"
}

test "a quotation that isn't closed runs to a blank line, or the end of the draft" {
  expect masked("a \"b\nc") == "a ____"
  expect masked("“a\nb\n\nc") == "______c"
  expect masked("\"a\n \t\nb") == "______b"
  expect masked("\"a\n\n\"b\" c") == "_______ c"
}

test "tags make no difference to where a quotation is" {
  expect masked(`"{A: a} {B: b" c} {A: "}d"`) == "_____ c ___"
}

test "single marks make no quotation, and a mark for inches opens one" {
  expect masked("Jo's 'a' ‘b’") == "Jo's 'a' ‘b’"
  expect masked(`a 6" pipe`) == "a 6______"
}

test "quotations aren't kept if one is changed, moved into another, lost or added" {
  before = markup.read(`a "b c" d "e"`)
  expect are_kept(before, markup.read(`{A: "b c"} and "e".`))
  after = each(
    `a "B c" d "e"`,
    `a "b  c" d "e"`,
    `a "b c," d "e"`,
    `a "b" d " ce"`,
    `a "b c" d e`,
    `a "b c" "d" "e"`,
    `a" "b c" d "e"`,
  )
  expect not are_kept(before, markup.read(after))
}
