// A draft as a text file, in which a tagged passage is written {A: like this}. A backslash comes
// before a brace or a backslash that's part of the story.
import ./draft { Cell, Draft, Source, source_for }
import ./mistake { Mistake }

// Fails at a brace that isn't part of a tag, since a mistyped tag would leave details uncounted.
pub fn read(text: Str) -> Draft {
  chars = text.char_list()
  var cells = List<Cell>(), source: Source? = none, at = 0, line = 1, opened_on = 1
  while at < chars.size {
    match chars[at..] {
      ['\\', char, ..] if needs_backslash(char) => {
        cells.push(Cell { char, source })
        at += 2
      }
      ['{', letter, ':', ' ', ..] if source_for(letter) is not none => {
        if source is not none { fail Mistake { line, message: "a tag opens inside another" } }
        source = source_for(letter)
        opened_on = line
        at += 4
      }
      ['{', ..] => fail Mistake { line, message: `a tag is written {A: like this}, and a brace \{` }
      ['}', ..] => {
        if source is none {
          fail Mistake { line, message: "a closing brace has no tag to close" }
        }

        source = none
        at += 1
      }
      else => {
        cells.push(Cell { char: chars[at], source })
        if chars[at] == '\n' { line += 1 }
        at += 1
      }
    }
  }

  if source is not none {
    fail Mistake { line: opened_on, message: "a tag is never closed" }
  }

  Draft { cells }
}

pub fn write(story: Draft) -> Text {
  var text = ""
  for passage in story.cells.chunks_by(cell => cell.source) {
    if passage[0].source is some(source) { text.add("\{{Char(source)}: ") }
    for cell in passage {
      if needs_backslash(cell.char) { text.push('\\') }
      text.push_char(cell.char)
    }

    if passage[0].source is not none { text.push('}') }
  }

  text
}

// A U+FEFF that began the file would be taken for a byte-order mark, and dropped.
fn needs_backslash(char: Char) -> Bool { char is '{' | '}' | '\\' | '\u{feff}' }
