// A draft as a text file, in which a tagged passage is written {A: like this}. A backslash comes
// before a brace or a backslash that's part of the story.
import ./draft { Cell, Draft, Source, Span, source_for }
import ./mistake { Mistake }

// How a pin or a dismissal is written: {+label: meaning}like this{/+label}, or with - for +. It has
// a part at each end of its words, so that it can overlap tags and other markers. `line` is where
// it opens, in a file that was read.
pub data Marker { span: Span, label: Text, meaning: Text, line: Int = 0 }

pub data Marked { story: Draft, markers: List<Marker> }

// Returns just the words and their tags.
pub fn read(text: Str) -> Draft { read_with_markers(text).story }

// Fails at a brace that isn't part of a tag or a marker, since a mistyped one would leave details
// uncounted.
pub fn read_with_markers(text: Str) -> Marked {
  chars = text.char_list()
  var cells = List<Cell>(), source: Source? = none, at = 0, line = 1, opened_on = 1
  var markers = List<Marker>(), unclosed = List<Size>()
  while at < chars.size {
    match chars[at..] {
      ['\\', char, ..] if needs_backslash(char) => {
        cells.push(Cell { char, source })
        at += 2
      }
      ['{', letter, ':', ' ', ..] if source_for(letter) is not none => {
        if source is not none { fail Mistake { line, message: "a tag opens inside another" } }
        source = source_for(letter)
        opened_on = line
        at += 4
      }
      ['{', '+' | '-', ..] => {
        at += 1
        label = read_field(chars, edit at, ':', line)
        meaning = read_field(chars, edit at, '}', line)
        unclosed.push(markers.size)
        markers.push(Marker {
          span: Span { start: cells.size, end: cells.size },
          label,
          meaning,
          line,
        })
      }
      ['{', '/', ..] => {
        at += 2
        label = read_field(chars, edit at, '}', line)
        open = unclosed.find_where(index => markers[index].label == label)
          else fail Mistake { line, message: "\{/{label}} has nothing to close" }
        edit marker = markers[unclosed.remove(open)]
        marker.span = Span { start: marker.span.start, end: cells.size }
      }
      ['{', ..] => fail Mistake { line, message: `a tag is written {A: like this}, and a brace \{` }
      ['}', ..] => {
        if source is none {
          fail Mistake { line, message: "a closing brace has no tag to close" }
        }

        source = none
        at += 1
      }
      else => {
        cells.push(Cell { char: chars[at], source })
        if chars[at] == '\n' { line += 1 }
        at += 1
      }
    }
  }

  if source is not none {
    fail Mistake { line: opened_on, message: "a tag is never closed" }
  }

  if unclosed.first() is some(index) {
    fail Mistake { line: markers[index].line, message: "\{{markers[index].label}} is never closed" }
  }

  Marked { story: Draft { cells }, markers }
}

// Reads a field of a marker, and goes past the character that ends it.
fn read_field(chars: [Char], edit at: Int, ending: Char, line: Int) -> Text {
  var field = ""
  while chars.get(at) != ending {
    is_escaped = chars.get(at) == '\\'
    at += Int(is_escaped)
    char = chars.get(at) else '\n'
    if char == '\n' or (char is '{' | '}' and not is_escaped) {
      fail Mistake { line, message: `a pin is written {+role: clerk}like this{/+role}` }
    }

    field.push_char(char)
    at += 1
  }

  at += 1
  copy field.trim()
}

fn escaped(field: Str) -> Text {
  field.char_list()
    .map(char => if char == ':' or needs_backslash(char) { "\\{char}" } else { "{char}" })
    .join("")
}

pub fn write(story: Draft, markers: [Marker] = []) -> Text {
  var openers = Map<Int, Text>(), closers = Map<Int, Text>()
  for marker in markers {
    label = escaped(marker.label)
    openers.get_or_insert(marker.span.start, "").add("\{{label}: {escaped(marker.meaning)}}")
    closers.get_or_insert(marker.span.end, "").insert(0, "\{/{label}}")
  }

  var text = "", at = 0
  for passage in story.cells.chunks_by(cell => cell.source) {
    if passage[0].source is some(source) { text.add("\{{Char(source)}: ") }
    for cell in passage {
      if openers.get(at) is some(parts) { text.add(parts) }
      if needs_backslash(cell.char) { text.push('\\') }
      text.push_char(cell.char)
      at += 1
      if closers.get(at) is some(parts) { text.add(parts) }
    }

    if passage[0].source is not none { text.push('}') }
  }

  text
}

// A U+FEFF that began the file would be taken for a byte-order mark, and dropped.
fn needs_backslash(char: Char) -> Bool { char is '{' | '}' | '\\' | '\u{feff}' }
