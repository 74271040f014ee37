// Splits text into the words and punctuation marks that phrases are matched against.
import unicode
import ./draft { Cell, Draft, Span, cells_of }

// Spaces and hyphens only separate words. Any other punctuation mark is a word of its own, and so
// is a blank line, which keeps a phrase from being matched across them.
pub data Word {
  key: Text,  // in lower case, and in one normal form
  span: Span,
  is_capitals: Bool = false,
  follows_hyphen: Bool = false,  // which may have ended the line before
}

pub fn is_word_char(char: Char) -> Bool {
  if Int(char) < 128 { return char is 'a'..='z' | 'A'..='Z' | '0'..='9' }
  unicode.is_letter(char)
    or unicode.is_digit(char)
    or unicode.char_width(char) == 0
    or unicode.is_default_ignorable(char)
}

// Unlike an accent, or the invisible end of an emoji, it can make a word by itself.
pub fn is_letter_or_digit(char: Char) -> Bool { unicode.is_letter(char) or unicode.is_digit(char) }

// The mark that ties the letters at `start` to a word before them, as in Xi'an, R&D or U.S.
pub fn joining_mark(cells: [Cell], start: Size) -> Char? {
  match cells[..start].last_items(3).map(cell => cell.char) {
    [last, '-' | '\u{2010}', '\n'] if is_word_char(last) => '-'
    [.., last, mark] if is_word_char(last) and not parts_words(mark) => mark
    else => none
  }
}

fn parts_words(char: Char) -> Bool { char.is_space() or "–—…,;:!?()[]\"“”".contains("{char}") }

fn is_hyphen(char: Char) -> Bool { char is '-' | '\u{2010}'..='\u{2013}' }

// The key of a dash, however it's typed.
pub const dash = "—"

// Hyphens stand for a dash if they follow a space, or are doubled anywhere but in a range: 3--5.
fn dash_at(cells: [Cell], start: Size) -> Span? {
  if not is_hyphen(cells[start].char) { return none }
  size = cells[start..].find_where(cell => not is_hyphen(cell.char)) else cells.size - start
  before = cells[..start].last()?.char else ' '
  after = cells.get(start + size)?.char else ' '
  is_dash = before.is_space() or (size > 1 and not (before.is_digit() and after.is_digit()))
  if is_dash { Span { start, end: start + size } } else { none }
}

pub fn split(cells: [Cell]) -> List<Word> {
  var words = List<Word>(), at = 0, line_breaks = 0
  while at < cells.size {
    char = cells[at].char
    line_breaks = if char == '\n' {
      line_breaks + 1
    } else if char.is_space() {
      line_breaks
    } else {
      0
    }

    if dash_at(cells, at) is some(span) {
      words.push(Word { key: dash, span })
      at = span.end
      continue
    }

    if is_hyphen(char) or (char.is_space() and line_breaks < 2) {
      at += 1
      continue
    }

    span = Span { start: at, end: max(word_end(cells, at), at + 1) }
    word = word_at(cells, span)
    if not word.key.is_empty() { words.push(word) }
    at = span.end
  }

  words
}

pub fn split_text(text: Str) -> List<Word> { split(cells_of(text, none)) }

// The mark in 2.5, .5, 2,500 or 1/2 stays in its word, so that no piece is read as a number.
fn is_in_number(cells: [Cell], at: Size) -> Bool {
  before = cells[..at].last()?.char else ' '
  after = cells.get(at + 1)?.char else ' '
  match cells[at].char {
    '.' => after.is_digit() and (before.is_digit() or before.is_space())
    ',' | '/' | '\u{2044}' => after.is_digit() and before.is_digit()
    else => false
  }
}

fn word_end(cells: [Cell], start: Size) -> Size {
  for at in start..cells.size {
    if not is_word_char(cells[at].char) and not is_in_number(cells, at) { return at }
  }

  cells.size
}

fn word_at(cells: [Cell], span: Span) -> Word {
  var text = ""
  for cell in cells[span.start..span.end] {
    if cell.char == '’' {
      text.push('\'')
    } else if Int(cell.char) < 128 or not unicode.is_default_ignorable(cell.char) {
      text.push_char(cell.char)
    }
  }

  key = if text.bytes.is_ascii() {
    text.lower_ascii()
  } else {
    unicode.name_key(unicode.nfkc(text))
  }

  before = cells[..span.start].last_items(2).last_where(cell => cell.char != '\n')
  Word {
    is_capitals: text.size > 1 and text.bytes.all(byte => byte is 'A'..='Z'),
    follows_hyphen: before is some(cell) and is_hyphen(cell.char),
    key,
    span,
  }
}

// Where the cursor goes when it moves by a word. Only spaces part words here.
pub fn next_word(story: Draft, position: Size) -> Size {
  word_end = story.run_end(position, cell => not cell.char.is_space())
  story.run_end(word_end, cell => cell.char.is_space())
}

pub fn previous_word(story: Draft, position: Size) -> Size {
  word_end = story.run_start(position, cell => cell.char.is_space())
  story.run_start(word_end, cell => not cell.char.is_space())
}
