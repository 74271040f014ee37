// What one character is to a reader. It may take several of a draft's cells, and is moved over,
// selected, deleted and drawn as one.
import unicode
import ./draft { Draft, Span }

// Passes over one character as a reader sees it, such as a letter with its accents or a whole
// emoji.
pub fn next_char(story: Draft, position: Size) -> Size {
  if position == story.size() { return position }
  var end = position + 1
  while end < story.size()
      and may_join(story.cells[end].char)
      and is_one_char(story, Span { start: position, end: end + 1 }) {
    end += 1
  }

  end
}

pub fn previous_char(story: Draft, position: Size) -> Size {
  start = story.cells[..position].find_last_where(cell => not may_join(cell.char)) else 0
  chars_in(story, Span { start, end: position }).last()?.start else 0
}

// The characters that begin in a span.
pub fn chars_in(story: Draft, span: Span) -> List<Span> {
  var found = List<Span>(), start = span.start
  while start < span.end {
    end = next_char(story, start)
    found.push(Span { start, end })
    start = end
  }

  found
}

// The commonest characters join nothing before them, which spares most text a slower test.
pub fn may_join(char: Char) -> Bool {
  if Int(char) < 0x300 { return false }
  match char {
    '\u{370}'..='\u{482}' => false                              // Greek and Cyrillic
    '\u{5d0}'..='\u{5ea}' | '\u{620}'..='\u{64a}' => false      // Hebrew and Arabic
    '\u{2010}'..='\u{2027}' => false                            // dashes and quotation marks
    '\u{3041}'..='\u{3096}' | '\u{30a0}'..='\u{9fff}' => false  // Japanese and Chinese
    '\u{ac00}'..='\u{d7a3}' => false                            // Korean
    else => true
  }
}

// The screen cuts a longer character short, so that's drawn in pieces, with spaces between them.
pub const most_parts = 15

// Whether a span is still one character with its last cell.
fn is_one_char(story: Draft, span: Span) -> Bool {
  first = story.cells[span.start].char
  if first == '\n' or span.end - span.start > most_parts { return false }
  if is_invisible(story.cells[span.end - 1].char) { return true }
  (width_alone(first) > 0 or needs_base(first)) and unicode.grapheme_count(story.text(span)) == 1
}

// A control character is drawn as one cell, and an accent as part of the letter before it.
pub fn width_alone(char: Char) -> Size {
  if Int(char) < 0xa0 { 1 } else { unicode.char_width(char) }
}

pub fn is_invisible(char: Char) -> Bool {
  width_alone(char) == 0 and unicode.is_default_ignorable(char)
}

// An accent, a vowel sign or a skin tone, which belongs on the character before it.
pub fn needs_base(char: Char) -> Bool {
  may_join(char) and not is_invisible(char) and unicode.grapheme_count(" {char}") == 1
}
