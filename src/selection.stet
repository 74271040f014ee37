// The stretch of a draft that a key acts on.
import unicode
import ./characters { next_char }
import ./draft { Cell, Draft, Source, Span }
import ./words { is_letter_or_digit, is_word_char }

// What's selected from the mark through the cursor. It doesn't end in the middle of a word, or of a
// character such as an emoji.
pub fn between(story: Draft, mark: Size, cursor: Size) -> Span {
  span = whole_words(story, mark, cursor)
  Span { start: span.start, end: max(span.end, next_char(story, max(mark, cursor))) }
}

// From one position through the cell at the other, widened to whole words.
pub fn whole_words(story: Draft, one: Size, other: Size) -> Span {
  first = min(one, other)
  last = max(one, other)
  Span {
    start: if is_in_word(story, first) {
      story.run_start(first, cell => is_word_char(cell.char))
    } else {
      first
    },
    end: if is_in_word(story, last) {
      story.run_end(last, cell => is_word_char(cell.char))
    } else {
      min(last + 1, story.size())
    },
  }
}

fn is_in_word(story: Draft, position: Size) -> Bool {
  story.cells.get(position) is some(cell) and is_word_char(cell.char)
}

// The tagged passage at the cursor.
pub fn passage(story: Draft, cursor: Size) -> Span? {
  source = try story.cells.get(cursor)?.source
  Span {
    start: story.run_start(cursor, cell => cell.source == source),
    end: story.run_end(cursor, cell => cell.source == source),
  }
}

// The sentence at the cursor or, from the space after a sentence, that one.
pub fn sentence(story: Draft, cursor: Size) -> Span? {
  var start = try story.cells[..min(cursor + 1, story.size())].find_last_where(
    cell => not cell.char.is_space()
  )
  var end = start + 1
  while not begins_sentence(story, start) { start -= 1 }
  while end < story.size() and not begins_sentence(story, end) { end += 1 }
  Span { start, end: story.run_start(end, cell => cell.char.is_space()) }
}

// The positions of the other sources' passages in a span, with the untagged spaces and punctuation
// beside them. A comma there may be a part of their detail, and what's typed there should join
// them.
pub fn borders(story: Draft, span: Span, source: Source) -> Set<Size> {
  claim result.is_empty() or is_shared(story, span, source)
  claim every at in result {
    at < story.cells.size and (story.cells[at].source is not none or is_gap(story.cells[at]))
  }

  var found = Set<Size>()
  for at in span.start..span.end {
    if story.cells[at].source is some(owner) and owner != source {
      for near in story.run_start(at, is_gap)..story.run_end(at + 1, is_gap) { found.add(near) }
    }
  }

  found
}

// Whether another source has a part of the span.
pub spec fn is_shared(story: Draft, span: Span, source: Source) -> Bool {
  any at, cell in story.cells {
    span.start <= at < span.end and cell.source is some(owner) and owner != source
  }
}

fn is_gap(cell: Cell) -> Bool { cell.source is none and not is_word_char(cell.char) }

// Whether the first character of a sentence is at this position.
pub fn begins_sentence(story: Draft, position: Size) -> Bool {
  if story.cells[position].char.is_space() { return false }
  gap = story.run_start(position, cell => cell.char.is_space())
  if gap == 0 or story.cells[gap..position].count(cell => cell.char == '\n') > 1 { return true }

  stop = story.run_start(gap, cell => cell.char is '"' | '\'' | '”' | '’' | ')')
  gap < position
    and story.cells[..stop].last()?.char is some('.' | '!' | '?')
    and not unicode.is_lower(story.cells[position].char)
    and not (story.cells[gap - 1].char == '.' and ends_abbreviation(story, gap - 1))
}

// Whether no other word comes before this one in its sentence, or in its line.
pub fn is_first_word(story: Draft, start: Size) -> Bool {
  for at in story.run_start(start, cell => not is_letter_or_digit(cell.char))..=start {
    if story.cells[at].char == '\n' or begins_sentence(story, at) { return true }
  }

  false
}

const abbreviations: List<Text> = [
  "Mr", "Mrs", "Ms", "Dr", "Prof", "St", "Jr", "Sr", "Inc", "Co", "Corp", "Ltd", "Jan", "Feb",
  "Aug", "Sept", "Oct", "Nov", "Dec",
]

// Whether a full stop comes after one of those, or after a word of one letter. The S of U.S. is
// such a word, but the t of "didn't" isn't.
fn ends_abbreviation(story: Draft, stop: Size) -> Bool {
  start = story.run_start(stop, cell => is_word_char(cell.char))
  letters = story.cells[start..stop].map(cell => cell.char).filter(is_letter_or_digit)
  if letters is [only] {
    return unicode.is_letter(only) and words.joining_mark(story.cells, start) is none | some('.')
  }

  abbreviations.has(letters.map(letter => "{letter}").join(""))
}
