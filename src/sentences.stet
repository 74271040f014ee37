// Where a draft's sentences and paragraphs begin and end.
import unicode
import ./draft { Draft, Span }
import ./words { is_letter_or_digit, is_word_char }

// The sentence at the cursor or, from the space after a sentence, that one.
pub fn around(story: Draft, cursor: Size) -> Span? {
  var start = try story.cells[..min(cursor + 1, story.size())].find_last_where(
    cell => not cell.char.is_space()
  )
  var end = start + 1
  while not begins_at(story, start) { start -= 1 }
  while end < story.size() and not begins_at(story, end) { end += 1 }
  Span { start, end: story.run_start(end, cell => cell.char.is_space()) }
}

// Whether the first character of a sentence is at this position.
pub fn begins_at(story: Draft, position: Size) -> Bool {
  if story.cells[position].char.is_space() { return false }
  gap = story.run_start(position, cell => cell.char.is_space())
  if gap == 0 or has_blank_line(story, Span { start: gap, end: position }) { return true }

  stop = story.run_start(gap, cell => cell.char is '"' | '\'' | '”' | '’' | ')')
  gap < position
    and story.cells[..stop].last()?.char is some('.' | '!' | '?')
    and not unicode.is_lower(story.cells[position].char)
    and not (story.cells[gap - 1].char == '.' and ends_abbreviation(story, gap - 1))
}

// Whether only spaces and punctuation come before this word in its sentence, or in its line.
pub fn is_first_in_sentence_or_line(story: Draft, start: Size) -> Bool {
  for at in story.run_start(start, cell => not is_letter_or_digit(cell.char))..=start {
    if story.cells[at].char == '\n' or begins_at(story, at) { return true }
  }

  false
}

// Whether the spaces between two words hold a blank line, which ends a paragraph.
pub fn has_blank_line(story: Draft, gap: Span) -> Bool {
  story.cells[gap.start..gap.end].count(cell => cell.char == '\n') > 1
}

const abbreviations: List<Text> = [
  "Mr", "Mrs", "Ms", "Dr", "Prof", "St", "Jr", "Sr", "Inc", "Co", "Corp", "Ltd", "Jan", "Feb",
  "Aug", "Sept", "Oct", "Nov", "Dec",
]

// Whether a full stop comes after one of those, or after a word of one letter. The S of U.S. is
// such a word, but the t of "didn't" isn't.
fn ends_abbreviation(story: Draft, stop: Size) -> Bool {
  start = story.run_start(stop, cell => is_word_char(cell.char))
  letters = story.cells[start..stop].map(cell => cell.char).filter(is_letter_or_digit)
  if letters is [only] {
    return unicode.is_letter(only) and words.joining_mark(story.cells, start) is none | some('.')
  }

  abbreviations.has(letters.map(letter => "{letter}").join(""))
}
