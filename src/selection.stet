// The stretch of a draft that a key acts on.
import ./characters { next_char }
import ./draft { Cell, Draft, Source, Span }
import ./words { is_word_char }

// What's selected from the mark through the cursor. It doesn't end in the middle of a word, or of a
// character such as an emoji.
pub fn between(story: Draft, mark: Size, cursor: Size) -> Span {
  span = whole_words(story, mark, cursor)
  Span { start: span.start, end: max(span.end, next_char(story, max(mark, cursor))) }
}

// From one position through the cell at the other, widened to whole words.
pub fn whole_words(story: Draft, one: Size, other: Size) -> Span {
  first = min(one, other)
  last = max(one, other)
  Span {
    start: if is_in_word(story, first) {
      story.run_start(first, cell => is_word_char(cell.char))
    } else {
      first
    },
    end: if is_in_word(story, last) {
      story.run_end(last, cell => is_word_char(cell.char))
    } else {
      min(last + 1, story.size())
    },
  }
}

fn is_in_word(story: Draft, position: Size) -> Bool {
  story.cells.get(position) is some(cell) and is_word_char(cell.char)
}

// The tagged passage at the cursor.
pub fn passage(story: Draft, cursor: Size) -> Span? {
  source = try story.cells.get(cursor)?.source
  Span {
    start: story.run_start(cursor, cell => cell.source == source),
    end: story.run_end(cursor, cell => cell.source == source),
  }
}

// The positions of the other sources' passages in a span, with the untagged spaces and punctuation
// beside them. A comma there may be a part of their detail, and what's typed there should join
// them.
pub fn borders(story: Draft, span: Span, source: Source) -> Set<Size> {
  claim result.is_empty() or is_shared(story, span, source)
  claim every at in result {
    at < story.cells.size and (story.cells[at].source is not none or is_gap(story.cells[at]))
  }

  var found = Set<Size>()
  for at in span.start..span.end {
    if story.cells[at].source is some(owner) and owner != source {
      for near in story.run_start(at, is_gap)..story.run_end(at + 1, is_gap) { found.add(near) }
    }
  }

  found
}

// Whether another source has a part of the span.
pub spec fn is_shared(story: Draft, span: Span, source: Source) -> Bool {
  any at, cell in story.cells {
    span.start <= at < span.end and cell.source is some(owner) and owner != source
  }
}

fn is_gap(cell: Cell) -> Bool { cell.source is none and not is_word_char(cell.char) }
