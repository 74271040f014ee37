// The meanings that the writer has given to words. Each character carries its own pins, and a pin
// is a run of characters that have the same one.
import ./crowd { Detail }
import ./draft { Draft, Span }
import ./recognize { Mention }
import ./selection
import ./words { is_word_char }

pub data Pin { span: Span, detail: Detail }

// Returns the pins in reading order.
pub fn find(story: Draft) -> List<Pin> {
  claim every pin in result {
    pin.span.start < pin.span.end <= story.cells.size
      and story.cells[pin.span.start].pins().has(pin.detail)
  }

  claim every at, cell in story.cells {
    every detail in cell.pins() {
      any pin in result { is_run_through(pin, story, at, detail) }
    }
  }

  var found = List<Pin>()
  for start, cell in story.cells {
    if cell.notes is not none { found.append(beginning_at(story, start)) }
  }

  found
}

// The pin has this detail, takes in this position, and goes on for as long as the cells have it.
spec fn is_run_through(pin: Pin, story: Draft, at: Int, detail: Detail) -> Bool {
  pin.detail == detail
    and pin.span.start <= at < pin.span.end
    and (pin.span.end >= story.cells.size or not story.cells[pin.span.end].pins().has(detail))
}

fn beginning_at(story: Draft, start: Size) -> List<Pin> {
  story.cells[start].pins()
    .filter(detail => start == 0 or not story.cells[start - 1].pins().has(detail))
    .map(detail => Pin {
      span: Span { start, end: story.run_end(start, cell => cell.pins().has(detail)) },
      detail,
    })
}

// A mention is of whole words, so it takes in letters that were typed onto a pin's ends. Its form
// is the first, since nothing says how the words fit their sentence.
pub fn mentions(story: Draft) -> List<Mention> {
  claim every mention in result {
    mention.is_pinned
      and any at, cell in story.cells { is_on(mention, at) and cell.pins().has(mention.detail) }
  }

  claim every at, cell in story.cells {
    every detail in cell.pins() {
      any mention in result {
        mention.is_pinned and mention.detail == detail and is_on(mention, at)
      }
    }
  }

  find(story).map(pin => Mention {
    span: selection.whole_words(story, pin.span.start, pin.span.end - 1),
    detail: pin.detail,
    form: 0,
    is_pinned: true,
  })
}

spec fn is_on(mention: Mention, at: Int) -> Bool { mention.span.start <= at < mention.span.end }

// Takes the place of any pin that the words have in the same column.
pub fn add(edit story: Draft, span: Span, detail: Detail) {
  claim story.has_words_and_tags_of(old story)

  for edit cell in story.cells[span.start..span.end] {
    others = cell.pins().filter(other => other.column != detail.column)
    cell.set_pins((others + [detail]).sorted_by(each => each.column))
  }
}

pub fn remove(edit story: Draft, span: Span, detail: Detail) {
  claim story.has_words_and_tags_of(old story)

  for edit cell in story.cells[span.start..span.end] {
    cell.set_pins(cell.pins().filter(other => other != detail))
  }
}

// A span without the spaces and punctuation at its ends, or none if it has no words.
pub fn words_in(story: Draft, span: Span) -> Span? {
  cells = story.cells[span.start..span.end]
  first = try cells.find_where(cell => is_word_char(cell.char))
  last = try cells.find_last_where(cell => is_word_char(cell.char))
  Span { start: span.start + first, end: span.start + last + 1 }
}

// Draws each pin in to the words that it has left after an edit, and drops one that has none.
pub fn trim(edit story: Draft) {
  for pin in find(story) {
    left = words_in(story, pin.span)
    if left == pin.span { continue }
    remove(edit story, pin.span, pin.detail)
    if left is some(span) { add(edit story, span, pin.detail) }
  }
}
