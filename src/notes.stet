// A draft's file with its pins and dismissals in it. They're saved by name, so that they keep their
// meaning if lines are added to the hierarchy.
import ./casebook { Casebook }
import ./crowd { Detail }
import ./dismissals
import ./draft { Draft, Source }
import ./hierarchy { Hierarchy, is_same_name }
import ./markup { Note }
import ./mistake { Mistake }
import ./pins
import ./reading { Reading }
import ./recognize { Mention }

pub fn write(book: Casebook, shown: Reading) -> Text {
  pinned = pins.find(shown.story).map(pin => pin_note(book.phrases, pin))
  dismissed = shown.tallies.flat_map(
    tally => tally.dismissed.map(mention => dismissal_note(book.phrases, mention, tally.source))
  )
  markup.write(shown.story, pinned + dismissed)
}

fn pin_note(phrases: Hierarchy, pin: pins.Pin) -> Note {
  column = phrases.columns[pin.detail.column]
  Note { span: pin.span, label: "+{column.name}", meaning: column.name_of(pin.detail.range) }
}

fn dismissal_note(phrases: Hierarchy, mention: Mention, source: Source) -> Note {
  Note {
    span: mention.span,
    label: "-{Char(source)} {phrases.columns[mention.detail.column].name}",
    meaning: phrases.meaning(mention.detail),
  }
}

// Fails at a pin that the hierarchy has no meaning for, since it would go uncounted.
pub fn read(book: Casebook, text: Str) -> Draft {
  marked = markup.read_with_notes(text)
  var story = copy marked.story
  for note in marked.notes.filter(each => each.label.starts_with("+")) {
    pins.add(edit story, note.span, pinned_by(note, book.phrases))
  }

  pins.trim(edit story)
  dismiss(edit story, marked.notes.filter(each => each.label.starts_with("-")), book)
  story
}

// Passes over a note that matches nothing recognized.
fn dismiss(edit story: Draft, saved: [Note], book: Casebook) {
  if saved.is_empty() { return }
  recognized = book.recognizer.mentions(story.cells).group_by(mention => mention.span)
  for note in saved {
    source = Source.of(note.label.get(1) else continue) else continue
    for mention in recognized.get(note.span) else continue {
      expected = dismissal_note(book.phrases, mention, source)
      if is_same_name(note.label, expected.label) and is_same_name(note.meaning, expected.meaning) {
        dismissals.add(edit story, mention, source)
      }
    }
  }
}

fn pinned_by(note: Note, phrases: Hierarchy) -> Detail {
  name = note.label.trim_prefix("+")
  column = phrases.columns.find_where(each => is_same_name(each.name, name))
    else fail Mistake { line: note.line, message: "the hierarchy has no [{name}] for this pin" }
  range = phrases.columns[column].range_named(note.meaning) catch unknown {
    fail Mistake { line: note.line, message: unknown.message }
  }

  Detail { column, range }
}
