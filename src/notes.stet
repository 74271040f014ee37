// A draft's file with its pins in it. They're saved by name, so that they keep their meaning if
// lines are added to the hierarchy.
import ./casebook { Casebook }
import ./crowd { Detail }
import ./draft { Draft }
import ./hierarchy { Hierarchy, is_same_name }
import ./markup { Note }
import ./mistake { Mistake }
import ./pins
import ./reading { Reading }

pub fn write(book: Casebook, shown: Reading) -> Text {
  markup.write(shown.story, pins.find(shown.story).map(pin => pin_note(book.phrases, pin)))
}

fn pin_note(phrases: Hierarchy, pin: pins.Pin) -> Note {
  column = phrases.columns[pin.detail.column]
  Note { span: pin.span, label: "+{column.name}", meaning: column.name_of(pin.detail.range) }
}

// Fails at a pin that the hierarchy has no meaning for, since it would go uncounted.
pub fn read(book: Casebook, text: Str) -> Draft {
  marked = markup.read_with_notes(text)
  var story = copy marked.story
  for note in marked.notes {
    pins.add(edit story, note.span, pinned_by(note, book.phrases))
  }

  pins.trim(edit story)
  story
}

fn pinned_by(note: Note, phrases: Hierarchy) -> Detail {
  name = note.label.trim_prefix("+")
  column = phrases.columns.find_where(each => is_same_name(each.name, name))
    else fail Mistake { line: note.line, message: "the hierarchy has no [{name}] for this pin" }
  range = phrases.columns[column].range_named(note.meaning) catch unknown {
    fail Mistake { line: note.line, message: unknown.message }
  }

  Detail { column, range }
}
