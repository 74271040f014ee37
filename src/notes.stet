// A draft's file with its notes in it, which are its pins and dismissals. They're saved by name, so
// that they keep their meaning if lines are added to the hierarchy.
import ./casebook { Casebook }
import ./crowd { Detail }
import ./dismissals
import ./draft { Draft, Source }
import ./hierarchy { Hierarchy, is_same_name }
import ./markup { Marker }
import ./mistake { Mistake }
import ./pins
import ./reading { Reading }
import ./recognize { Mention }

pub fn write(book: Casebook, shown: Reading) -> Text {
  pinned = pins.find(shown.story).map(pin => pin_marker(book.phrases, pin))
  dismissed = shown.tallies.flat_map(
    tally => tally.dismissed.map(mention => dismissal_marker(book.phrases, mention, tally.source))
  )
  markup.write(shown.story, pinned + dismissed)
}

fn pin_marker(phrases: Hierarchy, pin: pins.Pin) -> Marker {
  column = phrases.columns[pin.detail.column]
  Marker { span: pin.span, label: "+{column.name}", meaning: column.name_of(pin.detail.range) }
}

fn dismissal_marker(phrases: Hierarchy, mention: Mention, source: Source) -> Marker {
  Marker {
    span: mention.span,
    label: "-{Char(source)} {phrases.columns[mention.detail.column].name}",
    meaning: phrases.meaning(mention.detail),
  }
}

// Fails at a pin that the hierarchy has no meaning for, since it would go uncounted.
pub fn read(book: Casebook, text: Str) -> Draft {
  marked = markup.read_with_markers(text)
  var story = copy marked.story
  for marker in marked.markers.filter(each => each.label.starts_with("+")) {
    pins.add(edit story, marker.span, pinned_by(marker, book.phrases))
  }

  pins.trim(edit story)
  dismiss(edit story, marked.markers.filter(each => each.label.starts_with("-")), book)
  story
}

// Passes over a marker that matches nothing recognized.
fn dismiss(edit story: Draft, saved: [Marker], book: Casebook) {
  if saved.is_empty() { return }
  recognized = book.recognizer.mentions(story.cells).group_by(mention => mention.span)
  for marker in saved {
    source = Source.of(marker.label.get(1) else continue) else continue
    for mention in recognized.get(marker.span) else continue {
      expected = dismissal_marker(book.phrases, mention, source)
      if is_same_name(marker.label, expected.label)
          and is_same_name(marker.meaning, expected.meaning) {
        dismissals.add(edit story, mention, source)
      }
    }
  }
}

fn pinned_by(marker: Marker, phrases: Hierarchy) -> Detail {
  name = marker.label.trim_prefix("+")
  column = phrases.columns.find_where(each => is_same_name(each.name, name))
    else fail Mistake { line: marker.line, message: "the hierarchy has no [{name}] for this pin" }
  range = phrases.columns[column].range_named(marker.meaning) catch unknown {
    fail Mistake { line: marker.line, message: unknown.message }
  }

  Detail { column, range }
}
