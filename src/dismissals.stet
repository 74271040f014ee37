// The recognized details that the writer has said aren't about a source. A dismissal is kept on its
// detail's first character, with a copy of the words, so it stops applying as soon as they're
// changed, retagged or read differently.
import unicode
import ./draft { Dismissal, Draft, Source }
import ./recognize { Mention }

// Spaces and capitals are left out of the copy, since a suggestion may tidy those.
fn dismissal_of(story: Draft, mention: Mention, source: Source) -> Dismissal {
  words = story.cells[mention.span.start..mention.span.end]
    .filter(cell => not cell.char.is_space())
    .map(cell => (unicode.lower_char(cell.char), cell.source))
  Dismissal { source, detail: mention.detail, words }
}

pub fn hides(story: Draft, mention: Mention, source: Source) -> Bool {
  claim if result {
    not mention.is_pinned and any held in story.cells[mention.span.start].dismissals() {
      held.source == source and held.detail == mention.detail
    }
  }

  held = story.cells[mention.span.start].dismissals()
  not mention.is_pinned and not held.is_empty() and held.has(dismissal_of(story, mention, source))
}

pub fn add(edit story: Draft, mention: Mention, source: Source) {
  claim story.has_words_and_tags_of(old story)

  // It hides that detail from that source, at that place, and changes nothing for any other.
  claim mention.is_pinned or hides(story, mention, source)
  claim every other: Mention, about: Source {
    is_same =
      about == source and other.detail == mention.detail and other.span.start == mention.span.start
    if not is_same and other.span.start < other.span.end <= story.cells.size {
      hides(story, other, about) == hides(old story, other, about)
    }
  }

  added = dismissal_of(story, mention, source)
  edit first = story.cells[mention.span.start]
  first.set_dismissals(first.dismissals() + [added])
}

pub fn remove(edit story: Draft, mention: Mention, source: Source) {
  claim story.has_words_and_tags_of(old story)

  removed = dismissal_of(story, mention, source)
  edit first = story.cells[mention.span.start]
  first.set_dismissals(first.dismissals().filter(each => each != removed))
}
