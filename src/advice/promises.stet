// What the advice promises, in the terms that its claims use. None of this runs. It's kept apart
// from the checks in trial.stet, so that one slip can't change both.
part of advice

// The count that the advice's deletion leads to, or the present count if it has none.
spec fn promised(advice: Advice, tally: Tally) -> Int {
  match advice.deletion {
    some(:offered(suggestion)) => suggestion.count
    some(:by_hand(omission)) => omission.count
    none => tally.count
  }
}

spec fn crowd_without(column: Int, book: Casebook, before: Reading, source: Source) -> Int {
  crowd.size_of(book.staff.people, before.details(source).filter(each => each.column != column))
}

spec fn is_sound(offered: Suggestion, book: Casebook, before: Reading, source: Source) -> Bool {
  is_reworded_draft(offered, book, before, source)
    and loses_nobody(offered, book, before, source)
    and leaves_dismissed_words(before, offered.replacements)
    and every tally in before.tallies {
      is_still_counted(tally, offered.outcome, offered.replacements)
    }
}

// The outcome is the user's draft with the replacements made, as it would be read afresh, with its
// quotations as they were. The promised count is the source's count there.
pub spec fn is_reworded_draft(
  offered: Suggestion,
  book: Casebook,
  before: Reading,
  source: Source,
) -> Bool {
  has_true_count(offered, book, before, source)
    and quotations.are_unchanged(before.story, offered.outcome.story)
}

spec fn has_true_count(
  offered: Suggestion,
  book: Casebook,
  before: Reading,
  source: Source,
) -> Bool {
  offered.outcome.story == rewrite.apply(before.story, offered.replacements, source)
    and offered.outcome.value == Reading.new(book, offered.outcome.story)
    and offered.count == crowd.size_of(book.staff.people, offered.outcome.details(source))
    and (offered.outcome.tally(source)?.count else offered.count) == offered.count
}

// Whether each of the suggestions was made for this draft and this source.
pub spec fn is_made_for(advice: Advice, book: Casebook, before: Reading, source: Source) -> Bool {
  (every offered in advice.broader { is_reworded_draft(offered, book, before, source) })
    and if advice.deletion is some(:offered(offered)) {
      is_reworded_draft(offered, book, before, source)
    }
}

// No source's count is lower than it was.
spec fn loses_nobody(offered: Suggestion, book: Casebook, before: Reading, source: Source) -> Bool {
  people = book.staff.people
  offered.count >= crowd.size_of(people, before.details(source))
    and every after in offered.outcome.tallies {
      after.count >= crowd.size_of(people, before.details(after.source))
    }
}

// A count only grows by what's taken out: a detail with any of its words left still counts.
spec fn is_still_counted(tally: Tally, after: Reading, replacements: [Replacement]) -> Bool {
  every mention in tally.mentions {
    is_inside(mention.span, replacements) or after.details(tally.source).has(mention.detail)
  }
}

// A dismissed detail's words are only replaced if a counted detail shares them.
spec fn leaves_dismissed_words(before: Reading, replacements: [Replacement]) -> Bool {
  every tally in before.tallies {
    every mention in tally.dismissed {
      (every each in replacements { not have_cell_in_common(each.span, mention.span) })
        or any other in before.tallies {
          any counted in other.mentions { have_cell_in_common(counted.span, mention.span) }
        }
    }
  }
}

spec fn have_cell_in_common(a: Span, b: Span) -> Bool { a.start < b.end and b.start < a.end }

spec fn is_inside(span: Span, replacements: [Replacement]) -> Bool {
  any each in replacements { each.span.start <= span.start and span.end <= each.span.end }
}

// It writes the wordings of one line of the hierarchy, and none of them goes uncounted.
spec fn is_counted_phrase(offered: Suggestion, book: Casebook, before: Reading) -> Bool {
  offered.column < book.phrases.columns.size
    and any term in book.phrases.columns[offered.column].terms {
      is_worded_from(term, offered.replacements) and every tally in before.tallies {
        gains_detail(tally, Detail { column: offered.column, range: term.range }, offered, before)
      }
    }
}

spec fn is_worded_from(term: Term, replacements: [Replacement]) -> Bool {
  every each in replacements { term.wordings.any(wording => wording.text == each.wording) }
}

// The source has the detail once for each replaced span that was tagged with it, besides wherever
// else it had it. A pin's words may have held it already, as "factory by the river" does.
spec fn gains_detail(tally: Tally, detail: Detail, offered: Suggestion, before: Reading) -> Bool {
  offered.outcome.details(tally.source).count(each => each == detail)
    >= tally.mentions.count(
      each => each.detail == detail and not is_inside(each.span, offered.replacements)
    ) + offered.replacements.count(each => reading.is_tagged(before.story, each.span, tally.source))
}

// It writes no new words, and nothing that's left about its column rules anyone out.
spec fn is_full_deletion(offered: Suggestion, book: Casebook, source: Source) -> Bool {
  (every each in offered.replacements { each.wording == "" or each.wording == "…" })
    and every detail in offered.outcome.details(source) {
      if detail.column == offered.column {
        every person in book.staff.people { crowd.is_true_of(person, detail) }
      }
    }
}
