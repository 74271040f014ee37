// Tries a change on a copy of the story, which is then read afresh, so a suggestion's count isn't a
// forecast. A change is refused if its outcome fails one of the checks here.
part of advice

// Tries a change that the editor would make, so it mustn't change a quotation.
fn by_editor(
  book: Casebook,
  before: Reading,
  source: Source,
  column: Size,
  take replacements: List<Replacement>,
) -> Suggestion? {
  claim if result is some(offered) { is_sound(offered, book, before, source) }

  story = try reworded(before, replacements, source)
  if not quotations.are_kept(before.story, story) { return none }
  checked(book, before, source, column, replacements, story)
}

// Tries a change that the writer would make by hand.
fn by_writer(
  book: Casebook,
  before: Reading,
  source: Source,
  column: Size,
  take replacements: List<Replacement>,
) -> Suggestion? {
  claim if result is some(found) { has_true_count(found, book, before, source) }

  story = try reworded(before, replacements, source)
  checked(book, before, source, column, replacements, story)
}

// A copy of the story with the replacements made, if there are any and they spare what's dismissed.
fn reworded(before: Reading, replacements: [Replacement], source: Source) -> Draft? {
  if replacements.is_empty() or not spares_dismissed(before, replacements) { return none }
  rewrite.apply(before.story, replacements, source)
}

// Reads the reworded story afresh. New words can join their neighbors to say something that wasn't
// said before, so this refuses an outcome that's narrower for any source.
fn checked(
  book: Casebook,
  before: Reading,
  source: Source,
  column: Size,
  take replacements: List<Replacement>,
  take story: Draft,
) -> Suggestion? {
  after = Reading.new(book, story)
  if not keeps_crowd(book, before, after.details(source), source) { return none }
  if not after.tallies.all(each => keeps_crowd(book, before, each.details(), each.source)) {
    return none
  }

  if garbles_another(before, after, replacements) { return none }
  if not before.tallies.all(each => keeps_counting(each, after, replacements)) { return none }

  count = crowd.count(book.staff.people, after.details(source))
  Suggestion { column, replacements, count, outcome: Frozen.of(after) }
}

fn spares_dismissed(before: Reading, replacements: [Replacement]) -> Bool {
  claim if result { leaves_dismissed_words(before, replacements) }

  before.tallies.all(tally => tally.dismissed.all(mention => {
    not is_touched(mention, replacements)
      or before.tallies.any(other => other.mentions.any(each => each.span.overlaps(mention.span)))
  }))
}

fn is_touched(mention: Mention, replacements: [Replacement]) -> Bool {
  replacements.any(each => each.span.overlaps(mention.span))
}

fn keeps_crowd(book: Casebook, before: Reading, details: [Detail], source: Source) -> Bool {
  claim if result {
    crowd.size_of(book.staff.people, details)
      >= crowd.size_of(book.staff.people, before.details(source))
  }

  known = before.details(source)
  if not crowd.is_no_narrower(book.staff.people, details, known) { return false }

  // The check compares details, and this is why that settles the counts.
  proof crowd.broadening_loses_nobody(book.staff.people, known, details)
  true
}

// Whether a detail is no longer recognized though some of its words remain. A reader might still
// understand those, so the larger count would be a false comfort. It's no matter if the detail was
// only a dismissed one.
fn garbles_another(before: Reading, after: Reading, replacements: [Replacement]) -> Bool {
  excused = Set.of(
    before.tallies
      .flat_map(tally => tally.dismissed.filter(mention => is_touched(mention, replacements)))
      .filter(mention => not before.tallies.any(tally => tally.mentions.has(mention)))
  )
  var missing = Map<Detail, Int>()
  for mention in before.mentions {
    if not is_replaced(mention, replacements) and not excused.has(mention) {
      missing.increment(mention.detail)
    }
  }

  for mention in after.mentions { missing.get_or_insert(mention.detail, 0) -= 1 }
  missing.any((_, mentions) => mentions > 0)
}

// Whether the details that stay in the story still count for their source. One wouldn't if it lost
// its only tagged word.
fn keeps_counting(tally: Tally, after: Reading, replacements: [Replacement]) -> Bool {
  claim if result { is_still_counted(tally, after, replacements) }

  details = after.details(tally.source)
  tally.mentions.all(mention => is_replaced(mention, replacements) or details.has(mention.detail))
}

fn is_replaced(mention: Mention, replacements: [Replacement]) -> Bool {
  claim if result { is_inside(mention.span, replacements) }

  begun = replacements.partition_point(each => each.span.start <= mention.span.start)
  begun > 0 and mention.span.end <= replacements[begun - 1].span.end
}
