// The search for a column's broader phrase.
part of advice

// Gives up as little as it can: the narrowest phrase that makes the crowd large enough, or else the
// narrowest that adds anyone, or else the narrowest of all.
fn broader_phrase(book: Casebook, before: Reading, tally: Tally, column: Size) -> Suggestion? {
  claim if result is some(offered) {
    is_sound(offered, book, before, tally.source) and is_counted_phrase(offered, book, before)
  }

  var best: Suggestion? = none
  for term in book.phrases.columns[column].terms.sorted_by(
    each => each.range.high - each.range.low
  ) {
    found = broadened_to(term, book, before, tally, column) else continue
    if not book.is_too_small(found.count) { return found }
    if best is none or (best?.count == tally.count and found.count > tally.count) { best = found }
  }

  best
}

// Puts a term's wordings in place of every narrower mention that isn't quoted.
fn broadened_to(
  term: Term,
  book: Casebook,
  before: Reading,
  tally: Tally,
  column: Size,
) -> Suggestion? {
  claim if result is some(offered) {
    is_sound(offered, book, before, tally.source)
      and offered.column == column
      and is_worded_from(term, offered.replacements)
      and every each in before.tallies {
        gains_detail(each, Detail { column, range: term.range }, offered, before)
      }
  }

  narrower = tally.mentions.filter(mention => {
    broadened(mention, column, term) is not none and not before.is_quoted(mention)
  })

  replacements = merged(narrower).filter_map(mention => broadened(mention, column, term))
  if changes_no_word(before, replacements) { return none }
  found = try by_editor(book, before, tally.source, column, replacements)
  meant = Detail { column, range: term.range }
  if before.tallies.all(each => is_counted_for(each, meant, found, before)) { found } else { none }
}

// Pinned words may be the broader phrase already. To drop just the pin would hide nothing from a
// reader.
fn changes_no_word(before: Reading, replacements: [Replacement]) -> Bool {
  replacements.all(each => is_same_name(before.story.excerpt(each.span), each.wording))
}

// A new phrase can be lost in its neighbor, as "member of management" is after "staff". It also has
// only one tag, so it can't stand in for words that two sources share.
fn is_counted_for(tally: Tally, meant: Detail, found: Suggestion, before: Reading) -> Bool {
  claim result == gains_detail(tally, meant, found, before)

  kept = tally.mentions.count(mention => {
    mention.detail == meant and not found.replacements.any(each => each.span.covers(mention.span))
  })

  places = found.replacements.count(each => reading.has_tag(before.story, each.span, tally.source))
  found.outcome.details(tally.source).count(each => each == meant) >= kept + places
}

// A denial is left alone, since to deny a broader phrase says more.
fn broadened(mention: Mention, column: Size, term: Term) -> Replacement? {
  detail = mention.detail
  if detail.column != column or detail.is_denied { return none }
  if term.range == detail.range or not term.range.covers(detail.range) { return none }
  Replacement { span: mention.span, wording: try term.offer(mention.form) }
}
