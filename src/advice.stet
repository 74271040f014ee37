// The broader phrases, and the deletion, that are offered when a source's crowd is too small.
// Each is tried on a copy of the story, which is then read afresh, so its count isn't a forecast.
import ./casebook { Casebook }
import ./crowd { Detail }
import ./draft { Source, Span }
import ./hierarchy { Term, is_same_name }
import ./quotations
import ./reading { Reading, Tally }
import ./recognize { Mention }
import ./rewrite { Replacement }

pub data Suggestion {
  column: Size,
  replacements: List<Replacement>,
  outcome: Frozen<Reading>,
  count: Size,  // how many people fit the source in the outcome
}

// How many people would fit if the writer deleted what's said about a column.
pub data Omission { column: Size, count: Size }

// Who makes a change. Only the writer may change a quotation.
type Hand = editor | writer

pub data Advice {
  broader: List<Suggestion> = [],
  deletion: Suggestion? = none,
  // Takes the deletion's place if more would be gained by one that the editor can't make itself.
  by_hand: Omission? = none,
}

// The broader phrases are one for each column at most, best first.
pub fn advise(book: Casebook, before: Reading, tally: Tally) -> Advice {
  claim every offered in result.broader {
    is_sound(offered, book, before, tally.source) and is_counted_phrase(offered, book, before)
  }

  claim if result.deletion is some(offered) {
    is_sound(offered, book, before, tally.source) and is_full_deletion(offered, book, tally.source)
  }

  claim if result.by_hand is some(left) {
    result.deletion is none
      and (left.count == crowd_without(left.column, book, before, tally.source)
        or left.count == deletion(book, before, tally, left.column, :writer)?.count)
  }

  // No column could be left out to better effect, whatever the checks on a deletion refuse.
  claim if tally.count < book.minimum {
    every column in 0..book.phrases.columns.size {
      promised(result, tally) >= crowd_without(column, book, before, tally.source)
    }
  }

  // A deletion can do better than that, by taking words that another column shares.
  claim if tally.count < book.minimum {
    every column in 0..book.phrases.columns.size {
      if deletion(book, before, tally, column) is some(other) {
        (result.deletion is not none or result.by_hand is not none)
          and promised(result, tally) >= other.count
      }
    }
  }

  // So can one that a quotation leaves to the writer.
  claim if tally.count < book.minimum {
    every column in 0..book.phrases.columns.size {
      if deletion(book, before, tally, column) is none
          and deletion(book, before, tally, column, :writer) is some(other) {
        promised(result, tally) >= other.count
      }
    }
  }

  if not book.is_too_small(tally.count) { return Advice {} }

  columns = most_telling_first(book, tally)
  broader = columns
    .filter_map(column => broader_phrase(book, before, tally, column))
    .sorted_by(suggestion => -suggestion.count)
  deletions = columns.filter_map(column => deletion(book, before, tally, column))
  prove every each in deletions { deletion(book, before, tally, each.column) is not none }
  best = most_helpful(deletions)
  if best_omission(book, before, tally, columns, deletions) is some(omission)
      and omission.count > (best?.count else tally.count) {
    return Advice { broader, by_hand: omission }
  }

  Advice { broader, deletion: best }
}

// The count that the advice's deletion leads to, or the present count if it has none.
spec fn promised(advice: Advice, tally: Tally) -> Int {
  advice.deletion?.count else advice.by_hand?.count else tally.count
}

spec fn crowd_without(column: Int, book: Casebook, before: Reading, source: Source) -> Int {
  crowd.size_of(book.staff.people, before.details(source).filter(each => each.column != column))
}

spec fn is_sound(offered: Suggestion, book: Casebook, before: Reading, source: Source) -> Bool {
  is_reworded_draft(offered, book, before, source)
    and loses_nobody(offered, book, before, source)
    and leaves_dismissed_words(before, offered.replacements)
    and every tally in before.tallies {
      is_still_counted(tally, offered.outcome, offered.replacements)
    }
}

// The outcome is the user's draft with the replacements made, as it would be read afresh, with its
// quotations as they were. The promised count is the source's count there.
pub spec fn is_reworded_draft(
  offered: Suggestion,
  book: Casebook,
  before: Reading,
  source: Source,
) -> Bool {
  has_true_count(offered, book, before, source)
    and quotations.are_unchanged(before.story, offered.outcome.story)
}

spec fn has_true_count(
  offered: Suggestion,
  book: Casebook,
  before: Reading,
  source: Source,
) -> Bool {
  offered.outcome.story == rewrite.apply(before.story, offered.replacements, source)
    and offered.outcome.value == Reading.new(book, offered.outcome.story)
    and offered.count == crowd.size_of(book.staff.people, offered.outcome.details(source))
    and (offered.outcome.tally(source)?.count else offered.count) == offered.count
}

// Whether each of the suggestions was made for this draft and this source.
pub spec fn is_about(advice: Advice, book: Casebook, before: Reading, source: Source) -> Bool {
  (every offered in advice.broader { is_reworded_draft(offered, book, before, source) })
    and if advice.deletion is some(offered) { is_reworded_draft(offered, book, before, source) }
}

// No source's count is lower than it was.
spec fn loses_nobody(offered: Suggestion, book: Casebook, before: Reading, source: Source) -> Bool {
  people = book.staff.people
  offered.count >= crowd.size_of(people, before.details(source))
    and every after in offered.outcome.tallies {
      after.count >= crowd.size_of(people, before.details(after.source))
    }
}

// A count only grows by what's taken out: a detail with any of its words left still counts.
spec fn is_still_counted(tally: Tally, after: Reading, replacements: [Replacement]) -> Bool {
  every mention in tally.mentions {
    is_inside(mention.span, replacements) or after.details(tally.source).has(mention.detail)
  }
}

// A dismissed detail's words are only replaced if a counted detail shares them.
spec fn leaves_dismissed_words(before: Reading, replacements: [Replacement]) -> Bool {
  every tally in before.tallies {
    every mention in tally.dismissed {
      (every each in replacements { not have_cell_in_common(each.span, mention.span) })
        or any other in before.tallies {
          any counted in other.mentions { have_cell_in_common(counted.span, mention.span) }
        }
    }
  }
}

spec fn have_cell_in_common(a: Span, b: Span) -> Bool { a.start < b.end and b.start < a.end }

spec fn is_inside(span: Span, replacements: [Replacement]) -> Bool {
  any each in replacements { each.span.start <= span.start and span.end <= each.span.end }
}

// It writes the wordings of one line of the hierarchy, and none of them goes uncounted.
spec fn is_counted_phrase(offered: Suggestion, book: Casebook, before: Reading) -> Bool {
  offered.column < book.phrases.columns.size
    and any term in book.phrases.columns[offered.column].terms {
      is_worded_from(term, offered.replacements) and every tally in before.tallies {
        gains_detail(tally, Detail { column: offered.column, range: term.range }, offered, before)
      }
    }
}

spec fn is_worded_from(term: Term, replacements: [Replacement]) -> Bool {
  every each in replacements { term.wordings.any(wording => wording.text == each.wording) }
}

// The source has the detail once for each replaced span that was tagged with it, besides wherever
// else it had it. A pin's words may have held it already, as "factory by the river" does.
spec fn gains_detail(tally: Tally, detail: Detail, offered: Suggestion, before: Reading) -> Bool {
  offered.outcome.details(tally.source).count(each => each == detail)
    >= tally.mentions.count(
      each => each.detail == detail and not is_inside(each.span, offered.replacements)
    ) + offered.replacements.count(each => reading.is_tagged(before.story, each.span, tally.source))
}

// It writes no new words, and nothing that's left about its column rules anyone out.
spec fn is_full_deletion(offered: Suggestion, book: Casebook, source: Source) -> Bool {
  (every each in offered.replacements { each.wording == "" or each.wording == "…" })
    and every detail in offered.outcome.details(source) {
      if detail.column == offered.column {
        every person in book.staff.people { crowd.is_true_of(person, detail) }
      }
    }
}

// The first wins a tie.
fn most_helpful(candidates: [Suggestion]) -> Suggestion? {
  claim (result is none) == candidates.is_empty()
  claim if result is some(best) {
    candidates.has(best) and every other in candidates { other.count <= best.count }
  }

  candidates.min_by(candidate => -candidate.count)
}

fn best_omission(
  book: Casebook,
  before: Reading,
  tally: Tally,
  columns: [Size],
  deletions: [Suggestion],
) -> Omission? {
  claim every column in columns {
    result is some(best)
      and best.count >= crowd_without(column, book, before, tally.source)
      and if deletion(book, before, tally, column, :writer) is some(other) {
        best.count >= other.count or deletions.any(each => each.column == column)
      }
  }

  columns
    .map(column => omission_of(book, before, tally, column, deletions))
    .min_by(omission => -omission.count)
}

// If the column isn't among the editor's deletions, its words may be quoted, and take another fact
// with them when the writer cuts them, as "in her forties" does.
fn omission_of(
  book: Casebook,
  before: Reading,
  tally: Tally,
  column: Size,
  deletions: [Suggestion],
) -> Omission {
  rest = crowd.without_column(before.details(tally.source), column)
  count = crowd.count(book.staff.people, rest)
  if not deletions.any(each => each.column == column)
      and deletion(book, before, tally, column, :writer) is some(by_hand) {
    return Omission { column, count: max(count, by_hand.count) }
  }

  Omission { column, count }
}

// Orders the columns by how few people fit what's said about that column alone. That settles ties,
// and so gives a place to start when no single change would add anyone.
fn most_telling_first(book: Casebook, tally: Tally) -> List<Size> {
  claim every column in 0..book.phrases.columns.size { result.has(column) }

  details = tally.details()
  List.filled_by(book.phrases.columns.size, column => Size(column)).sorted_by(column => {
    crowd.count(book.staff.people, details.filter(detail => detail.column == column))
  })
}

// Gives up as little as it can: the narrowest phrase that makes the crowd large enough, or else the
// narrowest that adds anyone, or else the narrowest of all.
fn broader_phrase(book: Casebook, before: Reading, tally: Tally, column: Size) -> Suggestion? {
  claim if result is some(offered) {
    is_sound(offered, book, before, tally.source) and is_counted_phrase(offered, book, before)
  }

  var best: Suggestion? = none
  for term in book.phrases.columns[column].terms.sorted_by(
    each => each.range.high - each.range.low
  ) {
    found = broadened_to(term, book, before, tally, column) else continue
    if not book.is_too_small(found.count) { return found }
    if best is none or (best?.count == tally.count and found.count > tally.count) { best = found }
  }

  best
}

// Puts a term's wordings in place of every narrower mention that isn't quoted.
fn broadened_to(
  term: Term,
  book: Casebook,
  before: Reading,
  tally: Tally,
  column: Size,
) -> Suggestion? {
  claim if result is some(offered) {
    is_sound(offered, book, before, tally.source)
      and offered.column == column
      and is_worded_from(term, offered.replacements)
      and every each in before.tallies {
        gains_detail(each, Detail { column, range: term.range }, offered, before)
      }
  }

  narrower = tally.mentions.filter(mention => {
    broadened(mention, column, term) is not none and not before.is_quoted(mention)
  })

  replacements = merged(narrower).filter_map(mention => broadened(mention, column, term))
  if changes_no_word(before, replacements) { return none }
  found = try attempt(book, before, tally.source, column, replacements)
  meant = Detail { column, range: term.range }
  if before.tallies.all(each => is_counted_for(each, meant, found, before)) { found } else { none }
}

// Pinned words may be the broader phrase already. To drop just the pin would hide nothing from a
// reader.
fn changes_no_word(before: Reading, replacements: [Replacement]) -> Bool {
  replacements.all(each => is_same_name(before.story.quote(each.span), each.wording))
}

// A new phrase can be lost in its neighbor, as "member of management" is after "staff". It also has
// only one tag, so it can't stand in for words that two sources share.
fn is_counted_for(tally: Tally, meant: Detail, found: Suggestion, before: Reading) -> Bool {
  claim result == gains_detail(tally, meant, found, before)

  kept = tally.mentions.count(mention => {
    mention.detail == meant and not found.replacements.any(each => each.span.covers(mention.span))
  })

  places = found.replacements.count(each => reading.is_about(before.story, each.span, tally.source))
  found.outcome.details(tally.source).count(each => each == meant) >= kept + places
}

// A denial is left alone, since to deny a broader phrase says more.
fn broadened(mention: Mention, column: Size, term: Term) -> Replacement? {
  detail = mention.detail
  if detail.column != column or detail.is_denied { return none }
  if term.range == detail.range or not term.range.covers(detail.range) { return none }
  Replacement { span: mention.span, wording: try term.offer(mention.form) }
}

// Deletes every mention of a column, since any that was left would still give the fact away. So the
// editor can't do it if one is quoted. One that fits everyone stays, as the "employee" of
// "long-serving employee" does when a role goes.
fn deletion(
  book: Casebook,
  before: Reading,
  tally: Tally,
  column: Size,
  hand: Hand = :editor,
) -> Suggestion? {
  claim if result is some(offered) {
    offered.column == column
      and has_true_count(offered, book, before, tally.source)
      and is_full_deletion(offered, book, tally.source)
      and if hand is :editor { is_sound(offered, book, before, tally.source) }
  }

  telling = telling_mentions(book, tally, column)
  if hand is :editor and telling.any(mention => before.is_quoted(mention)) { return none }

  spans = merged(telling).map(mention => mention.span)
  cut(book, before, tally.source, column, spans, hand)
    else cut(book, before, tally.source, column, with_overlaps(spans, before.mentions), hand)
}

// The source's mentions of a column that rule someone out.
pub fn telling_mentions(book: Casebook, tally: Tally, column: Size) -> List<Mention> {
  tally.mentions
    .filter(mention => mention.detail.column == column)
    .filter(mention => not mention.detail.fits_everyone(book.staff.people))
}

// Leaves an ellipsis if the neighbors would otherwise join, as those of "not her manager" would.
fn cut(
  book: Casebook,
  before: Reading,
  source: Source,
  column: Size,
  spans: [Span],
  hand: Hand,
) -> Suggestion? {
  claim if result is some(offered) {
    offered.column == column
      and has_true_count(offered, book, before, source)
      and is_full_deletion(offered, book, source)
      and if hand is :editor { is_sound(offered, book, before, source) }
  }

  rest = crowd.without_column(before.details(source), column)
  for wording in ["", "…"] {
    replacements = spans.map(span => Replacement { span, wording })
    found = attempt(book, before, source, column, replacements, hand) else continue
    if crowd.is_no_narrower(book.staff.people, found.outcome.details(source), rest) { return found }
  }

  none
}

// Widens mentions' spans to take in the mentions that share words with them. Neither the site nor
// the role can go from "head office worker" without the other.
fn with_overlaps(spans: [Span], mentions: [Mention]) -> List<Span> {
  runs = merged(mentions).map(mention => mention.span)
  var widened = spans.map(span => runs[runs.partition_point(run => run.start <= span.start) - 1])
  widened.dedup()
  widened
}

// Makes one mention of those that share words, as a pin and what's recognized in it do. It's the
// earliest, then the longest and then the pin, widened to take in the others.
fn merged(mentions: [Mention]) -> List<Mention> {
  var runs = List<Mention>()
  for mention in mentions.sorted_by(each => (each.span.start, -each.span.end, not each.is_pinned)) {
    if edit runs.last() is some(run) and mention.span.start < run.span.end {
      run.span = Span { start: run.span.start, end: max(run.span.end, mention.span.end) }
    } else {
      runs.push(mention)
    }
  }

  runs
}

// New words can join their neighbors to say something that wasn't said before, so this refuses an
// outcome that's narrower for any source.
fn attempt(
  book: Casebook,
  before: Reading,
  source: Source,
  column: Size,
  take replacements: List<Replacement>,
  hand: Hand = :editor,
) -> Suggestion? {
  claim if result is some(offered) {
    has_true_count(offered, book, before, source)
      and if hand is :editor { is_sound(offered, book, before, source) }
  }

  if replacements.is_empty() or not spares_dismissed(before, replacements) { return none }
  reworded = rewrite.apply(before.story, replacements, source)
  if hand is :editor and not quotations.are_kept(before.story, reworded) { return none }

  after = Reading.new(book, reworded)
  if not keeps_crowd(book, before, after.details(source), source) { return none }
  if not after.tallies.all(each => keeps_crowd(book, before, each.details(), each.source)) {
    return none
  }

  if garbles_another(before, after, replacements) { return none }
  if not before.tallies.all(each => keeps_counting(each, after, replacements)) { return none }

  count = crowd.count(book.staff.people, after.details(source))
  Suggestion { column, replacements, count, outcome: Frozen.of(after) }
}

fn spares_dismissed(before: Reading, replacements: [Replacement]) -> Bool {
  claim if result { leaves_dismissed_words(before, replacements) }

  before.tallies.all(tally => tally.dismissed.all(mention => {
    not is_touched(mention, replacements)
      or before.tallies.any(other => other.mentions.any(each => each.span.overlaps(mention.span)))
  }))
}

fn is_touched(mention: Mention, replacements: [Replacement]) -> Bool {
  replacements.any(each => each.span.overlaps(mention.span))
}

fn keeps_crowd(book: Casebook, before: Reading, details: [Detail], source: Source) -> Bool {
  claim if result {
    crowd.size_of(book.staff.people, details)
      >= crowd.size_of(book.staff.people, before.details(source))
  }

  known = before.details(source)
  if not crowd.is_no_narrower(book.staff.people, details, known) { return false }

  // The check compares details, and this is why that settles the counts.
  proof crowd.broadening_loses_nobody(book.staff.people, known, details)
  true
}

// Whether a detail is no longer recognized though some of its words remain. A reader might still
// understand those, so the larger count would be a false comfort. It's no matter if the detail was
// only a dismissed one.
fn garbles_another(before: Reading, after: Reading, replacements: [Replacement]) -> Bool {
  excused = Set.of(
    before.tallies
      .flat_map(tally => tally.dismissed.filter(mention => is_touched(mention, replacements)))
      .filter(mention => not before.tallies.any(tally => tally.mentions.has(mention)))
  )
  var missing = Map<Detail, Int>()
  for mention in before.mentions {
    if not is_replaced(mention, replacements) and not excused.has(mention) {
      missing.increment(mention.detail)
    }
  }

  for mention in after.mentions { missing.get_or_insert(mention.detail, 0) -= 1 }
  missing.any((_, mentions) => mentions > 0)
}

// Whether the details that stay in the story still count for their source. One wouldn't if it lost
// its only tagged word.
fn keeps_counting(tally: Tally, after: Reading, replacements: [Replacement]) -> Bool {
  claim if result { is_still_counted(tally, after, replacements) }

  details = after.details(tally.source)
  tally.mentions.all(mention => is_replaced(mention, replacements) or details.has(mention.detail))
}

fn is_replaced(mention: Mention, replacements: [Replacement]) -> Bool {
  claim if result { is_inside(mention.span, replacements) }

  begun = replacements.partition_point(each => each.span.start <= mention.span.start)
  begun > 0 and mention.span.end <= replacements[begun - 1].span.end
}
