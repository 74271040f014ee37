// The broader phrases, and the deletion, that are offered when a source's crowd is too small.
import ./casebook { Casebook }
import ./crowd { Detail }
import ./draft { Draft, Source, Span }
import ./hierarchy { Term, is_same_name }
import ./quotations
import ./reading { Reading, Tally }
import ./recognize { Mention }
import ./rewrite { Replacement }

pub data Suggestion {
  column: Size,
  replacements: List<Replacement>,
  outcome: Frozen<Reading>,
  count: Size,  // how many people fit the source in the outcome
}

// How many people would fit if the writer deleted what's said about a column. That's the count with
// its details left out or, if it's larger, the count for a copy of the story with their words cut.
pub data Omission { column: Size, count: Size, is_quoted: Bool }

// The editor offers to make a deletion if it can, and otherwise leaves it to the writer.
pub type Deletion = offered(Suggestion) | by_hand(Omission)

pub fn Deletion.count(self) -> Size {
  match self {
    :offered(suggestion) => suggestion.count
    :by_hand(omission) => omission.count
  }
}

pub data Advice { broader: List<Suggestion> = [], deletion: Deletion? = none }

// The deletion, if the editor can make it.
pub fn Advice.offered_deletion(self) -> read Suggestion? {
  if @deletion is some(:offered(suggestion)) { suggestion } else { none }
}

// The broader phrases are one for each column at most, best first.
pub fn advise(book: Casebook, before: Reading, tally: Tally) -> Advice {
  claim every offered in result.broader {
    is_sound(offered, book, before, tally.source) and is_counted_phrase(offered, book, before)
  }

  claim if result.deletion is some(:offered(offered)) {
    is_sound(offered, book, before, tally.source) and is_full_deletion(offered, book, tally.source)
  }

  claim if result.deletion is some(:by_hand(left)) {
    left.count == crowd_without(left.column, book, before, tally.source)
      or left.count == writers_cut(book, before, fact_in(book, before, tally, left.column))?.count
  }

  // No column could be left out to better effect, whatever the checks on a deletion refuse.
  claim if tally.count < book.minimum {
    every column in 0..book.phrases.columns.size {
      promised(result, tally) >= crowd_without(column, book, before, tally.source)
    }
  }

  // A deletion can do better than that, by taking words that another column shares.
  claim if tally.count < book.minimum {
    every column in 0..book.phrases.columns.size {
      if editors_cut(book, before, fact_in(book, before, tally, column)) is some(other) {
        result.deletion is not none and promised(result, tally) >= other.count
      }
    }
  }

  // So can one that a quotation leaves to the writer.
  claim if tally.count < book.minimum {
    every column in 0..book.phrases.columns.size {
      fact = fact_in(book, before, tally, column)
      if editors_cut(book, before, fact) is none
          and writers_cut(book, before, fact) is some(other) {
        promised(result, tally) >= other.count
      }
    }
  }

  if not book.is_too_small(tally.count) { return Advice {} }

  columns = most_telling_first(book, tally)
  broader = columns
    .filter_map(column => broader_phrase(book, before, tally, column))
    .sorted_by(suggestion => -suggestion.count)
  deletions = columns.map(column => deletion_of(book, before, fact_in(book, before, tally, column)))
  Advice { broader, deletion: most_helpful(deletions, tally.count) }
}

// The count that the advice's deletion leads to, or the present count if it has none.
spec fn promised(advice: Advice, tally: Tally) -> Int {
  match advice.deletion {
    some(:offered(suggestion)) => suggestion.count
    some(:by_hand(omission)) => omission.count
    none => tally.count
  }
}

spec fn crowd_without(column: Int, book: Casebook, before: Reading, source: Source) -> Int {
  crowd.size_of(book.staff.people, before.details(source).filter(each => each.column != column))
}

spec fn is_sound(offered: Suggestion, book: Casebook, before: Reading, source: Source) -> Bool {
  is_reworded_draft(offered, book, before, source)
    and loses_nobody(offered, book, before, source)
    and leaves_dismissed_words(before, offered.replacements)
    and every tally in before.tallies {
      is_still_counted(tally, offered.outcome, offered.replacements)
    }
}

// The outcome is the user's draft with the replacements made, as it would be read afresh, with its
// quotations as they were. The promised count is the source's count there.
pub spec fn is_reworded_draft(
  offered: Suggestion,
  book: Casebook,
  before: Reading,
  source: Source,
) -> Bool {
  has_true_count(offered, book, before, source)
    and quotations.are_unchanged(before.story, offered.outcome.story)
}

spec fn has_true_count(
  offered: Suggestion,
  book: Casebook,
  before: Reading,
  source: Source,
) -> Bool {
  offered.outcome.story == rewrite.apply(before.story, offered.replacements, source)
    and offered.outcome.value == Reading.new(book, offered.outcome.story)
    and offered.count == crowd.size_of(book.staff.people, offered.outcome.details(source))
    and (offered.outcome.tally(source)?.count else offered.count) == offered.count
}

// Whether each of the suggestions was made for this draft and this source.
pub spec fn is_about(advice: Advice, book: Casebook, before: Reading, source: Source) -> Bool {
  (every offered in advice.broader { is_reworded_draft(offered, book, before, source) })
    and if advice.deletion is some(:offered(offered)) {
      is_reworded_draft(offered, book, before, source)
    }
}

// No source's count is lower than it was.
spec fn loses_nobody(offered: Suggestion, book: Casebook, before: Reading, source: Source) -> Bool {
  people = book.staff.people
  offered.count >= crowd.size_of(people, before.details(source))
    and every after in offered.outcome.tallies {
      after.count >= crowd.size_of(people, before.details(after.source))
    }
}

// A count only grows by what's taken out: a detail with any of its words left still counts.
spec fn is_still_counted(tally: Tally, after: Reading, replacements: [Replacement]) -> Bool {
  every mention in tally.mentions {
    is_inside(mention.span, replacements) or after.details(tally.source).has(mention.detail)
  }
}

// A dismissed detail's words are only replaced if a counted detail shares them.
spec fn leaves_dismissed_words(before: Reading, replacements: [Replacement]) -> Bool {
  every tally in before.tallies {
    every mention in tally.dismissed {
      (every each in replacements { not have_cell_in_common(each.span, mention.span) })
        or any other in before.tallies {
          any counted in other.mentions { have_cell_in_common(counted.span, mention.span) }
        }
    }
  }
}

spec fn have_cell_in_common(a: Span, b: Span) -> Bool { a.start < b.end and b.start < a.end }

spec fn is_inside(span: Span, replacements: [Replacement]) -> Bool {
  any each in replacements { each.span.start <= span.start and span.end <= each.span.end }
}

// It writes the wordings of one line of the hierarchy, and none of them goes uncounted.
spec fn is_counted_phrase(offered: Suggestion, book: Casebook, before: Reading) -> Bool {
  offered.column < book.phrases.columns.size
    and any term in book.phrases.columns[offered.column].terms {
      is_worded_from(term, offered.replacements) and every tally in before.tallies {
        gains_detail(tally, Detail { column: offered.column, range: term.range }, offered, before)
      }
    }
}

spec fn is_worded_from(term: Term, replacements: [Replacement]) -> Bool {
  every each in replacements { term.wordings.any(wording => wording.text == each.wording) }
}

// The source has the detail once for each replaced span that was tagged with it, besides wherever
// else it had it. A pin's words may have held it already, as "factory by the river" does.
spec fn gains_detail(tally: Tally, detail: Detail, offered: Suggestion, before: Reading) -> Bool {
  offered.outcome.details(tally.source).count(each => each == detail)
    >= tally.mentions.count(
      each => each.detail == detail and not is_inside(each.span, offered.replacements)
    ) + offered.replacements.count(each => reading.is_tagged(before.story, each.span, tally.source))
}

// It writes no new words, and nothing that's left about its column rules anyone out.
spec fn is_full_deletion(offered: Suggestion, book: Casebook, source: Source) -> Bool {
  (every each in offered.replacements { each.wording == "" or each.wording == "…" })
    and every detail in offered.outcome.details(source) {
      if detail.column == offered.column {
        every person in book.staff.people { crowd.is_true_of(person, detail) }
      }
    }
}

// A tie goes to one that the editor can make, and then to the first. The writer is only asked for a
// deletion that would add someone to the `present` count.
fn most_helpful(deletions: [Deletion], present: Size) -> Deletion? {
  claim match result {
    some(best) => deletions.has(best) and every other in deletions { other.count() <= best.count() }
    none => every each in deletions { each is :by_hand(_) and each.count() <= present }
  }

  if deletions.all(each => each is :by_hand(_) and each.count() <= present) { return none }
  deletions.min_by(each => (-each.count(), each is :by_hand(_)))
}

// Orders the columns by how few people fit what's said about that column alone. That settles ties,
// and so gives a place to start when no single change would add anyone.
fn most_telling_first(book: Casebook, tally: Tally) -> List<Size> {
  claim every column in 0..book.phrases.columns.size { result.has(column) }

  details = tally.details()
  List.filled_by(book.phrases.columns.size, column => Size(column)).sorted_by(column => {
    crowd.count(book.staff.people, details.filter(detail => detail.column == column))
  })
}

// Gives up as little as it can: the narrowest phrase that makes the crowd large enough, or else the
// narrowest that adds anyone, or else the narrowest of all.
fn broader_phrase(book: Casebook, before: Reading, tally: Tally, column: Size) -> Suggestion? {
  claim if result is some(offered) {
    is_sound(offered, book, before, tally.source) and is_counted_phrase(offered, book, before)
  }

  var best: Suggestion? = none
  for term in book.phrases.columns[column].terms.sorted_by(
    each => each.range.high - each.range.low
  ) {
    found = broadened_to(term, book, before, tally, column) else continue
    if not book.is_too_small(found.count) { return found }
    if best is none or (best?.count == tally.count and found.count > tally.count) { best = found }
  }

  best
}

// Puts a term's wordings in place of every narrower mention that isn't quoted.
fn broadened_to(
  term: Term,
  book: Casebook,
  before: Reading,
  tally: Tally,
  column: Size,
) -> Suggestion? {
  claim if result is some(offered) {
    is_sound(offered, book, before, tally.source)
      and offered.column == column
      and is_worded_from(term, offered.replacements)
      and every each in before.tallies {
        gains_detail(each, Detail { column, range: term.range }, offered, before)
      }
  }

  narrower = tally.mentions.filter(mention => {
    broadened(mention, column, term) is not none and not before.is_quoted(mention)
  })

  replacements = merged(narrower).filter_map(mention => broadened(mention, column, term))
  if changes_no_word(before, replacements) { return none }
  found = try by_editor(book, before, tally.source, column, replacements)
  meant = Detail { column, range: term.range }
  if before.tallies.all(each => is_counted_for(each, meant, found, before)) { found } else { none }
}

// Pinned words may be the broader phrase already. To drop just the pin would hide nothing from a
// reader.
fn changes_no_word(before: Reading, replacements: [Replacement]) -> Bool {
  replacements.all(each => is_same_name(before.story.quote(each.span), each.wording))
}

// A new phrase can be lost in its neighbor, as "member of management" is after "staff". It also has
// only one tag, so it can't stand in for words that two sources share.
fn is_counted_for(tally: Tally, meant: Detail, found: Suggestion, before: Reading) -> Bool {
  claim result == gains_detail(tally, meant, found, before)

  kept = tally.mentions.count(mention => {
    mention.detail == meant and not found.replacements.any(each => each.span.covers(mention.span))
  })

  places = found.replacements.count(each => reading.is_about(before.story, each.span, tally.source))
  found.outcome.details(tally.source).count(each => each == meant) >= kept + places
}

// A denial is left alone, since to deny a broader phrase says more.
fn broadened(mention: Mention, column: Size, term: Term) -> Replacement? {
  detail = mention.detail
  if detail.column != column or detail.is_denied { return none }
  if term.range == detail.range or not term.range.covers(detail.range) { return none }
  Replacement { span: mention.span, wording: try term.offer(mention.form) }
}

// What a draft says about one column for a source. A deletion has to take all of the mentions,
// since any that was left would still give the fact away.
pub data Fact { source: Source, column: Size, mentions: List<Mention>, is_quoted: Bool }

// A mention that fits everyone isn't a part of it, so the "employee" of "long-serving employee"
// stays when a role goes.
pub fn fact_in(book: Casebook, before: Reading, tally: Tally, column: Size) -> Fact {
  claim result.source == tally.source and result.column == column

  mentions = tally.mentions
    .filter(mention => mention.detail.column == column)
    .filter(mention => not mention.detail.fits_everyone(book.staff.people))
  is_quoted = mentions.any(mention => before.is_quoted(mention))
  Fact { source: tally.source, column, mentions, is_quoted }
}

fn deletion_of(book: Casebook, before: Reading, fact: Fact) -> Deletion {
  if editors_cut(book, before, fact) is some(suggestion) { return :offered(suggestion) }

  // Quoted words can take another fact with them when they're cut, as "in her forties" does.
  left_out = crowd.count(book.staff.people, other_details(before, fact))
  count = max(left_out, writers_cut(book, before, fact)?.count else left_out)
  :by_hand(Omission { column: fact.column, count, is_quoted: fact.is_quoted })
}

// The first way to cut a fact that works, and leaves the quotations alone.
pub fn editors_cut(book: Casebook, before: Reading, fact: Fact) -> Suggestion? {
  claim if result is some(offered) {
    offered.column == fact.column
      and is_sound(offered, book, before, fact.source)
      and is_full_deletion(offered, book, fact.source)
      and offered.count >= crowd_without(fact.column, book, before, fact.source)
  }

  if fact.is_quoted { return none }
  for replacements in ways_to_cut(fact, before) {
    found = by_editor(book, before, fact.source, fact.column, replacements) else continue
    if is_gone(fact, book, before, found) { return found }
  }

  none
}

// The first way that works for the writer, who may change a quotation.
pub fn writers_cut(book: Casebook, before: Reading, fact: Fact) -> Suggestion? {
  claim if result is some(found) {
    found.column == fact.column
      and has_true_count(found, book, before, fact.source)
      and is_full_deletion(found, book, fact.source)
  }

  for replacements in ways_to_cut(fact, before) {
    found = by_writer(book, before, fact.source, fact.column, replacements) else continue
    if is_gone(fact, book, before, found) { return found }
  }

  none
}

// From the least change to the most. An ellipsis keeps the neighbors from joining, as those of "not
// her manager" would.
fn ways_to_cut(fact: Fact, before: Reading) -> List<List<Replacement>> {
  claim every way in result {
    every each in way { each.wording == "" or each.wording == "…" }
  }

  if fact.mentions.is_empty() { return [] }
  own = merged(fact.mentions).map(mention => mention.span)
  widened = with_overlaps(own, before.mentions)
  [replaced(own, ""), replaced(own, "…"), replaced(widened, ""), replaced(widened, "…")]
}

fn replaced(spans: [Span], wording: Str) -> List<Replacement> {
  spans.map(span => Replacement { span, wording })
}

// Whether a cut leaves no more than the source's other details.
fn is_gone(fact: Fact, book: Casebook, before: Reading, cut: Suggestion) -> Bool {
  left = cut.outcome.details(fact.source)
  others = other_details(before, fact)
  if not crowd.is_no_narrower(book.staff.people, left, others) { return false }

  // So the editor's cut is never worse than leaving the fact's details out.
  proof crowd.broadening_loses_nobody(book.staff.people, others, left)
  true
}

fn other_details(before: Reading, fact: Fact) -> List<Detail> {
  crowd.without_column(before.details(fact.source), fact.column)
}

// Widens mentions' spans to take in the mentions that share words with them. Neither the site nor
// the role can go from "head office worker" without the other.
fn with_overlaps(spans: [Span], mentions: [Mention]) -> List<Span> {
  runs = merged(mentions).map(mention => mention.span)
  var widened = spans.map(span => runs[runs.partition_point(run => run.start <= span.start) - 1])
  widened.dedup()
  widened
}

// Makes one mention of those that share words, as a pin and what's recognized in it do. It's the
// earliest, then the longest and then the pin, widened to take in the others.
fn merged(mentions: [Mention]) -> List<Mention> {
  var runs = List<Mention>()
  for mention in mentions.sorted_by(each => (each.span.start, -each.span.end, not each.is_pinned)) {
    if edit runs.last() is some(run) and mention.span.start < run.span.end {
      run.span = Span { start: run.span.start, end: max(run.span.end, mention.span.end) }
    } else {
      runs.push(mention)
    }
  }

  runs
}

// Tries a change that the editor would make, so it mustn't change a quotation.
fn by_editor(
  book: Casebook,
  before: Reading,
  source: Source,
  column: Size,
  take replacements: List<Replacement>,
) -> Suggestion? {
  claim if result is some(offered) { is_sound(offered, book, before, source) }

  story = try reworded(before, replacements, source)
  if not quotations.are_kept(before.story, story) { return none }
  checked(book, before, source, column, replacements, story)
}

// Tries a change that the writer would make by hand.
fn by_writer(
  book: Casebook,
  before: Reading,
  source: Source,
  column: Size,
  take replacements: List<Replacement>,
) -> Suggestion? {
  claim if result is some(found) { has_true_count(found, book, before, source) }

  story = try reworded(before, replacements, source)
  checked(book, before, source, column, replacements, story)
}

// A copy of the story with the replacements made, if there are any and they spare what's dismissed.
fn reworded(before: Reading, replacements: [Replacement], source: Source) -> Draft? {
  if replacements.is_empty() or not spares_dismissed(before, replacements) { return none }
  rewrite.apply(before.story, replacements, source)
}

// Reads the reworded story afresh. New words can join their neighbors to say something that wasn't
// said before, so this refuses an outcome that's narrower for any source.
fn checked(
  book: Casebook,
  before: Reading,
  source: Source,
  column: Size,
  take replacements: List<Replacement>,
  take story: Draft,
) -> Suggestion? {
  after = Reading.new(book, story)
  if not keeps_crowd(book, before, after.details(source), source) { return none }
  if not after.tallies.all(each => keeps_crowd(book, before, each.details(), each.source)) {
    return none
  }

  if garbles_another(before, after, replacements) { return none }
  if not before.tallies.all(each => keeps_counting(each, after, replacements)) { return none }

  count = crowd.count(book.staff.people, after.details(source))
  Suggestion { column, replacements, count, outcome: Frozen.of(after) }
}

fn spares_dismissed(before: Reading, replacements: [Replacement]) -> Bool {
  claim if result { leaves_dismissed_words(before, replacements) }

  before.tallies.all(tally => tally.dismissed.all(mention => {
    not is_touched(mention, replacements)
      or before.tallies.any(other => other.mentions.any(each => each.span.overlaps(mention.span)))
  }))
}

fn is_touched(mention: Mention, replacements: [Replacement]) -> Bool {
  replacements.any(each => each.span.overlaps(mention.span))
}

fn keeps_crowd(book: Casebook, before: Reading, details: [Detail], source: Source) -> Bool {
  claim if result {
    crowd.size_of(book.staff.people, details)
      >= crowd.size_of(book.staff.people, before.details(source))
  }

  known = before.details(source)
  if not crowd.is_no_narrower(book.staff.people, details, known) { return false }

  // The check compares details, and this is why that settles the counts.
  proof crowd.broadening_loses_nobody(book.staff.people, known, details)
  true
}

// Whether a detail is no longer recognized though some of its words remain. A reader might still
// understand those, so the larger count would be a false comfort. It's no matter if the detail was
// only a dismissed one.
fn garbles_another(before: Reading, after: Reading, replacements: [Replacement]) -> Bool {
  excused = Set.of(
    before.tallies
      .flat_map(tally => tally.dismissed.filter(mention => is_touched(mention, replacements)))
      .filter(mention => not before.tallies.any(tally => tally.mentions.has(mention)))
  )
  var missing = Map<Detail, Int>()
  for mention in before.mentions {
    if not is_replaced(mention, replacements) and not excused.has(mention) {
      missing.increment(mention.detail)
    }
  }

  for mention in after.mentions { missing.get_or_insert(mention.detail, 0) -= 1 }
  missing.any((_, mentions) => mentions > 0)
}

// Whether the details that stay in the story still count for their source. One wouldn't if it lost
// its only tagged word.
fn keeps_counting(tally: Tally, after: Reading, replacements: [Replacement]) -> Bool {
  claim if result { is_still_counted(tally, after, replacements) }

  details = after.details(tally.source)
  tally.mentions.all(mention => is_replaced(mention, replacements) or details.has(mention.detail))
}

fn is_replaced(mention: Mention, replacements: [Replacement]) -> Bool {
  claim if result { is_inside(mention.span, replacements) }

  begun = replacements.partition_point(each => each.span.start <= mention.span.start)
  begun > 0 and mention.span.end <= replacements[begun - 1].span.end
}
