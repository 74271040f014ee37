// The search for a way to delete what a draft says about one column.
part of advice

// What a draft says about one column for a source. A deletion has to take all of the mentions,
// since any that was left would still give the fact away.
data Fact { source: Source, column: Size, mentions: List<Mention>, is_quoted: Bool }

// A mention that fits everyone isn't a part of it, so the "employee" of "long-serving employee"
// stays when a role goes.
fn fact_in(book: Casebook, before: Reading, tally: Tally, column: Size) -> Fact {
  claim result.source == tally.source and result.column == column

  mentions = tally.mentions
    .filter(mention => mention.detail.column == column)
    .filter(mention => not mention.detail.fits_everyone(book.staff.people))
  is_quoted = mentions.any(mention => before.is_quoted(mention))
  Fact { source: tally.source, column, mentions, is_quoted }
}

fn deletion_of(book: Casebook, before: Reading, fact: Fact) -> Deletion {
  if editors_cut(book, before, fact) is some(suggestion) { return :offered(suggestion) }

  // Quoted words can take another fact with them when they're cut, as "in her forties" does.
  left_out = crowd.count(book.staff.people, other_details(before, fact))
  count = max(left_out, writers_cut(book, before, fact)?.count else left_out)
  :by_hand(Omission { column: fact.column, count, is_quoted: fact.is_quoted })
}

// The first way to cut a fact that works, and leaves the quotations alone.
fn editors_cut(book: Casebook, before: Reading, fact: Fact) -> Suggestion? {
  claim if result is some(offered) {
    offered.column == fact.column
      and is_sound(offered, book, before, fact.source)
      and is_full_deletion(offered, book, fact.source)
      and offered.count >= crowd_without(fact.column, book, before, fact.source)
  }

  if fact.is_quoted { return none }
  for replacements in ways_to_cut(fact, before) {
    found = by_editor(book, before, fact.source, fact.column, replacements) else continue
    if is_gone(fact, book, before, found) { return found }
  }

  none
}

// The first way that works for the writer, who may change a quotation.
fn writers_cut(book: Casebook, before: Reading, fact: Fact) -> Suggestion? {
  claim if result is some(found) {
    found.column == fact.column
      and has_true_count(found, book, before, fact.source)
      and is_full_deletion(found, book, fact.source)
  }

  for replacements in ways_to_cut(fact, before) {
    found = by_writer(book, before, fact.source, fact.column, replacements) else continue
    if is_gone(fact, book, before, found) { return found }
  }

  none
}

// From the least change to the most. An ellipsis keeps the neighbors from joining, as those of "not
// her manager" would.
fn ways_to_cut(fact: Fact, before: Reading) -> List<List<Replacement>> {
  claim every way in result {
    every each in way { each.wording == "" or each.wording == "…" }
  }

  if fact.mentions.is_empty() { return [] }
  own = merged(fact.mentions).map(mention => mention.span)
  widened = with_overlaps(own, before.mentions)
  [replaced(own, ""), replaced(own, "…"), replaced(widened, ""), replaced(widened, "…")]
}

fn replaced(spans: [Span], wording: Str) -> List<Replacement> {
  spans.map(span => Replacement { span, wording })
}

// Whether a cut leaves no more than the source's other details.
fn is_gone(fact: Fact, book: Casebook, before: Reading, cut: Suggestion) -> Bool {
  left = cut.outcome.details(fact.source)
  others = other_details(before, fact)
  if not crowd.is_no_narrower(book.staff.people, left, others) { return false }

  // So the editor's cut is never worse than leaving the fact's details out.
  proof crowd.broadening_loses_nobody(book.staff.people, others, left)
  true
}

fn other_details(before: Reading, fact: Fact) -> List<Detail> {
  crowd.without_column(before.details(fact.source), fact.column)
}

// Widens mentions' spans to take in the mentions that share words with them. Neither the site nor
// the role can go from "head office worker" without the other.
fn with_overlaps(spans: [Span], mentions: [Mention]) -> List<Span> {
  runs = merged(mentions).map(mention => mention.span)
  var widened = spans.map(span => runs[runs.partition_point(run => run.start <= span.start) - 1])
  widened.dedup()
  widened
}
