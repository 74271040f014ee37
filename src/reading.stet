// What a draft gives away about each of its sources.
import ./casebook { Casebook }
import ./crowd { Detail, Person }
import ./dismissals
import ./draft { Draft, Source, Span }
import ./pins
import ./quotations
import ./recognize { Mention }
import ./words { is_word_char }

// One source's counted mentions in reading order, how many people fit after each, and how many fit
// in all.
pub data Tally {
  source: Source,
  mentions: List<Mention>,
  counts: List<Size>,
  count: Size,
  doubt: Doubt?,
  dismissed: List<Mention>,
} where counts.size == mentions.size

// A crowd is large enough, but only `count` people would fit if the mention at `at`, which is
// denied, were read plainly.
pub data Doubt { at: Size, count: Size }

pub fn Tally.details(self) -> List<Detail> { @mentions.map(mention => mention.detail) }

// The story can't be changed apart from its counts, so they're never out of date.
pub type Reading {
  pub readonly story: Draft,
  pub readonly mentions: List<Mention>,  // recognized or pinned, including those that aren't tagged
  pub readonly tallies: List<Tally>,
  in_quotation: List<Bool>,  // for each character
}
  claim @in_quotation.size == @story.cells.size
  claim every at, is_quoted in @in_quotation {
    is_quoted == quotations.ends_in_quotation(@story.cells[..at + 1])
  }

pub fn Reading.new(book: Casebook, take story: Draft) -> Reading {
  claim result.story == old story
  claim result.mentions
    == (book.recognizer.mentions(result.story.cells) + pins.mentions(result.story)).sorted_by(
      mention => mention.span.start
    )

  claim every cell in result.story.cells {
    if cell.source is some(source) { result.tallies.any(each => each.source == source) }
  }

  claim every each in result.tallies {
    is_exact(each, book.staff.people, result.story, result.mentions)
  }

  claim every each in result.tallies {
    if each.count < book.minimum {
      each.doubt is none
    } else {
      is_worst_doubt(each.doubt, book, each.mentions.map(mention => mention.detail))
    }
  }

  claim every source: Source {
    result.details(source)
      == result.mentions
        .filter(mention => is_counted(result.story, mention, source))
        .map(mention => mention.detail)
  }

  // No pin on a source's words goes uncounted, whatever is dismissed.
  claim every cell in result.story.cells {
    if cell.source is some(source) {
      every pin in cell.pins() { result.details(source).has(pin) }
    }
  }

  mentions = (book.recognizer.mentions(story.cells) + pins.mentions(story)).sorted_by(
    mention => mention.span.start
  )
  tallies = story.sources().map(source => tally_for(source, book, story, mentions))
  proof pins_are_counted(story, mentions)
  Reading { in_quotation: quotations.find(story), story, mentions, tallies }
}

proof fn pins_are_counted(story: Draft, mentions: [Mention]) {
  require every at, cell in story.cells {
    every pin in cell.pins() {
      any mention in mentions {
        mention.is_pinned and mention.detail == pin and mention.span.has(at)
      }
    }
  }

  claim every cell in story.cells {
    if cell.source is some(source) {
      every pin in cell.pins() {
        mentions
          .filter(mention => is_counted(story, mention, source))
          .map(mention => mention.detail)
          .has(pin)
      }
    }
  }
}

pub fn Reading.tally(self, source: Source) -> read Tally? {
  @tallies.first_where(each => each.source == source)
}

pub fn Reading.details(self, source: Source) -> List<Detail> {
  if @tally(source) is some(found) { found.details() } else { [] }
}

// Whether any of a mention's words is in a quotation.
pub fn Reading.is_quoted(self, mention: Mention) -> Bool {
  claim result == any at in mention.span.start..mention.span.end {
    at < @story.cells.size
      and is_word_char(@story.cells[at].char)
      and quotations.ends_in_quotation(@story.cells[..at + 1])
  }

  for at in mention.span.start..mention.span.end {
    if @in_quotation[at] and is_word_char(@story.cells[at].char) { return true }
  }

  false
}

// The story without the dismissals that have stopped applying. An edit starts from this, so that
// it can't bring one of them back.
pub fn Reading.settled_story(self) -> Draft {
  claim result.has_words_and_tags_of(@story)

  var story = copy @story
  for edit cell in story.cells {
    if not cell.dismissals().is_empty() { cell.set_dismissals([]) }
  }

  for tally in @tallies {
    for mention in tally.dismissed { dismissals.add(edit story, mention, tally.source) }
  }

  story
}

// How many details were recognized or pinned but belong to no source, and so aren't counted.
pub fn Reading.untagged_count(self) -> Size {
  @mentions.count(
    mention => @story.cells[mention.span.start..mention.span.end].all(cell => cell.source is none)
  )
}

pub spec fn is_tagged(story: Draft, span: Span, source: Source) -> Bool {
  any at in span.start..span.end { at < story.cells.size and story.cells[at].source == source }
}

spec fn is_counted(story: Draft, mention: Mention, source: Source) -> Bool {
  is_tagged(story, mention.span, source)
    and (mention.is_pinned or not dismissals.hides(story, mention, source))
}

// The tally lists just the mentions that are tagged with its source, and counts just the people who
// fit those that aren't dismissed.
spec fn is_exact(tally: Tally, people: [Person], story: Draft, mentions: [Mention]) -> Bool {
  details = tally.mentions.map(mention => mention.detail)
  tally.mentions == mentions.filter(mention => is_counted(story, mention, tally.source))
    and tally.dismissed == mentions.filter(
      mention => is_tagged(story, mention.span, tally.source)
        and dismissals.hides(story, mention, tally.source)
    )
    and tally.count == crowd.size_of(people, details)
    and every at, left in tally.counts { left == crowd.size_of(people, details[..at + 1]) }
}

// Whether reading the detail at `at` plainly would leave someone, but too few.
spec fn may_expose(book: Casebook, details: [Detail], at: Int) -> Bool {
  0 <= at < details.size
    and details[at].is_denied
    and 0 < crowd.size_if_plain(book.staff.people, details, at) < book.minimum
}

// No denial that may expose the source goes without a doubt, and the doubt is about the worst.
spec fn is_worst_doubt(doubt: Doubt?, book: Casebook, details: [Detail]) -> Bool {
  worst = doubt else return every at in 0..details.size { not may_expose(book, details, at) }
  may_expose(book, details, worst.at)
    and worst.count == crowd.size_if_plain(book.staff.people, details, worst.at)
    and every at in 0..details.size {
      left = crowd.size_if_plain(book.staff.people, details, at)
      if may_expose(book, details, at) {
        left > worst.count or (left == worst.count and at >= worst.at)
      }
    }
}

// Whether any of the span is tagged with the source, which is enough for a mention to count.
pub fn has_tag(story: Draft, span: Span, source: Source) -> Bool {
  claim result == is_tagged(story, span, source)

  story.cells[span.start..span.end].any(cell => cell.source == source)
}

fn tally_for(source: Source, book: Casebook, story: Draft, all_mentions: [Mention]) -> Tally {
  claim result.source == source and is_exact(result, book.staff.people, story, all_mentions)
  claim if result.count < book.minimum {
    result.doubt is none
  } else {
    is_worst_doubt(result.doubt, book, result.mentions.map(mention => mention.detail))
  }

  mentions = all_mentions.filter(
    mention => has_tag(story, mention.span, source) and not dismissals.hides(story, mention, source)
  )
  details = mentions.map(mention => mention.detail)
  count = crowd.count(book.staff.people, details)
  Tally {
    source,
    mentions,
    counts: crowd.running_counts(book.staff.people, details),
    count,
    doubt: if book.is_too_small(count) { none } else { worst_doubt(book, details) },
    dismissed: all_mentions.filter(
      mention => dismissals.hides(story, mention, source) and has_tag(story, mention.span, source)
    ),
  }
}

// The denial whose plain reading leaves the fewest people, if that's someone but too few. The first
// wins a tie.
fn worst_doubt(book: Casebook, details: [Detail]) -> Doubt? {
  claim is_worst_doubt(result, book, details)

  if not details.any(detail => detail.is_denied) { return none }
  var worst: Doubt? = none
  for at, count in crowd.near_misses(book.staff.people, details) {
    if details[at].is_denied and 0 < count < (worst?.count else book.minimum) {
      worst = Doubt { at, count }
    }
  }

  worst
}
