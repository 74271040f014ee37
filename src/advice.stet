// The broader phrases, and the deletion, that are offered when a source's crowd is too small.
part advice/broadening, advice/deletion, advice/promises, advice/trial

import ./casebook { Casebook }
import ./crowd { Detail }
import ./draft { Draft, Source, Span }
import ./hierarchy { Term, is_same_name }
import ./quotations
import ./reading { Reading, Tally }
import ./recognize { Mention }
import ./rewrite { Replacement }

pub data Suggestion {
  column: Size,
  replacements: List<Replacement>,
  outcome: Frozen<Reading>,
  count: Size,  // how many people fit the source in the outcome
}

// How many people would fit if the writer deleted what's said about a column. That's the count with
// its details left out or, if it's larger, the count for a copy of the story with their words cut.
pub data Omission { column: Size, count: Size, is_quoted: Bool }

// The editor offers to make a deletion if it can, and otherwise leaves it to the writer.
pub type Deletion = offered(Suggestion) | by_hand(Omission)

pub fn Deletion.count(self) -> Size {
  match self {
    :offered(suggestion) => suggestion.count
    :by_hand(omission) => omission.count
  }
}

pub data Advice { broader: List<Suggestion> = [], deletion: Deletion? = none }

// The deletion, if the editor can make it.
pub fn Advice.offered_deletion(self) -> read Suggestion? {
  if @deletion is some(:offered(suggestion)) { suggestion } else { none }
}

// The broader phrases are one for each column at most, best first.
pub fn advise(book: Casebook, before: Reading, tally: Tally) -> Advice {
  claim every offered in result.broader {
    is_sound(offered, book, before, tally.source) and is_counted_phrase(offered, book, before)
  }

  claim if result.deletion is some(:offered(offered)) {
    is_sound(offered, book, before, tally.source) and is_full_deletion(offered, book, tally.source)
  }

  claim if result.deletion is some(:by_hand(left)) {
    left.count == crowd_without(left.column, book, before, tally.source)
      or left.count == writers_cut(book, before, fact_in(book, before, tally, left.column))?.count
  }

  // No column could be left out to better effect, whatever the checks on a deletion refuse.
  claim if tally.count < book.minimum {
    every column in 0..book.phrases.columns.size {
      promised(result, tally) >= crowd_without(column, book, before, tally.source)
    }
  }

  // A deletion can do better than that, by taking words that another column shares.
  claim if tally.count < book.minimum {
    every column in 0..book.phrases.columns.size {
      if editors_cut(book, before, fact_in(book, before, tally, column)) is some(other) {
        result.deletion is not none and promised(result, tally) >= other.count
      }
    }
  }

  // So can one that a quotation leaves to the writer.
  claim if tally.count < book.minimum {
    every column in 0..book.phrases.columns.size {
      fact = fact_in(book, before, tally, column)
      if editors_cut(book, before, fact) is none
          and writers_cut(book, before, fact) is some(other) {
        promised(result, tally) >= other.count
      }
    }
  }

  if not book.is_too_small(tally.count) { return Advice {} }

  columns = most_telling_first(book, tally)
  broader = columns
    .filter_map(column => broader_phrase(book, before, tally, column))
    .sorted_by(suggestion => -suggestion.count)
  deletions = columns.map(column => deletion_of(book, before, fact_in(book, before, tally, column)))
  Advice { broader, deletion: most_helpful(deletions, tally.count) }
}

// A tie goes to one that the editor can make, and then to the first. The writer is only asked for a
// deletion that would add someone to the `present` count.
fn most_helpful(deletions: [Deletion], present: Size) -> Deletion? {
  claim match result {
    some(best) => deletions.has(best) and every other in deletions { other.count() <= best.count() }
    none => every each in deletions { each is :by_hand(_) and each.count() <= present }
  }

  if deletions.all(each => each is :by_hand(_) and each.count() <= present) { return none }
  deletions.min_by(each => (-each.count(), each is :by_hand(_)))
}

// Orders the columns by how few people fit what's said about that column alone. That settles ties,
// and so gives a place to start when no single change would add anyone.
fn most_telling_first(book: Casebook, tally: Tally) -> List<Size> {
  claim every column in 0..book.phrases.columns.size { result.has(column) }

  details = tally.details()
  List.filled_by(book.phrases.columns.size, column => Size(column)).sorted_by(column => {
    crowd.count(book.staff.people, details.filter(detail => detail.column == column))
  })
}

// Makes one mention of those that share words, as a pin and what's recognized in it do. It's the
// earliest, then the longest and then the pin, widened to take in the others.
fn merged(mentions: [Mention]) -> List<Mention> {
  var runs = List<Mention>()
  for mention in mentions.sorted_by(each => (each.span.start, -each.span.end, not each.is_pinned)) {
    if edit runs.last() is some(run) and mention.span.start < run.span.end {
      run.span = Span { start: run.span.start, end: max(run.span.end, mention.span.end) }
    } else {
      runs.push(mention)
    }
  }

  runs
}
