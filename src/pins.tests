import ./fixtures { book, detail_of, span_of }
import ./markup
import ./reading { Reading }

fn pinned(marked_up: Str, meanings: [(Str, Str)]) -> Reading {
  var story = markup.read(marked_up)
  for (words, wording) in meanings { add(edit story, span_of(story, words), detail_of(wording)) }
  Reading.new(book, story)
}

test "pins are counted in reading order, besides what's recognized" {
  found = pinned(
    `{A: The source, a mother of two who keeps the books, has worked there since 2015.}`,
    [("since 2015", "for 12 years"), ("mother", "woman"), ("keeps the books", "accountant")],
  )
  expect found.tallies[0].counts == [63, 7, 3]
  expect pinned(`{A: A Finance dad}`, [("Finance dad", "man")]).tallies[0].counts == [18, 5]
}

test "the same words have a pin in each column, and a second in one replaces the first" {
  story = `{A: A grandfather in Finance spoke.}`
  both: List<(Str, Str)> = [("grandfather", "man"), ("grandfather", "aged 60 or older")]
  expect pinned(story, both).tallies[0].count == 1
  expect pinned(story, both + [("grandfather", "forty-plus")]).tallies[0].count == 4
}

test "a pin counts for each source that its words are tagged with, and for no other" {
  found = pinned(`{A: keeps} the {B: books} {C: Jo}, mom`, [
    ("keeps the books", "accountant"),
    ("mom", "woman"),
  ])
  expect found.tallies.map(tally => tally.count) == [10, 10, 120] and found.untagged_count() == 1
}
