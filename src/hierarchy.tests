import ./exercise

const small = """
  // A comment.
  [team]
  office | in the office
    money
      Finance: finance / accounts | in finance
      Audit: audit
    IT: IT
  Yard: yard

  [age]
  16..99: #-year-old
  40..49: fortysomething
  60..: senior
  """

// Its columns.
const team = 0
const age = 1

fn ranges(column: Column) -> List<(Text, Int, Int)> {
  column.terms.map(term => (term.name, term.range.low, term.range.high))
}

test "a broader phrase covers just the values below it" {
  teams = read(small).columns[team]
  expect teams.values == ["Finance", "Audit", "IT", "Yard"]
  expect ranges(teams) == [
    ("office", 0, 2),
    ("money", 0, 1),
    ("Finance", 0, 0),
    ("Audit", 1, 1),
    ("IT", 2, 2),
    ("Yard", 3, 3),
  ]
}

test "a column of numbers has ranges" {
  expect ranges(read(small).columns[age])
    == [("16..99", 16, 99), ("40..49", 40, 49), ("60..", 60, unlimited)]
}

test "the wording on offer has the same form, or else the first" {
  columns = read(small).columns
  expect columns[team].terms[0].offer(1) == "in the office"
  expect columns[team].terms[1].offer(1) == "money"
  expect columns[age].terms[0].offer(0) is none
}

test "a detail's meaning is put in words" {
  phrases = read(small)
  expect phrases.meaning(Detail { column: team, range: Range { low: 0, high: 1 } }) == "money"
  expect phrases.meaning(Detail { column: team, range: Range { low: 0, high: 3 } }) == "any"
  expect phrases.meaning(Detail { column: team, range: Range { low: 2, high: 2 }, is_denied: true })
    == "not IT"
  expect phrases.meaning(Detail { column: age, range: Range { low: 40, high: 49 } }) == "40–49"
  expect phrases.meaning(Detail { column: age, range: Range { low: 11, high: unlimited } })
    == "11 or more"
}

test "a mistake is refused, with its line" {
  expect read("") fails Mistake { line: 1, message: "there are no phrases" }
  expect read("a: a") fails Mistake { line: 1, .. }
  expect read("[x]\n[y]\na: a") fails Mistake { line: 1, .. }
  expect read("[x]\na: a\n[X]\nb: b") fails Mistake { line: 3, .. }
  expect read("[x]\na: a\nA: b") fails Mistake { line: 3, .. }
  expect read("[x]\na: one-two\nb: One two") fails Mistake { line: 3, .. }
  expect read("[x]\na: a\n  b: b") fails Mistake { line: 2, .. }
  expect read("[x]\ngroup\na: a") fails Mistake { line: 2, .. }
  expect read("[x]\na: a |") fails Mistake { line: 2, .. }
  expect read("[x]\na: # a") fails Mistake { line: 2, .. }
  expect read("[x]\n1..2: a\n{each("5..4: b", "b", "x..: b", "1..2: # of #")}") fails Mistake {
    line: 3,
    ..,
  }
}

test "a tab that only looks like its neighbor's spaces is refused" {
  // It would leave b out of the group, and so give the group's phrase the wrong count.
  expect read("[x]\n  group\n    a: a\n\tb: b") fails Mistake { line: 4, .. }
  expect read("[x]\none\n    a: a\nother\n\tb: b").columns[0].values == ["a", "b"]
}

test "a no-break space that only looks like its neighbor's spaces is refused" {
  expect read("[x]\ngroup\n  a: a\n\u{a0}\u{a0}b: b") fails Mistake { line: 4, .. }
}

test "any text is read or refused" (text: Text) {
  _ = read("[x]\n{text}") catch Mistake(_) { return }
}

test "the exercise's hierarchy is valid" { expect read(exercise.hierarchy).columns.size == 6 }
