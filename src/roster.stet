// The staff roster, which is a CSV file with a row for each person.
import csv
import ./amount { digits }
import ./crowd { Person }
import ./hierarchy { Column, Hierarchy, is_same_name }
import ./mistake { Mistake }

// `rows` has the cells as they were written, and `people` has the same people's facts.
pub data Roster { headings: List<Text>, rows: List<List<Text>>, people: List<Person> }
  where rows.size == people.size

// Fails at any value that the hierarchy doesn't list, since no phrase could be recognized for it.
pub fn read(text: Str, phrases: Hierarchy) -> Roster {
  read_rows(text, phrases) catch csv.ParseError(problem) {
    fail Mistake { line: problem.line, message: "{problem.kind.message()}" }
  }
}

fn read_rows(text: Str, phrases: Hierarchy) -> Roster {
  var reader = csv.named_reader(text, ',')
  headings = reader.names.map(name => copy name.trim())
  positions = phrases.columns.map(column => position_of(column, headings))
  var rows = List<List<Text>>(), people = List<Person>()
  while reader.next() {
    row = reader.row.map(cell => copy cell.trim())
    var facts = List<Int>()
    for at, column in phrases.columns {
      facts.push(fact_in(column, row[positions[at]], reader.line))
    }

    people.push(Person { facts })
    rows.push(row)
  }

  if people.is_empty() {
    fail Mistake { line: 1, message: "there's nobody on the roster" }
  }

  Roster { headings, rows, people }
}

fn position_of(column: Column, headings: [Text]) -> Size {
  position = headings.find_where(heading => is_same_name(heading, column.name))
  if position is some(at)
      and not headings[at + 1..].any(later => is_same_name(later, column.name)) {
    return at
  }

  fail Mistake {
    line: 1,
    message: "the hierarchy needs exactly one column named \"{column.name}\"",
  }
}

fn fact_in(column: Column, cell: Str, line: Int) -> Int {
  if column.is_numeric {
    return digits(cell)
      else fail Mistake { line, message: "{column.name} \"{cell}\" isn't a whole number" }
  }

  column.values.find_where(value => is_same_name(value, cell))
    else fail Mistake { line, message: "the hierarchy has no {column.name} \"{cell}\"" }
}
