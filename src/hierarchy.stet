// The supplied hierarchy of phrases. The top of exercise/hierarchy.txt describes its file.
import unicode
import ./amount { digits, unlimited }
import ./crowd { Detail, Range }
import ./mistake { Mistake }
import ./words

pub data Hierarchy { columns: List<Column> }

pub data Column {
  name: Text,
  is_numeric: Bool,
  values: List<Text>,  // A person's fact is a position in this, unless the column is numeric.
  terms: List<Term>,
}

// One line of the file.
pub data Term { name: Text, range: Range, wordings: List<Wording> }

// `form` says where in a sentence the wording fits.
pub data Wording { text: Text, form: Size, pieces: List<Piece> }

pub type Piece = word(Text) | capitals(Text) | number

pub fn Wording.has_number(self) -> Bool { @pieces.has(:number) }

// The wording to write in place of one that has this form, or none if the term is only recognized.
pub fn Term.offer(self, form: Size) -> Text? {
  wording = try (@wordings.first_where(each => each.form == form) else @wordings.first())
  if wording.has_number() { none } else { wording.text }
}

// Says what a detail was taken to mean, as in "Finance", "40–49" or "not manager".
pub fn Hierarchy.meaning(self, detail: Detail) -> Text {
  column = @columns[detail.column]
  name = if column.is_numeric {
    numbers_name(detail.range)
  } else if detail.range.high - detail.range.low + 1 == column.values.size
      and column.values.size > 1 {
    "any"
  } else {
    term = column.terms.last_where(each => each.range == detail.range)
      else panic("a detail that isn't a number has the range of a term")
    term.name
  }

  if detail.is_denied { "not {name}" } else { name }
}

fn numbers_name(range: Range) -> Text {
  if range.low == range.high { return "{range.low}" }
  if range.high == unlimited { return "{range.low} or more" }
  if range.low <= 0 { "up to {range.high}" } else { "{range.low}–{range.high}" }
}

// Follows the name of a broader phrase that's also the name of a value, which can't have a colon.
const broader_suffix = ": any"

// Writes a pin's range so that `range_named` reads it back.
pub fn Column.name_of(self, range: Range) -> Text {
  if @is_numeric {
    if range.low == range.high { return "{range.low}" }
    return if range.high == unlimited { "{range.low}.." } else { "{range.low}..{range.high}" }
  }

  if range.low == range.high { return @values[range.low] }
  term = @terms.last_where(each => each.range == range) else panic("a pin has the range of a term")
  is_ambiguous = @values.any(value => is_same_name(value, term.name))
  if is_ambiguous { term.name + broader_suffix } else { term.name }
}

// Why some text names nothing in a column.
pub data Unknown { message: Text }

// Reads the name of a value or a broader phrase, or in a column of numbers, a number or a range.
pub fn Column.range_named(self, text: Str) -> Range {
  if @is_numeric { return numbers_named(text) }
  if @values.find_where(value => is_same_name(value, text)) is some(at) {
    return Range { low: at, high: at }
  }

  name = text.trim_suffix(broader_suffix)
  named = @terms.filter(term => is_same_name(term.name, name))
  closest = named.min_by(term => (term.range.low == term.range.high, term.name != name))
    else fail Unknown { message: "the hierarchy has no {@name} \"{text}\"" }
  closest.range
}

fn numbers_named(text: Str) -> Range {
  if digits(text.trim()) is some(number) { return Range { low: number, high: number } }
  range = range_in(text)
    else fail Unknown { message: "expected a whole number or a range like 10..19" }
  if range.low > range.high {
    fail Unknown { message: "a range begins with its lower number" }
  }

  range
}

// A line below a column's name. `key` is the value or the range before its colon.
type Entry { line: Int, indent: Str, key: Str?, wordings: Str }
type Section { line: Int, name: Str, entries: List<Entry> = [] }

pub fn read(text: Str) -> Hierarchy {
  var columns = List<Column>()
  for section in sections_of(text) {
    if columns.any(column => is_same_name(column.name, section.name)) {
      fail Mistake { line: section.line, message: "[{section.name}] is listed twice" }
    }

    columns.push(read_column(section))
  }

  if columns.is_empty() { fail Mistake { line: 1, message: "there are no phrases" } }
  Hierarchy { columns }
}

pub fn is_same_name(a: Str, b: Str) -> Bool { unicode.name_key(a) == unicode.name_key(b) }

fn sections_of(text: Str) -> List<Section> {
  var sections = List<Section>()
  for index, whole_line in text.lines() {
    line = index + 1
    content = unicode.trim(whole_line)
    if content.is_empty() or content.starts_with("//") { continue }
    if content.strip_prefix("[")?.strip_suffix("]") is some(name) {
      sections.push(Section { line, name: name.trim() })
      continue
    }

    if sections.is_empty() {
      fail Mistake { line, message: "a column's [name] has to come first" }
    }

    (indent, _) = unicode.split_prefix_where(whole_line, char => char.is_space())
    sections[sections.size - 1].entries.push(match content.cut(':') {
      (key, some(wordings)) => Entry { line, indent, key: key.trim(), wordings }
      else => Entry { line, indent, key: none, wordings: content }
    })
  }

  sections
}

fn read_column(section: Section) -> Column {
  claim if succeeds and not result.is_numeric {
    are_values_of(result.values, section.entries)
      and result.terms.size == section.entries.size
      and every at, term in result.terms { is_range_of(term.range, section.entries, at) }
  }

  first = section.entries.first()
    else fail Mistake { line: section.line, message: "[{section.name}] has no phrases" }
  is_numeric = first.key is some(first_key) and first_key.contains("..")
  if not is_numeric { check_indents(section.entries) }
  var column = Column { name: section.name, is_numeric, values: [], terms: [] }
  var seen = Set<List<Piece>>()
  for at, entry in section.entries {
    invariant column.is_numeric == is_numeric and column.terms.size == at
    invariant if not is_numeric {
      are_values_of(column.values, section.entries[..at])
        and every done, term in column.terms { is_range_of(term.range, section.entries, done) }
    }

    range = if is_numeric {
      numbers_of(entry)
    } else {
      values_of(section.entries, at, column.values.size)
    }

    if not is_numeric and entry.key is some(value) {
      if column.values.any(earlier => is_same_name(earlier, value)) {
        fail Mistake { line: entry.line, message: "{value} is listed twice" }
      }

      column.values.push(value)
    }

    wordings = read_wordings(entry, is_numeric)
    for wording in wordings {
      if not seen.add(wording.pieces) {
        fail Mistake {
          line: entry.line,
          message: "\"{wording.text}\" is already a wording in this column",
        }
      }
    }

    column.terms.push(Term { name: entry.key else wordings[0].text, range, wordings })
  }

  column
}

// A tab has no fixed width, so there's no telling whether it's deeper than some spaces.
fn check_indents(entries: [Entry]) {
  for at in 1..entries.size {
    (above, entry) = (entries[at - 1], entries[at])
    if not entry.indent.starts_with(above.indent) and not above.indent.starts_with(entry.indent) {
      fail Mistake {
        line: entry.line,
        message: "its indent has other kinds of tab or space than the line above",
      }
    }
  }
}

spec fn value_count(entries: [Entry]) -> Int { entries.count(entry => entry.key is not none) }

// The values are those of the VALUE: lines, in order.
spec fn are_values_of(values: [Text], entries: [Entry]) -> Bool {
  values.size == value_count(entries) and every at, entry in entries {
    if entry.key is some(value) {
      value_count(entries[..at]) < values.size and values[value_count(entries[..at])] == value
    }
  }
}

// The range has just the positions of the values that the entry at `at` stands for.
spec fn is_range_of(range: Range, entries: [Entry], at: Int) -> Bool {
  every other, entry in entries {
    if entry.key is not none {
      (range.low <= value_count(entries[..other]) <= range.high) == stands_for(entries, at, other)
    }
  }
}

// An entry stands for itself, and for those that are indented below it.
spec fn stands_for(entries: [Entry], at: Int, other: Int) -> Bool {
  0 <= at <= other < entries.size and every between in at + 1..other + 1 {
    entries[between].indent.size > entries[at].indent.size
  }
}

fn numbers_of(entry: Entry) -> Range {
  if entry.key is some(key) and range_in(key) is some(range) and range.low <= range.high {
    return range
  }

  fail Mistake { line: entry.line, message: "expected a range such as 40..49, and then a colon" }
}

fn range_in(text: Str) -> Range? {
  (from, to) = text.cut_text("..")
  Range { low: try range_end(from, 0), high: try range_end(try to, unlimited) }
}

fn range_end(text: Str, if_open: Int) -> Int? {
  if text.is_blank() { if_open } else { Int(try digits(text.trim())) }
}

// Returns the positions of the values that an entry stands for, which begin at `next`.
fn values_of(entries: [Entry], at: Size, next: Size) -> Range {
  proved require at < entries.size and next == value_count(entries[..at])

  claim if succeeds { is_range_of(result, entries, at) }

  entry = entries[at]
  rest = entries[at + 1..]
  below = rest[..(rest.find_where(later => later.indent.size <= entry.indent.size) else rest.size)]
  if entry.key is some(value) {
    if not below.is_empty() {
      fail Mistake {
        line: entry.line,
        message: "{value} is a value, so nothing can be indented below it",
      }
    }

    return Range { low: next, high: next }
  }

  members = below.count(member => member.key is not none)
  if members == 0 {
    fail Mistake {
      line: entry.line,
      message: "a broader phrase needs a VALUE: line indented below it",
    }
  }

  Range { low: next, high: next + members - 1 }
}

fn read_wordings(entry: Entry, is_numeric: Bool) -> List<Wording> {
  var wordings = List<Wording>()
  for form, synonyms in entry.wordings.split('|').list() {
    for text in synonyms.split('/') {
      pieces = words.split_text(text).map(word => piece_for(word))
      if pieces.is_empty() {
        fail Mistake { line: entry.line, message: "a wording is empty" }
      }

      if pieces.count(piece => piece is :number) > Int(is_numeric) {
        fail Mistake {
          line: entry.line,
          message: "# can only be used once, in a column of numbers",
        }
      }

      wordings.push(Wording { text: text.trim(), form, pieces })
    }
  }

  wordings
}

fn piece_for(word: words.Word) -> Piece {
  if word.key == "#" {
    :number
  } else if word.is_capitals {
    :capitals(word.key)
  } else {
    :word(word.key)
  }
}
