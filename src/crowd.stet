// Who fits a list of details. Every fact is a number: an age is itself, and a department is its
// position in the hierarchy, where the members of a group are neighbors. So every phrase stands for
// a range, and a broader phrase for a range around that.

pub data Range { low: Int, high: Int }

pub fn Range.has(self, value: Int) -> Bool { @low <= value <= @high }

pub fn Range.covers(self, other: Range) -> Bool { @low <= other.low and other.high <= @high }

// One fact for each of the hierarchy's columns.
pub data Person { facts: List<Int> }

// Says that a source's fact in one column is in a range or, if it's denied, outside that range.
pub data Detail { column: Size, range: Range, is_denied: Bool = false }

pub fn Person.fits(self, detail: Detail) -> Bool {
  claim result == is_true_of(self, detail)

  detail.range.has(@facts[detail.column]) != detail.is_denied
}

pub spec fn is_true_of(person: Person, detail: Detail) -> Bool {
  detail.column < person.facts.size
    and (detail.range.low <= person.facts[detail.column] <= detail.range.high) != detail.is_denied
}

spec fn fits_all(person: Person, details: [Detail]) -> Bool {
  every detail in details { is_true_of(person, detail) }
}

// How many of the people are consistent with every one of the details.
pub spec fn size_of(people: [Person], details: [Detail]) -> Int {
  people.count(person => fits_all(person, details))
}

pub fn Person.fits_each(self, details: [Detail]) -> Bool {
  claim result == fits_all(self, details)

  details.all(detail => @fits(detail))
}

pub fn count(people: [Person], details: [Detail]) -> Size {
  claim result == size_of(people, details)

  people.count(person => person.fits_each(details))
}

// How many people still fit after each detail in turn.
pub fn running_counts(people: [Person], details: [Detail]) -> List<Size> {
  claim result.size == details.size
  claim every at, left in result { left == size_of(people, details[..at + 1]) }

  var counts = List<Size>(), remaining = copy people
  for done, detail in details {
    invariant remaining == people.filter(person => fits_all(person, details[..done]))
    invariant counts.size == done
    invariant every at, left in counts { left == size_of(people, details[..at + 1]) }

    proof one_more_detail(people, details, done)
    remaining.retain(person => person.fits(detail))
    proof filter_leaves_the_crowd(people, details[..done + 1])
    counts.push(remaining.size)
  }

  counts
}

proof fn filter_leaves_the_crowd(people: [Person], details: [Detail]) {
  claim people.filter(person => fits_all(person, details)).size == size_of(people, details)
}

proof fn one_more_detail(people: [Person], details: [Detail], done: Int) {
  require 0 <= done < details.size

  claim people.filter(person => fits_all(person, details[..done + 1]))
    == people
      .filter(person => fits_all(person, details[..done]))
      .filter(person => is_true_of(person, details[done]))

  if people.size > 0 { one_more_detail(people[..people.size - 1], details, done) }
}

// How many of the people would fit if the detail at `at` weren't denied.
pub spec fn size_if_plain(people: [Person], details: [Detail], at: Int) -> Int {
  people.count(person => fits_if_plain(person, details, at))
}

spec fn fits_if_plain(person: Person, details: [Detail], at: Int) -> Bool {
  every other, detail in details {
    is_true_of(person, Detail { ..detail, is_denied: detail.is_denied and other != at })
  }
}

// For each detail, how many people fit all the others but not that one. For a denial, they're the
// crowd that would be left if it were read plainly.
pub fn near_misses(people: [Person], details: [Detail]) -> List<Size> {
  claim result.size == details.size
  claim every at, detail in details {
    if detail.is_denied { result[at] == size_if_plain(people, details, at) }
  }

  var counts = List.filled(details.size, Size(0))
  for done, person in people {
    invariant every at, detail in details {
      if detail.is_denied { counts[at] == size_if_plain(people[..done], details, at) }
    }

    missed = details.find_where(detail => not person.fits(detail)) else continue
    if person.fits_each(details[missed + 1..]) { counts[missed] += 1 }
  }

  counts
}

pub fn without_column(details: [Detail], column: Size) -> List<Detail> {
  details.filter(detail => detail.column != column)
}

// Whether this detail tells a reader nothing that `known` doesn't.
pub fn Detail.follows_from(self, known: Detail) -> Bool {
  if @is_denied or known.is_denied { return self == known }
  @column == known.column and @range.covers(known.range)
}

// Whether this detail rules nobody out, as "employee" and "their" don't.
pub fn Detail.fits_everyone(self, people: [Person]) -> Bool {
  claim result == every person in people { is_true_of(person, self) }

  people.all(person => person.fits(self))
}

// Whether `after` only repeats, broadens or leaves out what `before` says. It may also add what's
// true of everyone, as the "their" of "in their forties" does.
pub fn is_no_narrower(people: [Person], after: [Detail], before: [Detail]) -> Bool {
  after.all(
    detail => before.any(known => detail.follows_from(known)) or detail.fits_everyone(people)
  )
}

// On any roster, everyone who fitted before a broadening or a deletion still does.
pub proof fn broadening_loses_nobody(people: [Person], before: [Detail], after: [Detail]) {
  require is_no_narrower(people, after, before)

  claim every person in people {
    if fits_all(person, before) { fits_all(person, after) }
  }

  claim size_of(people, after) >= size_of(people, before)
}
