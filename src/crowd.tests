// The columns of a person's facts.
const department = 0
const age = 1

const staff: List<Person> = [
  Person { facts: [0, 42] },
  Person { facts: [0, 49] },
  Person { facts: [0, 50] },
  Person { facts: [1, 42] },
]

const first_department = Detail { column: department, range: Range { low: 0, high: 0 } }

fn aged(low: Int, high: Int) -> Detail { Detail { column: age, range: Range { low, high } } }

test "everyone fits when nothing is known" { expect count(staff, []) == 4 }

test "details add up, and both ends of a range count" {
  expect running_counts(staff, [first_department, aged(42, 49), aged(42, 42)]) == [3, 2, 1]
}

test "a repeated detail changes nothing, and conflicting ones leave nobody" {
  expect running_counts(staff, [aged(42, 42), aged(42, 42), aged(50, 59)]) == [2, 2, 0]
}

test "a denied detail leaves everyone else" {
  expect count(staff, [Detail { ..first_department, is_denied: true }]) == 1
}

test "only a wider range of the same column is no narrower" {
  expect is_no_narrower(staff, [aged(40, 49)], [first_department, aged(42, 42)])
  expect not is_no_narrower(staff, [aged(42, 42)], [aged(40, 49)])
  expect not is_no_narrower(staff, [aged(0, 49)], [first_department])

  denied = Detail { ..aged(42, 42), is_denied: true }
  expect is_no_narrower(staff, [denied], [denied])
  expect not is_no_narrower(staff, [Detail { ..aged(40, 49), is_denied: true }], [denied])
}

test "a detail that everyone fits is no narrower" {
  expect is_no_narrower(staff, [aged(0, 99)], [])
}
