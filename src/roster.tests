import ./exercise
import ./hierarchy

fn roster_from(text: Str) -> Roster {
  read(text, hierarchy.read("[team]\nLab: lab\nYard: yard\n[age]\n16..99: aged #"))
}

test "columns are found by name, whatever their order or case" {
  staff = roster_from("Name, Age, Team\n\"Pike, Jo\", 42, yard\nSam,30,Lab\n")
  expect staff.people == [Person { facts: [1, 42] }, Person { facts: [0, 30] }]
  expect staff.rows[0] == ["Pike, Jo", "42", "yard"]
}

test "two people with the same facts are two people" {
  expect roster_from("team,age\nLab,30\nLab,30").people.size == 2
}

test "a row that can't be counted is refused, with its line" {
  row = each("Legal,30", ",30", "Lab,", "Lab,-1", "Lab,3.5", "Lab,\"3,5\"", "Lab", "\"Lab,30")
  expect roster_from("team,age\nLab,30\n{row}\n") fails Mistake { line: 3, .. }
}

test "a roster that lacks a column or has nobody on it is refused" {
  expect roster_from(each("", "team\nLab", "team,age,Age\nLab,1,2", "team,age\n")) fails Mistake {
    line: 1,
    ..,
  }
}

test "the exercise's roster is valid" {
  expect read(exercise.roster, hierarchy.read(exercise.hierarchy)).people.size == 120
}
