import ./exercise
import ./fixtures { Phrase, Speaker, marked_up, pin, reading_of }
import ./markup
import ./worlds { Plan, World }

fn counts(text: Str) -> List<(Char, List<Size>)> {
  reading_of(text).tallies.map(each => (Char(each.source), each.counts))
}

test "the exercise's details add up across its paragraphs" {
  expect counts(exercise.story) == [('A', [63, 13, 7, 1, 1, 1, 1]), ('B', [16, 8, 8, 5, 3])]
}

test "an untagged detail isn't counted, and a source with no details has the whole roster" {
  found = reading_of(`{A: Someone} in Finance`)
  expect found.mentions.size == 1 and found.tallies.map(each => each.count) == [120]
}

test "a detail counts for each source that any part of it is tagged with" {
  expect counts(`{A: in} {B: Finance}`) == [('A', [18]), ('B', [18])]
}

test "conflicting details leave nobody" {
  expect counts(`{A: in Finance} and {A: in Sales}`) == [('A', [18, 0])]
}

test "a number that's blurred by hand isn't counted as exact" {
  (text, count) = each(
    ("A supervisor aged 50 or older spoke.", 5),
    ("A supervisor aged 50-plus spoke.", 5),
    ("An accountant there for 10 years or more spoke.", 8),
    ("An accountant there for 10 or more years spoke.", 8),
    ("An accountant there with 10+ years of service spoke.", 8),
    ("An accountant there for 10 years and over that time spoke.", 1),
    ("A chemist aged 30 or younger spoke.", 3),
  )
  expect reading_of("\{A: {text}}").tallies[0].count == count
}

// What each phrase means for a line of the roster, without the hierarchy or the program's code.
fn is_true_of(phrase: Phrase, line: Str) -> Bool {
  [_, department, role, site, gender, age, service] = line.split(',').list() else panic("7 cells")
  match phrase {
    :finance => department == "Finance"
    :back_office => department is "Finance" | "Legal" | "Human Resources" | "IT"
    :accountant => role == "accountant"
    :not_clerk => role != "clerk"
    :factory => site != "Downtown"
    :she => gender == "woman"
    :aged_42 => age == "42"
    :her_forties => gender == "woman" and age.starts_with("4")
    :twelve_years => service == "12"
    :over_ten_years => service.size == 2 and service != "10"
    :filler => true
  }
}

test "the counts match a plain search of the roster" (parts: List<(Phrase, Speaker)>) {
  found = reading_of(marked_up(parts))
  for (source, speaker) in [(Source('A'), Speaker.first), (Source('B'), Speaker.second)] {
    said = parts.filter(part => part.1 == speaker)
    fitting = exercise.roster.lines()[1..].count(line => said.all(part => is_true_of(part.0, line)))
    expect found.tally(source)?.count == if said.is_empty() { none } else { fitting }
  }
}

test "the running counts match a plain search, for any hierarchy and roster" (plan: Plan) {
  world = World(plan)
  found = Reading.new(world.book, markup.read(world.draft))
  for (source, speaker) in [(Source('A'), Speaker.first), (Source('B'), Speaker.second)] {
    var fitting = copy world.rows, expected = List<Size>()
    for said in world.said.filter(each => each.speaker == speaker) {
      fitting.retain(row => said.is_true_of(row))
      expected.push(fitting.size)
    }

    expect (found.tally(source)?.counts else []) == expected
    expect found.tally(source)?.count == expected.last()
  }
}

test "a pin is quoted if any of its words is, and not if it only has marks or punctuation" {
  (pinned, is_quoted) = each(
    (`said "we`, true),
    (`said "we knew" and`, true),
    (`knew" and`, true),
    ("and then", false),
    (`then "…" left`, false),
  )
  text = `said "we knew" and then "…" left`.replace(pinned, pin("role", "clerk", pinned))
  found = reading_of(text)
  expect found.mentions.map(mention => found.is_quoted(mention)) == [is_quoted]
}
