import ./fixtures { plain_draft }

// Two letters, so that versions often share their beginnings and ends.
fn story_of(letters: [Bool]) -> Draft {
  plain_draft(letters.map(is_a => if is_a { "a" } else { "b" }).join(""))
}

test "undo and redo go through every version" (versions: List<List<Bool>>) {
  stories = [Draft {}] + versions.map(letters => story_of(letters))
  var steps = History.new()
  for at in 1..stories.size { steps.record(stories[at - 1], at - 1, stories[at]) }
  for at in reverse 1..stories.size {
    expect steps.undo(stories[at], at) == (stories[at - 1], at - 1)
  }

  expect steps.undo(stories[0], 0) is none
  for at in 1..stories.size {
    expect steps.redo(stories[at - 1], at - 1) == (stories[at], at)
  }
}

test "an extended step is undone at once" (first: Draft, second: Draft, third: Draft) {
  var steps = History.new()
  steps.record(first, 0, second)
  steps.extend(second, third)
  expect steps.undo(third, 0) == (first, 0)
}

test "a step keeps only what changed" {
  patch = Patch.between(plain_draft("a b c"), plain_draft("a xy c"))
  expect patch.cells == plain_draft("xy").cells
}
