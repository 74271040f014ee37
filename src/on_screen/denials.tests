// How a denial is counted, and when it puts its source in doubt.
import ../exercise
import ../fixtures { casebook_from }
import ../worlds { Plan, Said, World }
import ./helpers { Player, crowd_panel, title_of }

test "\"whether or not\" doesn't hide a crowd that's too small" {
  shown = Player(`{A: It is unclear whether or not the lawyer spoke.}`).press("")
  expect shown.contains("could be 3!") and shown.contains("role: lawyer “lawyer”")
}

test "a denial that may hide a crowd that's too small puts its source in doubt" {
  (story, denial) = each(
    (`{A: Why didn't the lawyer speak?}`, "didn't the lawyer"),
    (`{A: The source is not a lawyer.}`, "not a lawyer"),
  )
  var player = Player(story, each((80, 24), (60, 20)))
  shown = player.press("")
  expect shown.contains("could be 117?") and shown.contains("117 of 120 fit")
  expect crowd_panel(shown).contains("Only 3 would fit if this isn't a denial: “{denial}”")
  expect player.press("1d") == shown and player.marked_up() == story

  lenient = casebook_from(exercise.hierarchy, exercise.roster, 3)
  expect title_of(story, 80, lenient) == " Of 120 people,  A  could be 117"
}

test "a denial raises no doubt if its plain reading leaves enough people, or nobody" {
  (story, count) =
    each((`{A: The source is not a manager.}`, 113), (`{A: An operator, not a lawyer, spoke.}`, 31))
  shown = Player(story).press("")
  expect shown.lines()[0] == " Of 120 people,  A  could be {count}" and not shown.contains("denial")
}

test "the doubt that's shown is the one with the smallest count, and the earliest of those" {
  casebook = casebook_from(exercise.hierarchy, exercise.roster, 10)
  for (story, expected) in [
    (`{A: not a chemist, not a lawyer}`, "Only 3 would fit if this isn't a denial: “not a lawyer”"),
    (`{A: not aged 64, not aged 61}`, "Only 2 would fit if this isn't a denial: “not aged 64”"),
    (`{A: not aged 61, not aged 64}`, "Only 2 would fit if this isn't a denial: “not aged 61”"),
  ] {
    expect crowd_panel(Player(story, casebook: casebook).press("")).contains(expected)
  }
}

fn count_in(world: World, said: [Said]) -> Size {
  world.rows.count(row => said.all(each => each.is_true_of(row)))
}

test "a source is warned of just when a crowd is too small, as read or with one denial made plain" (
  plan: Plan,
) {
  world = World(plan)
  said = world.said.filter(each => each.speaker is :first)
  count = count_in(world, said)
  var doubt: (Text, Size)? = none
  for at, denial in said {
    var plainly = copy said
    plainly[at].is_denied = false
    left = count_in(world, plainly)
    if count >= 5 and 0 < left < (doubt?.1 else 5) { doubt = (denial.text, left) }
  }

  shown = Player("\{A: Jo.} {world.draft}", casebook: world.book).press("")
  mark = if count < 5 { "!" } else if doubt is none { "" } else { "?" }
  expect "{shown.lines()[0]} ".contains(" A  could be {count}{mark} ")
  expect shown.contains("denial") == (doubt is not none)
  if doubt is some((words, left)) {
    expect crowd_panel(shown).contains("Only {left} would fit if this isn't a denial: “{words}”")
  }
}
