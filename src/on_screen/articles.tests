// The "a" or "an" before a suggestion's change.
import ./helpers { Player }

test "a suggestion leaves names alone, and still mends a real article" {
  byline = "By Nguyen Van An\n\n"
  (story, key, expected) = each(
    (
      `{A: The accountant, 42, told Ms. An she would quit.}`,
      "3",
      `{A: The accountant, 42, told Ms. An they would quit.}`,
    ),
    (byline + `{A: She is an accountant, 42.}`, "3", byline + `{A: They is an accountant, 42.}`),
    (`{A: The Xi'an Legal clerk spoke.}`, "1", `{A: The Xi'an back-office clerk spoke.}`),
    (`{A: A former Ping An lawyer spoke.}`, "d", `{A: A former Ping An spoke.}`),
    (
      `{A: A lawyer spoke. So did a lawyer.}`,
      "1",
      `{A: An office worker spoke. So did an office worker.}`,
    ),
  )
  var player = Player(story)
  _ = player.press(key)
  expect player.marked_up() == expected
}
