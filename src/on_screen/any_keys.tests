// What holds after any run of keys.
import ../advice
import ../exercise
import ../fixtures { book, pin }
import ../keystrokes { backspace, ctrl_end, delete, down, enter, tab }
import ../reading { Reading }
import ./helpers { Player, escape }

table Action | typed: Str {
  down       | down
  left       | keystrokes.left
  last       | ctrl_end
  word       | "w"
  detail     | "n"
  source     | tab
  mark       | " "
  tag_a      | "A"
  tag_c      | "C"
  untag      | "x"
  broaden    | "1"
  deletion   | "d"
  pin        | "+{enter}{enter}"
  correct    | "-{enter}"
  erase      | delete
  undo       | "u"
  redo       | "y"
  write      | "i a 日本 clerk\u{301}{enter} in Sales{backspace}{escape}"
  list       | "l"
  roster     | "r"
  help       | "?"
}

test "after any keys, the counts are current, nothing is called safe, and undo works" (
  actions: List<Action>,
  is_small: Bool,
) {
  var player = Player(size: if is_small { (60, 20) } else { (100, 30) })
  for action in actions.first_items(25) {
    shown = player.press(action.typed)
    expect not shown.lower_ascii().contains("safe")
    expect shown.contains("Only pins and recognized details")
      or not player.screen.app.notice.is_empty()

    fresh = Reading.new(book, player.screen.app.story())
    expect player.screen.app.reading.tallies == fresh.tallies
    expect player.screen.app.advice?.value
      == player.screen.app.tally().map(tally => advice.advise(book, fresh, tally))
  }

  _ = player.press(escape)
  while not player.press("u").contains("nothing to undo") {}
  expect player.marked_up() == exercise.story
}
