// The direct quotations in a draft. Only its characters decide where they are, and not its tags.
import ./draft { Draft }

// Says for each character whether it's a part of a quotation. That takes in the marks, or the blank
// line that ends one which isn't closed.
pub fn find(story: Draft) -> List<Bool> {
  var found = List.filled(story.size(), false), is_open = false, is_line_blank = true
  for at, cell in story.cells {
    was_open = is_open
    is_open = match cell.char {
      '“' => true
      '”' => false
      '"' => not was_open
      '\n' if is_line_blank => false
      else => was_open
    }

    is_line_blank = cell.char == '\n' or (is_line_blank and cell.char.is_space())
    found[at] = was_open or is_open
  }

  found
}

// Whether a reworded story has just the quotations that it had. If it had none, it may get one from
// a wording of the hierarchy.
pub fn are_kept(before: Draft, after: Draft) -> Bool {
  quoted = text(before)
  quoted.is_empty() or text(after) == quoted
}

// All of the quotations in a row. Their marks and blank lines keep them apart.
fn text(story: Draft) -> List<Char> {
  var chars = List<Char>()
  for at, is_quoted in find(story) {
    if is_quoted { chars.push(story.cells[at].char) }
  }

  chars
}
