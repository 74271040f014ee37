// The direct quotations in a draft. Only its characters decide where they are, and not its tags.
import ./draft { Draft }

// Says for each character whether it's a part of a quotation. That takes in the marks, or the blank
// line that ends one which isn't closed.
pub fn find(story: Draft) -> List<Bool> {
  var found = List.filled(story.size(), false), is_open = false, is_line_blank = true
  for at, cell in story.cells {
    was_open = is_open
    is_open = match cell.char {
      '“' => true
      '”' => false
      '"' => not was_open
      '\n' if is_line_blank => false
      else => was_open
    }

    is_line_blank = cell.char == '\n' or (is_line_blank and cell.char.is_space())
    found[at] = was_open or is_open
  }

  found
}
