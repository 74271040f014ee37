// The direct quotations in a draft. Only its characters decide where they are, and not its tags.
import ./draft { Cell, Draft }

// Says for each character whether it's a part of a quotation. That takes in the marks, or the blank
// line that ends one which isn't closed.
pub fn find(story: Draft) -> List<Bool> {
  claim result.size == story.cells.size
  claim every at, is_quoted in result { is_quoted == ends_in_quotation(story.cells[..at + 1]) }

  var found = List.filled(story.size(), false), is_open = false, is_line_blank = true
  for at, cell in story.cells {
    invariant is_open == leaves_open(story.cells[..at])
    invariant is_line_blank == ends_in_blank_line(story.cells[..at])
    invariant every done in 0..at { found[done] == ends_in_quotation(story.cells[..done + 1]) }

    was_open = is_open
    is_open = match cell.char {
      '“' => true
      '”' => false
      '"' => not was_open
      '\n' if is_line_blank => false
      else => was_open
    }

    is_line_blank = cell.char == '\n' or (is_line_blank and cell.char.is_space())
    found[at] = was_open or is_open
  }

  found
}

// Whether the last of these characters opens a quotation, is inside one or ends one.
pub spec fn ends_in_quotation(cells: [Cell]) -> Bool {
  cells.size > 0 and (leaves_open(cells) or leaves_open(cells[..cells.size - 1]))
}

spec fn leaves_open(cells: [Cell]) -> Bool {
  last = cells.last() else return false
  earlier = cells[..cells.size - 1]
  ends_paragraph = last.char == '\n' and ends_in_blank_line(earlier)
  if leaves_open(earlier) {
    last.char is not '”' | '"' and not ends_paragraph
  } else {
    last.char is '“' | '"'
  }
}

spec fn ends_in_blank_line(cells: [Cell]) -> Bool {
  last = cells.last() else return true
  last.char == '\n' or (last.char.is_space() and ends_in_blank_line(cells[..cells.size - 1]))
}

spec fn quoted_chars(cells: [Cell]) -> [Char] {
  last = cells.last() else return []
  earlier = quoted_chars(cells[..cells.size - 1])
  if ends_in_quotation(cells) { earlier + [last.char] } else { earlier }
}

// The story has the same quotations as before, character for character, if it had any.
pub spec fn are_unchanged(before: Draft, after: Draft) -> Bool {
  quoted_chars(before.cells).size == 0 or quoted_chars(after.cells) == quoted_chars(before.cells)
}

// Whether a reworded story has just the quotations that it had. If it had none, it may get one from
// a wording of the hierarchy.
pub fn are_kept(before: Draft, after: Draft) -> Bool {
  claim result == are_unchanged(before, after)

  quoted = text(before)
  quoted.is_empty() or text(after) == quoted
}

// All of the quotations in a row. Their marks and blank lines keep them apart.
fn text(story: Draft) -> List<Char> {
  claim result == quoted_chars(story.cells)

  var chars = List<Char>()
  for at, is_quoted in find(story) {
    if is_quoted { chars.push(story.cells[at].char) }
  }

  chars
}
