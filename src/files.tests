import sim
import system { FakeDisk }
import ./fixtures { book, plain_draft }
import ./reading { Reading }

with Fs, Disk, FileInfo, FileControl = FakeDisk.new()

test "whatever fails during a save, the file holds the old draft or the new one" {
  Fs.files["d.txt"] = copy "old".bytes
  is_saved = simulate(() => sim.with_crashes(() => {
    var on_disk: Text? = "old"
    save_draft("d.txt", `{A: new}`, edit on_disk, false) catch _ { return false }
    true
  }))

  expect Fs.files["d.txt"] == `{A: new}` or (Fs.files["d.txt"] == "old" and not is_saved)
}

fn saved_and_loaded(story: Draft) -> Draft {
  var on_disk: Text? = none
  save_draft("d.txt", notes.write(book, Reading.new(book, story)), edit on_disk, true)
  load_draft("d.txt", "", book).story
}

test "a story that begins with the character of a byte-order mark keeps it" {
  story = plain_draft("\u{feff}a")
  expect saved_and_loaded(story) == story
  expect not Fs.files["d.txt"].starts_with("\u{feff}")
}

test "a carriage return ends a line, even with no line feed" {
  Fs.files["d.txt"] = copy "a\rb\r\r\nc\r\n".bytes
  expect load_draft("d.txt", "", book).story == plain_draft("a\nb\n\nc\n")
}

// What reading a file treats specially.
table Oddity      | text: Str {
  mark            | "\u{feff}"
  carriage_return | "\r"
  line_feed       | "\n"
  backslash       | `\`
  tagged          | `x{A: a}`
}

test "a draft that was opened, and perhaps cut short, is the same after a save" (
  oddities: List<Oddity>,
  deleted: u8,
) {
  Fs.files["d.txt"] = copy oddities.map(oddity => oddity.text).join("").bytes
  cells = load_draft("d.txt", "", book).story.cells
  story = Draft { cells: cells[min(Int(deleted), cells.size)..] }
  expect saved_and_loaded(story) == story and not Fs.files["d.txt"].has('\r')
}
