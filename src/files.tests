import sim
import system { FakeDisk }

with Fs, Disk, FileInfo, FileControl = FakeDisk.new()

test "whatever fails during a save, the file holds the old draft or the new one" {
  Fs.files["d.txt"] = copy "old".bytes
  story = markup.read(`{A: new}`)
  is_saved = simulate(() => sim.with_crashes(() => {
    var on_disk: Text? = "old"
    save_draft("d.txt", story, edit on_disk, false) catch _ { return false }
    true
  }))

  expect Fs.files["d.txt"] == `{A: new}` or (Fs.files["d.txt"] == "old" and not is_saved)
}
