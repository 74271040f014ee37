// Reads the roster, the hierarchy and the draft. Without a path, each is the exercise's.
import io
import system
import ./casebook { Casebook, Minimum }
import ./draft { Draft, with_line_feeds }
import ./exercise
import ./hierarchy
import ./markup
import ./mistake { Mistake }
import ./notes
import ./roster

pub data Unusable { message: LogLine }

pub fn load_casebook(roster_path: Path?, hierarchy_path: Path?, minimum: Minimum) -> Casebook {
  phrases = hierarchy.read(text_or(hierarchy_path, exercise.hierarchy)) catch Mistake(mistake) {
    fail unusable("hierarchy", mistake)
  }

  staff = roster.read(text_or(roster_path, exercise.roster), phrases) catch Mistake(mistake) {
    fail unusable(if roster_path is none { "built-in roster" } else { "roster" }, mistake)
  }

  Casebook.new(phrases, staff, minimum)
}

// `on_disk` is what the draft's file held when it was last read or saved, or none if it was
// missing.
pub data Loaded { story: Draft, on_disk: Text? }

pub fn load_draft(path: Path, if_missing: Str, book: Casebook) -> Loaded {
  on_disk: Text? = io.read_text(path) catch io.Error { reason: :missing, .. } { none }
  story = notes.read(book, plain(on_disk else if_missing)) catch mistake {
    fail unusable("draft", mistake)
  }

  Loaded { story, on_disk }
}

// The draft's words alone, which can be read without the hierarchy that its pins are from.
pub fn load_words(path: Path?, built_in: Str) -> Text {
  story = markup.read(text_or(path, built_in)) catch Mistake(mistake) {
    fail unusable("draft", mistake)
  }

  story.text(story.whole())
}

fn text_or(path: Path?, built_in: Str) -> Text { plain(io.read_text(path else return built_in)) }

// Removes a byte-order mark, and other systems' line endings.
fn plain(text: Str) -> Text { with_line_feeds(text.trim_prefix("\u{feff}")) }

fn unusable(file: Str, mistake: Mistake) -> Unusable {
  Unusable {
    message: "line {mistake.line} of the {system.unquoted_line(file)}: {system.unquoted_line(mistake.message)}",
  }
}

// Something else has written to the draft's file.
pub data ChangedOnDisk {}

pub fn save_draft(path: Path, text: Str, edit on_disk: Text?, overwrites: Bool) {
  io.update(path, found => {
    // The file may already hold the text, if a save was reported as failed but reached the disk.
    if found is some(bytes) and not overwrites and bytes != on_disk?.bytes and bytes != text.bytes {
      fail ChangedOnDisk {}
    }

    copy text.bytes
  })

  on_disk = text
}

// Keeps a draft that the user had no chance to save, in a file of its own, and returns its name.
pub fn rescue(text: Str) -> Text {
  name = "unsaved-{Clock.now().ms()}.txt"
  io.save_private("./{name}", text)
  name
}
