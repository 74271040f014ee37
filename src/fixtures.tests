// What the tests of several modules share.
import ./casebook { Casebook, usual_minimum }
import ./crowd { Detail }
import ./draft { Draft, Span, cells_of }
import ./exercise
import ./hierarchy
import ./notes
import ./reading { Reading }
import ./roster

pub fn casebook_from(
  phrases_text: Str,
  roster_text: Str,
  minimum: Int = usual_minimum,
) -> Casebook {
  phrases = hierarchy.read(phrases_text) catch e { panic("{e.message}") }
  staff = roster.read(roster_text, phrases) catch e { panic("{e.message}") }
  Casebook.new(phrases, staff, minimum)
}

pub const book: Casebook = casebook_from(exercise.hierarchy, exercise.roster)

// A draft of just this text, which isn't read as markup.
pub fn plain_draft(text: Str) -> Draft { Draft { cells: cells_of(text, none) } }

pub fn column_named(name: Str, casebook: Casebook = book) -> Size {
  casebook.phrases.columns.find_where(column => column.name == name) else panic("it has no {name}")
}

pub fn reading_of(marked_up: Str) -> Reading { Reading.new(book, notes.read(book, marked_up)) }

// The words between a pin's markers, as a draft's file has them.
pub fn pin(column: Str, meaning: Str, words: Str) -> Text {
  "\{+{column}: {meaning}}{words}\{/+{column}}"
}

// What one of the exercise's wordings means.
pub fn detail_of(wording: Str) -> Detail {
  book.recognizer.mentions(cells_of(wording, none))[0].detail
}

// Where the words first are in a story.
pub fn span_of(story: Draft, words: Str) -> Span {
  (before, some(_)) = story.text(story.whole()).cut_text(words) else panic("{words} isn't there")
  Span { start: before.char_count(), end: before.char_count() + words.char_count() }
}

// Phrases for generated drafts.
pub table Phrase | text: Str {
  finance        | "in Finance"
  back_office    | "in the back office"
  accountant     | "an accountant"
  not_clerk      | "not a clerk"
  factory        | "at one of the factories"
  she            | "she"
  aged_42        | "42 years old"
  her_forties    | "in her forties"
  twelve_years   | "for twelve years"
  over_ten_years | "for more than 10 years"
  filler         | "and so on"
}

pub type Speaker = first | second | nobody

pub fn Speaker.tagging(self, text: Str) -> Text {
  match self {
    :first => "\{A: {text}}"
    :second => "\{B: {text}}"
    :nobody => text
  }
}

pub fn marked_up(parts: [(Phrase, Speaker)]) -> Text {
  parts.map(((phrase, speaker)) => speaker.tagging(phrase.text)).join(" ")
}
