// Finds the hierarchy's wordings in a draft.
import ./amount { Amount }
import ./crowd { Detail, Range }
import ./draft { Cell, Span }
import ./hierarchy { Hierarchy, Piece }
import ./words { Word }

// A detail, the words that give it, and their form in the hierarchy.
pub data Mention { span: Span, detail: Detail, form: Size, is_pinned: Bool = false }

type Pattern { column: Size, range: Range, form: Size, pieces: List<Piece> }

pub type Recognizer {
  column_count: Size,
  by_first_word: Map<Text, List<Pattern>>,
  number_first: List<Pattern>,
}

pub fn Recognizer.new(phrases: Hierarchy) -> Recognizer {
  var by_first_word = Map<Text, List<Pattern>>(), number_first = List<Pattern>()
  for column, described in phrases.columns {
    for term in described.terms {
      for wording in term.wordings {
        pattern = Pattern { column, range: term.range, form: wording.form, pieces: wording.pieces }
        match wording.pieces[0] {
          :word(key) | :capitals(key) => by_first_word.get_or_insert(key, []).push(pattern)
          :number => number_first.push(pattern)
        }
      }
    }
  }

  Recognizer { column_count: phrases.columns.size, by_first_word, number_first }
}

// `size` is in words.
type Match { detail: Detail, form: Size, size: Size, has_number: Bool }

// Returns the mentions in reading order. Within a column, the earliest and then the longest wording
// wins. Columns don't compete, so "in her forties" gives both an age and a gender.
pub fn Recognizer.mentions(self, cells: [Cell]) -> List<Mention> {
  all_words = words.split(cells)
  var mentions = List<Mention>(), free_from = List.filled(@column_count, 0)
  for at in 0..all_words.size {
    for found in @matches(all_words[at..]) {
      if at < free_from[found.detail.column] { continue }
      if [at, at + found.size].any(edge => amount.continues_number(all_words, edge)) { continue }
      if found.has_number and amount.has_stray_ending(all_words, at) { continue }
      free_from[found.detail.column] = at + found.size

      denial = denial_size(all_words[..at], all_words[at..at + found.size])
      mentions.push(Mention {
        span: Span {
          start: all_words[at - denial].span.start,
          end: all_words[at + found.size - 1].span.end,
        },
        detail: Detail { ..found.detail, is_denied: denial > 0 },
        form: found.form,
      })
    }
  }

  mentions.sorted_by(mention => mention.span.start)
}

// Returns the wordings that the words begin with, best first.
fn Recognizer.matches(self, rest: [Word]) -> List<Match> {
  var found = List<Match>()
  if @by_first_word.get(rest[0].key) is some(patterns) {
    found.append(patterns.filter_map(pattern => pattern.match_in(rest)))
  }

  if amount.read(rest) is not none {
    found.append(@number_first.filter_map(pattern => pattern.match_in(rest)))
  }

  found.sorted_by(each => (-each.size, each.has_number))
}

fn Pattern.match_in(self, rest: [Word]) -> Match? {
  var size = 0, held: Amount? = none, next_piece = 0
  for index, piece in @pieces {
    if index < next_piece { continue }

    // An aside such as ", 42," has no second comma at the end of a sentence.
    is_closing_comma = index > 0 and index == @pieces.size - 1 and piece is :word(",")
    if is_closing_comma and ends_clause(rest.get(size)?.key) { break }

    // "Sales - East" may be written "Sales East".
    if index > 0 and piece == :word(words.dash) and rest.get(size)?.key != words.dash { continue }

    word = try rest.get(size)
    match piece {
      :word(key) if word.key == key => size += 1
      :capitals(key) if word.key == key and word.is_capitals => size += 1
      :number
          if amount.read_past_years(rest[size..]) is some(number) and number.has_end_in(@range) => {
        held = number
        size += number.size

        // A wording such as "#-plus" or "for # years" has some of the ending's words in it already.
        next_piece = index + 1
        for taken in rest[size - number.ending_size..size] {
          if @pieces.get(next_piece) != :word(taken.key) { break }
          next_piece += 1
        }
      }
      else => return none
    }
  }

  if held?.with_ending(rest[size..]) is some(number) {
    held = number
    size += number.ending_size
  }

  detail = Detail { column: @column, range: held?.meant else @range }
  Match { detail, form: @form, size, has_number: held is not none }
}

fn ends_clause(next: Str?) -> Bool { next is none | some("." | ";" | ")" | "!" | "?" | "\n") }

// A pronoun is never what's denied: "it wasn't her fault" is still about a woman.
fn is_pronoun(key: Str) -> Bool {
  key is "she" | "her" | "hers" | "herself" | "he" | "him" | "his" | "himself" | "they" | "them"
    | "their"
}

// Returns how many of the words before a phrase deny it, as "not a" does, or else 0.
fn denial_size(before: [Word], phrase: [Word]) -> Size {
  if is_pronoun(phrase[0].key) { return 0 }
  if before.last()?.key == "no" and phrase.get(1)?.key == "than" { return 1 }

  article = Int(before.last()?.key is some("a" | "an" | "the"))
  match before[..before.size - article].last_items(3).map(word => word.key[..]) {
    [.., "or", "not"] => 0
    [.., "not" | "never" | "non"] => article + 1
    [.., "no", "longer"] => article + 2
    [_, "'", "t"] => article + 3
    else => 0
  }
}
