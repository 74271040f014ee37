// Finds the hierarchy's wordings in a draft.
import ./amount
import ./crowd { Detail, Range }
import ./draft { Cell, Span }
import ./endings
import ./hierarchy { Hierarchy, Wording }
import ./words { Word }

// A detail, the words that give it, and their form in the hierarchy.
pub data Mention { span: Span, detail: Detail, form: Size, is_pinned: Bool = false }

// What a wording asks of the next word.
type Expected =
  | word(Text)
  | capitals(Text)
  | optional_dash  // "Sales - East" may be written "Sales East".
  | closing_comma  // An aside such as ", 42," has no second comma at the end of a sentence.

// A wording, cut at its number. If it has none, it's all in `lead`.
type Pattern { column: Size, range: Range, form: Size, lead: List<Expected>, tail: List<Expected>? }

fn Pattern.new(column: Size, range: Range, wording: Wording) -> Pattern {
  var lead = List<Expected>(), tail: List<Expected>? = none
  for at, piece in wording.pieces {
    expected: Expected = match piece {
      :number => {
        tail = []
        continue
      }
      :word(key) if at > 0 and key == words.dash => :optional_dash
      :word(",") if at > 0 and at == wording.pieces.size - 1 => :closing_comma
      :word(key) => :word(key)
      :capitals(key) => :capitals(key)
    }

    if edit tail is some(after_number) { after_number.push(expected) } else { lead.push(expected) }
  }

  Pattern { column, range, form: wording.form, lead, tail }
}

pub type Recognizer {
  column_count: Size,
  by_first_word: Map<Text, List<Pattern>>,
  number_first: List<Pattern>,
}

pub fn Recognizer.new(phrases: Hierarchy) -> Recognizer {
  var by_first_word = Map<Text, List<Pattern>>(), number_first = List<Pattern>()
  for column, described in phrases.columns {
    for term in described.terms {
      for wording in term.wordings {
        pattern = Pattern.new(column, term.range, wording)
        match wording.pieces[0] {
          :word(key) | :capitals(key) => by_first_word.get_or_insert(key, []).push(pattern)
          :number => number_first.push(pattern)
        }
      }
    }
  }

  Recognizer { column_count: phrases.columns.size, by_first_word, number_first }
}

// `size` is in words.
type Match { detail: Detail, form: Size, size: Size, has_number: Bool }

// Returns the mentions in reading order. Within a column, the earliest and then the longest wording
// wins. Columns don't compete, so "in her forties" gives both an age and a gender.
pub fn Recognizer.mentions(self, cells: [Cell]) -> List<Mention> {
  all_words = words.split(cells)
  var mentions = List<Mention>(), free_from = List.filled(@column_count, 0)
  for at in 0..all_words.size {
    for found in @matches(all_words[at..]) {
      if at < free_from[found.detail.column] { continue }
      if [at, at + found.size].any(edge => amount.continues_number(all_words, edge)) { continue }
      if found.has_number and endings.is_stray(all_words, at) { continue }
      free_from[found.detail.column] = at + found.size

      denial = denial_size(all_words[..at], all_words[at..at + found.size])
      mentions.push(Mention {
        span: Span {
          start: all_words[at - denial].span.start,
          end: all_words[at + found.size - 1].span.end,
        },
        detail: Detail { ..found.detail, is_denied: denial > 0 },
        form: found.form,
      })
    }
  }

  mentions.sorted_by(mention => mention.span.start)
}

// Returns the wordings that the words begin with, best first.
fn Recognizer.matches(self, rest: [Word]) -> List<Match> {
  var found = List<Match>()
  if @by_first_word.get(rest[0].key) is some(patterns) {
    found.append(patterns.filter_map(pattern => pattern.match_in(rest)))
  }

  if amount.read(rest) is not none {
    found.append(@number_first.filter_map(pattern => pattern.match_in(rest)))
  }

  found.sorted_by(each => (-each.size, each.has_number))
}

fn Pattern.match_in(self, rest: [Word]) -> Match? {
  lead_size = try size_of(@lead, rest)
  (range, size) = match @tail {
    some(tail) => try number_and_tail(@range, tail, rest[lead_size..])
    none => (@range, 0)
  }

  detail = Detail { column: @column, range }
  Match { detail, form: @form, size: lead_size + size, has_number: @tail is not none }
}

// Matches a number that's `allowed`, and the rest of its wording. Returns the values that they
// mean, and their size in words.
fn number_and_tail(allowed: Range, tail: [Expected], rest: [Word]) -> (Range, Size)? {
  number = try amount.read(rest)
  if not number.has_end_in(allowed) { return none }

  if endings.after_number(number, rest) is some(ending) {
    end = number.size + ending.size
    left = not_spelled_by(rest[number.size..end], tail)
    return (ending.meant, end + try size_of(left, rest[end..]))
  }

  size = number.size + try size_of(tail, rest[number.size..])
  ending = endings.after_wording(number, rest[size..]) else return (number.meant, size)
  (ending.meant, size + ending.size)
}

// A wording such as "#-plus" or "for # years" has some of an ending's words in it already. Returns
// what's left of its tail.
fn not_spelled_by(ending: [Word], tail: [Expected]) -> [Expected] {
  var shared = 0
  while shared < ending.size and tail.get(shared) == :word(ending[shared].key) { shared += 1 }
  tail[shared..]
}

// How many of the first words give all that's expected, or none if they don't.
fn size_of(all_expected: [Expected], rest: [Word]) -> Size? {
  var size = 0
  for expected in all_expected { size += try expected.size_in(rest.get(size)) }
  size
}

fn Expected.size_in(self, next: read Word?) -> Size? {
  match self {
    :word(key) if next?.key == key => 1
    :capitals(key) if next is some(word) and word.key == key and word.is_capitals => 1
    :optional_dash => Int(next?.key == words.dash)
    :closing_comma if next?.key == "," => 1
    :closing_comma if ends_clause(next?.key) => 0
    else => none
  }
}

fn ends_clause(next: Str?) -> Bool { next is none | some("." | ";" | ")" | "!" | "?" | "\n") }

// A pronoun is never what's denied: "it wasn't her fault" is still about a woman.
fn is_pronoun(key: Str) -> Bool {
  key is "she" | "her" | "hers" | "herself" | "he" | "him" | "his" | "himself" | "they" | "them"
    | "their"
}

// Returns how many of the words before a phrase deny it, as "not a" does, or else 0.
fn denial_size(before: [Word], phrase: [Word]) -> Size {
  if is_pronoun(phrase[0].key) { return 0 }
  if before.last()?.key == "no" and phrase.get(1)?.key == "than" { return 1 }

  article = Int(before.last()?.key is some("a" | "an" | "the"))
  match before[..before.size - article].last_items(3).map(word => word.key[..]) {
    [.., "or", "not"] => 0
    [.., "not" | "never" | "non"] => article + 1
    [.., "no", "longer"] => article + 2
    [_, "'", "t"] => article + 3
    else => 0
  }
}
