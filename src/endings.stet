// The endings that open a plain number upward or downward, as in "10 or more", "10+" and "aged 50
// or younger". One can follow the number, or the whole wording that holds it.
import ./amount { Amount, Qualifier }
import ./crowd { Range }
import ./words { Word }

// The values that a number allows with its ending, and the ending's own size in words.
pub data Ending { meant: Range, size: Size }

// The ending of the number that the words begin with. It may come after "year" or "years", and then
// takes that word in, as in "50 years or older".
pub fn after_number(number: Amount, words: [Word]) -> Ending? {
  next = try words.get(number.size)
  if is_joined_plus(words[number.size - 1], next) { return opened(number, :at_least, 1) }

  years = Int(next.key[..] is "year" | "years")
  opened(number, try direction(words[number.size + years..]), years + 2)
}

// The ending that the `next` words give a number, if they follow its wording.
pub fn after_wording(number: Amount, next: [Word]) -> Ending? {
  opened(number, try direction(next), 2)
}

// In words, as in "between twenty-three and".
const longest_lead = 4

// Whether the number at `at` has an ending that can't apply, since the number is only the end of a
// longer amount, as the 5 of "3 to 5 or more" is.
pub fn is_stray(words: [Word], at: Size) -> Bool {
  number = amount.read(words[at..]) else return false
  if after_number(number, words[at..]) is none { return false }
  for start in max(at - longest_lead, 0)..at {
    if amount.read(words[start..]) is some(longer) and start + longer.size > at { return true }
  }

  false
}

// Only a plain number takes an ending.
fn opened(number: Amount, kind: Qualifier, size: Size) -> Ending? {
  Ending { meant: kind.range(try number.plain), size }
}

// Which way the two words that come next open a number.
fn direction(next: [Word]) -> Qualifier? {
  match next.first_items(2).map(word => word.key[..]) {
    ["or", "more" | "older" | "longer" | "over"] => :at_least
    ["or", "less" | "fewer" | "younger" | "under"] => :at_most
    else => none
  }
}

// The plus of "10+" or "10-plus", but not of "aged 42 plus a bonus".
fn is_joined_plus(last: Word, next: Word) -> Bool {
  (next.key == "+" and next.span.start == last.span.end)
    or (next.key == "plus" and next.follows_hyphen)
}
