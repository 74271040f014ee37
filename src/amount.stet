// Reads an amount as a reporter writes it: 42, forty-two, more than ten, 3 to 5, 10 or more.
import ./crowd { Range }
import ./words { Word }

// The top of a range that has no upper end.
pub const unlimited = Int.max_value()

pub data Amount {
  written: Range,         // the numbers in the text
  meant: Range,           // the values that they allow
  size: Size,             // in words
  plain: u32? = none,     // the number, if no other word qualifies it
  ending_size: Size = 0,  // how many of the words are an ending, such as "or more"
}

pub fn Amount.has_end_in(self, range: Range) -> Bool {
  range.has(@written.low) or range.has(@written.high)
}

const below_twenty: List<Text> = "zero one two three four five six seven eight nine ten eleven twelve thirteen fourteen fifteen sixteen seventeen eighteen nineteen".words()
  .map(word => copy word)

const tens: List<Text> = [
  "twenty", "thirty", "forty", "fifty", "sixty", "seventy", "eighty", "ninety",
]

// Returns the amount that the words begin with.
pub fn read(words: [Word]) -> Amount? {
  if qualifier(words) is some((kind, skipped)) {
    (number, size) = try whole_number(words[skipped..])
    return Amount { written: exactly(number), meant: kind.range(number), size: skipped + size }
  }

  if words.first()?.key == "between" { return span_of_numbers(words, 1) }
  if span_of_numbers(words, 0) is some(amount) { return amount }
  (number, size) = try whole_number(words)
  bare = Amount { written: exactly(number), meant: exactly(number), size, plain: number }
  if words.get(size) is some(next) and is_joined_plus(words[size - 1], next) {
    return ended(number, size, :at_least, 1)
  }

  bare.with_ending(words[size..]) else bare
}

// Also takes in an ending that comes after "year" or "years", as in "50 years or older".
pub fn read_past_years(words: [Word]) -> Amount? {
  amount = try read(words)
  if words.get(amount.size)?.key is some("year" | "years")
      and amount.with_ending(words[amount.size + 1..]) is some(open) {
    return Amount { ..open, size: open.size + 1, ending_size: open.ending_size + 1 }
  }

  amount
}

// The plus of "10+" or "10-plus", but not of "aged 42 plus a bonus".
fn is_joined_plus(last: Word, next: Word) -> Bool {
  (next.key == "+" and next.span.start == last.span.end)
    or (next.key == "plus" and next.follows_hyphen)
}

// Adds the "or more" or the like that `next` begins with, if this is a plain number.
pub fn Amount.with_ending(self, next: [Word]) -> Amount? {
  kind: Qualifier = match next.first_items(2).map(word => word.key[..]) {
    ["or", "more" | "older" | "longer" | "over"] => :at_least
    ["or", "less" | "fewer" | "younger" | "under"] => :at_most
    else => return none
  }

  ended(try @plain, @size, kind, 2)
}

fn ended(number: u32, size: Size, kind: Qualifier, ending_size: Size) -> Amount {
  Amount {
    written: exactly(number),
    meant: kind.range(number),
    size: size + ending_size,
    ending_size,
  }
}

// In words, as in "between twenty-three and".
const longest_lead = 4

// Whether the number at `at` has an ending though it isn't plain, as in "3 to 5 or more".
pub fn has_stray_ending(words: [Word], at: Size) -> Bool {
  if (read_past_years(words[at..])?.ending_size else 0) == 0 { return false }
  for start in max(at - longest_lead, 0)..at {
    if read(words[start..]) is some(longer) and start + longer.size > at { return true }
  }

  false
}

fn exactly(number: Int) -> Range { Range { low: number, high: number } }

type Qualifier = over | at_least | under | at_most | about | nearly

fn Qualifier.range(self, number: u32) -> Range {
  value = Int(number)
  match self {
    :over => Range { low: value + 1, high: unlimited }
    :at_least => Range { low: value, high: unlimited }
    :under => Range { low: 0, high: value - 1 }
    :at_most => Range { low: 0, high: value }
    :about => Range { low: value - 1, high: value + 1 }
    :nearly => Range { low: value - 1, high: value }
  }
}

// Returns the qualifier that the words begin with, and its size in words.
fn qualifier(words: [Word]) -> (Qualifier, Size)? {
  [first, second, ..] = words else return none
  if first.key == "no" and words.get(2)?.key == "than" {
    if second.key[..] is "more" | "older" | "longer" { return (:at_most, 3) }
    if second.key[..] is "less" | "fewer" | "younger" { return (:at_least, 3) }
  }

  match (first.key[..], second.key[..]) {
    ("more" | "older" | "longer", "than") => (:over, 2)
    ("less" | "fewer" | "younger", "than") => (:under, 2)
    ("at", "least") => (:at_least, 2)
    ("at", "most") | ("up", "to") => (:at_most, 2)
    ("over", _) => (:over, 1)
    ("under", _) => (:under, 1)
    ("about" | "around" | "roughly", _) => (:about, 1)
    ("nearly" | "almost", _) => (:nearly, 1)
    else => none
  }
}

// Reads "3 to 5", "3 or 5" or "3-5" at `start`, or "3 and 5" if that's after "between".
fn span_of_numbers(words: [Word], start: Size) -> Amount? {
  (low, low_size) = try whole_number(words[start..])
  var at = start + low_size
  link = try words.get(at)
  if link.key[..] is "to" | "or" or (link.key == "and" and start > 0) {
    at += 1
  } else if not link.follows_hyphen {
    return none
  }

  (high, high_size) = try whole_number(words[at..])
  if high <= low { return none }
  Amount { written: Range { low, high }, meant: Range { low, high }, size: at + high_size }
}

// Returns the number that the words begin with, and its size in words.
fn whole_number(words: [Word]) -> (u32, Size)? {
  first = try words.first()
  if first.key.get(0) is some(byte) and byte.is_digit() { return (try digits(first.key), 1) }
  if below_twenty.find(first.key) is some(number) { return (u32(number), 1) }

  round = 20 + 10 * (try tens.find(first.key))
  if words.get(1) is some(second)
      and below_twenty.find(second.key) is some(ones)
      and 1 <= ones <= 9 {
    return (u32(round + ones), 2)
  }

  (u32(round), 1)
}

// A comma can set off thousands, but 2,5 isn't a whole number.
pub fn digits(text: Str) -> u32? {
  if text.cut_last(',') is (_, some(last_group)) and last_group.size != 3 { return none }
  u32.of(try text.replace(",", "").parse_digits(10))
}

// Whether the word at `at` carries on a number, as the last words of "forty-five", "two hundred"
// and "a hundred and ten" do.
pub fn continues_number(words: [Word], at: Size) -> Bool {
  word = words.get(at) else return false
  match words[..at].last_items(2).map(each => each.key[..]) {
    [.., "hundred" | "thousand"] | ["hundred" | "thousand", "and"] => is_spelled(word.key)
    [.., last] if word.key[..] is "hundred" | "thousand" => is_spelled(last)
    [.., _] => whole_number(words[at - 1..]) is some((_, 2))
    else => false
  }
}

fn is_spelled(key: Str) -> Bool { below_twenty.has(key) or tens.has(key) }
