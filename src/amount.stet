// Reads an amount as a reporter writes it: 42, forty-two, more than ten, 3 to 5.
import ./crowd { Range }
import ./words { Word }

// The top of a range that has no upper end.
pub const unlimited = Int.max_value()

pub data Amount {
  written: Range,      // the numbers in the text
  meant: Range,        // the values that they allow
  size: Size,          // in words
  plain: u32? = none,  // the number, if no other word qualifies it
}

pub fn Amount.has_end_in(self, range: Range) -> Bool {
  range.has(@written.low) or range.has(@written.high)
}

const below_twenty: List<Text> = "zero one two three four five six seven eight nine ten eleven twelve thirteen fourteen fifteen sixteen seventeen eighteen nineteen".words()
  .map(word => copy word)

const tens: List<Text> = [
  "twenty", "thirty", "forty", "fifty", "sixty", "seventy", "eighty", "ninety",
]

// Returns the amount that the words begin with.
pub fn read(words: [Word]) -> Amount? {
  if qualifier(words) is some((kind, skipped)) {
    (number, size) = try whole_number(words[skipped..])
    return Amount { written: exactly(number), meant: kind.range(number), size: skipped + size }
  }

  if words.first()?.key == "between" {
    linked = try linked_numbers(words[1..], ["to", "or", "and"])
    return Amount { ..linked, size: 1 + linked.size }
  }

  if linked_numbers(words, ["to", "or"]) is some(linked) { return linked }
  (number, size) = try whole_number(words)
  Amount { written: exactly(number), meant: exactly(number), size, plain: number }
}

fn exactly(number: Int) -> Range { Range { low: number, high: number } }

pub type Qualifier = over | at_least | under | at_most | about | nearly

pub fn Qualifier.range(self, number: u32) -> Range {
  value = Int(number)
  match self {
    :over => Range { low: value + 1, high: unlimited }
    :at_least => Range { low: value, high: unlimited }
    :under => Range { low: 0, high: value - 1 }
    :at_most => Range { low: 0, high: value }
    :about => Range { low: value - 1, high: value + 1 }
    :nearly => Range { low: value - 1, high: value }
  }
}

// Returns the qualifier that the words begin with, and its size in words.
fn qualifier(words: [Word]) -> (Qualifier, Size)? {
  [first, second, ..] = words else return none
  if first.key == "no" and words.get(2)?.key == "than" {
    if second.key[..] is "more" | "older" | "longer" { return (:at_most, 3) }
    if second.key[..] is "less" | "fewer" | "younger" { return (:at_least, 3) }
  }

  match (first.key[..], second.key[..]) {
    ("more" | "older" | "longer", "than") => (:over, 2)
    ("less" | "fewer" | "younger", "than") => (:under, 2)
    ("at", "least") => (:at_least, 2)
    ("at", "most") | ("up", "to") => (:at_most, 2)
    ("over", _) => (:over, 1)
    ("under", _) => (:under, 1)
    ("about" | "around" | "roughly", _) => (:about, 1)
    ("nearly" | "almost", _) => (:nearly, 1)
    else => none
  }
}

// Reads two rising numbers with a hyphen or one of the `links` between them, as in "3 to 5".
fn linked_numbers(words: [Word], links: [Str]) -> Amount? {
  (low, low_size) = try whole_number(words)
  var at = low_size
  link = try words.get(at)
  if links.has(link.key) { at += 1 } else if not link.follows_hyphen { return none }

  (high, high_size) = try whole_number(words[at..])
  if high <= low { return none }
  Amount { written: Range { low, high }, meant: Range { low, high }, size: at + high_size }
}

// Returns the number that the words begin with, and its size in words.
fn whole_number(words: [Word]) -> (u32, Size)? {
  first = try words.first()
  if first.key.get(0) is some(byte) and byte.is_digit() { return (try digits(first.key), 1) }
  if below_twenty.find(first.key) is some(number) { return (u32(number), 1) }

  round = 20 + 10 * (try tens.find(first.key))
  if words.get(1) is some(second)
      and below_twenty.find(second.key) is some(ones)
      and 1 <= ones <= 9 {
    return (u32(round + ones), 2)
  }

  (u32(round), 1)
}

// A comma can set off thousands, but 2,5 isn't a whole number.
pub fn digits(text: Str) -> u32? {
  if text.cut_last(',') is (_, some(last_group)) and last_group.size != 3 { return none }
  u32.of(try text.replace(",", "").parse_digits(10))
}

// Whether the word at `at` carries on a number, as the last words of "forty-five", "two hundred"
// and "a hundred and ten" do.
pub fn continues_number(words: [Word], at: Size) -> Bool {
  word = words.get(at) else return false
  match words[..at].last_items(2).map(each => each.key[..]) {
    [.., "hundred" | "thousand"] | ["hundred" | "thousand", "and"] => is_spelled(word.key)
    [.., last] if word.key[..] is "hundred" | "thousand" => is_spelled(last)
    [.., _] => whole_number(words[at - 1..]) is some((_, 2))
    else => false
  }
}

fn is_spelled(key: Str) -> Bool { below_twenty.has(key) or tens.has(key) }
