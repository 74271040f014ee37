import ./words { split_text }

// Returns the lowest and highest values that the text allows, and how many words say so.
fn meaning(text: Str) -> (Int, Int, Int)? {
  amount = try read(split_text(text))
  (amount.meant.low, amount.meant.high, amount.size)
}

test "numbers are read in digits and in words" {
  expect meaning("42 years") == (42, 42, 1)
  expect meaning("1,200 days") == (1200, 1200, 1)
  expect meaning("Twelve years") == (12, 12, 1)
  expect meaning("forty-two-year-old") == (42, 42, 2)
  expect meaning("ninety years") == (90, 90, 1)
}

test "a qualifier makes a range" {
  expect meaning("more than ten years") == (11, unlimited, 3)
  expect meaning("at least 10") == (10, unlimited, 3)
  expect meaning("under 30") == (0, 29, 2)
  expect meaning("up to 30") == (0, 30, 3)
  expect meaning("no more than 30") == (0, 30, 4)
  expect meaning("no less than 30") == (30, unlimited, 4)
  expect meaning("about 12") == (11, 13, 2)
  expect meaning("nearly 12") == (11, 12, 2)
}

test "two numbers that are linked make a range" {
  expect meaning("3 to 5 years") == (3, 5, 3)
  expect meaning("3–5 years") == (3, 5, 2)
  expect meaning("between three and five") == (3, 5, 4)
  expect meaning("3 and 5") == (3, 3, 1)
}

test "words that give no whole number aren't amounts" {
  expect meaning(each("", "years", "over there", "2.5", "40s", "99999999999999999999")) is none
}
