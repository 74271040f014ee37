// What the title says about each source. When room is short, a crowd that's too small or in doubt
// keeps its letter, and one that's too small is the last to lose its count.
import ./casebook { Casebook }
import ./draft { Source }
import ./reading { Tally }
import ./screen { min_columns }

// The parts are drawn in this order, with `untagged` at the right edge. They're all ASCII.
pub data Title { heading: Text, badges: List<Badge>, doubts: Text, remark: Text, untagged: Text }

pub data Badge { source: Source, count: Size, letter: Text, count_text: Text }

// From the widest to the narrowest. The last two list the sources in doubt apart, with no counts.
type Form = wordy | plain | tight | brief | letters

const most_sources = 26
const too_few_heading = " Too few: "
const doubt_heading = " In doubt: "

// Returns the fullest title that fits. `untagged` is how many details belong to no source.
pub fn fit(book: Casebook, tallies: [Tally], untagged: Size, columns: Size) -> Title {
  require tallies.size <= most_sources and columns >= min_columns

  claim width_of(result) <= columns
  claim every tally in tallies {
    if tally.count < book.minimum { result.badges.any(each => is_badge_for(each, tally)) }
  }

  claim every tally in tallies {
    if tally.count >= book.minimum and tally.doubt is not none { shows_doubt(result, tally) }
  }

  for form in [Form.wordy, :plain] {
    if form is :wordy and tallies.size > 2 { continue }
    title = title_in(form, book, tallies, Size.largest(), untagged)
    if title.width() <= columns { return title }
  }

  // Leave out the largest crowds first.
  for largest in reverse tallies.map(tally => tally.count).sorted() {
    title = title_in(:tight, book, tallies, largest, untagged)
    if title.width() <= columns { return title }
  }

  for form in [Form.tight, :brief, :letters] {
    title = title_in(form, book, tallies, 0, untagged)
    if title.width() <= columns { return title }
  }

  Title { ..title_in(:letters, book, tallies, 0, untagged), remark: "", untagged: "" }
}

spec fn width_of(title: Title) -> Int {
  title.heading.size
    + title.badges.sum(badge => badge.letter.size + badge.count_text.size)
    + title.doubts.size
    + title.remark.size
    + title.untagged.size
}

spec fn is_badge_for(badge: Badge, tally: Tally) -> Bool {
  badge.source == tally.source
    and badge.count == tally.count
    and badge.letter.bytes.has(tally.source)
}

spec fn shows_doubt(title: Title, tally: Tally) -> Bool {
  title.badges.any(each => is_badge_for(each, tally) and each.count_text.bytes.has('?'))
    or title.doubts.bytes.has(tally.source)
}

fn Title.width(self) -> Int {
  claim result == width_of(self)

  badges = @badges.sum(badge => badge.letter.size + badge.count_text.size)
  @heading.size + badges + @doubts.size + @remark.size + @untagged.size
}

// Shows the crowds that are too small or in doubt, and any others that are no larger than
// `largest`.
fn title_in(form: Form, book: Casebook, tallies: [Tally], largest: Size, untagged: Size) -> Title {
  claim every tally in tallies {
    if tally.count < book.minimum { result.badges.any(each => is_badge_for(each, tally)) }
  }

  claim every tally in tallies {
    if tally.count >= book.minimum and tally.doubt is not none { shows_doubt(result, tally) }
  }

  // At its narrowest, it's the two headings and a letter for each source.
  claim if form is :letters {
    width_of(Title { ..result, remark: "", untagged: "" })
      <= too_few_heading.size + doubt_heading.size + tallies.size
  }

  badges = tallies
    .filter(tally => has_badge(form, book, tally, largest))
    .map(tally => badge_in(form, book, tally))
  doubted =
    tallies.filter(tally => tally.doubt is not none and not has_badge(form, book, tally, largest))
  left_out = tallies.size - badges.size - doubted.size

  prove if form is :letters {
    badges.sum(badge => badge.letter.size + badge.count_text.size) <= badges.size
  }

  heading = match form {
    :wordy | :plain => " Of {book.staff.people.size} people, "
    :letters if not badges.is_empty() => too_few_heading
    :tight | :brief | :letters => " "
  }

  remark = if tallies.is_empty() {
    "no source is tagged yet "
  } else if left_out > 0 {
    " +{left_out} more "
  } else {
    ""
  }

  untagged_text = match form {
    _ if untagged == 0 => ""
    :wordy | :plain => untagged.with_noun("untagged detail", "untagged details")
    :tight | :brief | :letters => " {untagged} untagged"
  }

  Title { heading, badges, doubts: in_doubt(doubted), remark, untagged: untagged_text }
}

fn has_badge(form: Form, book: Casebook, tally: Tally, largest: Size) -> Bool {
  if book.is_too_small(tally.count) { return true }
  form is not :brief | :letters and (tally.doubt is not none or tally.count <= largest)
}

fn in_doubt(tallies: [Tally]) -> Text {
  claim result.size <= doubt_heading.size + tallies.size
  claim every tally in tallies { result.bytes.has(tally.source) }

  if tallies.is_empty() { return "" }
  var text: Text = doubt_heading
  for tally in tallies { text.push(tally.source) }
  text
}

fn badge_in(form: Form, book: Casebook, tally: Tally) -> Badge {
  claim is_badge_for(result, tally)
  claim if form is :letters {
    result.letter.size + result.count_text.size == 1
  } else if tally.count >= book.minimum and tally.doubt is not none {
    result.count_text.bytes.has('?')
  }

  Tally { source, count, .. } = tally
  warning = if book.is_too_small(count) { "!" } else if tally.doubt is none { "" } else { "?" }
  (letter, count_text) = match form {
    :wordy => (" {Char(source)} ", " could be {count}{warning}  ")
    :plain => (" {Char(source)} ", " {count}{warning}  ")
    :tight | :brief => ("{Char(source)}", " {count}{warning}  ")
    :letters => ("{Char(source)}", "")
  }

  Badge { source, count, letter, count_text }
}
