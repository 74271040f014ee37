// What the title says about each source. When room is short, a crowd that's too small or in doubt
// keeps its letter, and one that's too small is the last to lose its count.
import ./casebook { Casebook }
import ./draft { Source }
import ./reading { Tally }
import ./screen { min_columns }

// The parts are drawn in this order, with the note at the right edge. They're all ASCII.
pub data Title { heading: Text, badges: List<Badge>, doubts: Text, remark: Text, note: Text }

pub data Badge { source: Source, count: Size, letter: Text, count_text: Text }

// From the widest to the narrowest. The last two list the sources in doubt apart, with no counts.
type Form = wordy | plain | tight | brief | letters

const most_sources = 26

// Returns the fullest title that fits. `untagged` is how many details belong to no source.
pub fn fit(book: Casebook, tallies: [Tally], untagged: Size, columns: Size) -> Title {
  require tallies.size <= most_sources and columns >= min_columns

  claim width_of(result) <= columns
  claim every tally in tallies {
    if tally.count < book.minimum { result.badges.any(each => is_badge_for(each, tally)) }
  }

  for form in [Form.wordy, :plain] {
    if form is :wordy and tallies.size > 2 { continue }
    title = title_in(form, book, tallies, Size.largest(), untagged)
    if title.width() <= columns { return title }
  }

  // Leave out the largest crowds first.
  for largest in reverse tallies.map(tally => tally.count).sorted() {
    title = title_in(:tight, book, tallies, largest, untagged)
    if title.width() <= columns { return title }
  }

  for form in [Form.tight, :brief, :letters] {
    title = title_in(form, book, tallies, 0, untagged)
    if title.width() <= columns { return title }
  }

  Title { ..title_in(:letters, book, tallies, 0, untagged), remark: "", note: "" }
}

spec fn width_of(title: Title) -> Int {
  title.heading.size
    + title.badges.sum(badge => badge.letter.size + badge.count_text.size)
    + title.doubts.size
    + title.remark.size
    + title.note.size
}

spec fn is_badge_for(badge: Badge, tally: Tally) -> Bool {
  badge.source == tally.source
    and badge.count == tally.count
    and badge.letter.bytes.has(tally.source)
}

fn Title.width(self) -> Int {
  claim result == width_of(self)

  badges = @badges.sum(badge => badge.letter.size + badge.count_text.size)
  @heading.size + badges + @doubts.size + @remark.size + @note.size
}

// Shows the crowds that are too small or in doubt, and any others that are no larger than
// `largest`.
fn title_in(form: Form, book: Casebook, tallies: [Tally], largest: Size, untagged: Size) -> Title {
  shown = tallies.filter(
    tally => book.is_too_small(tally.count) or tally.doubt is not none or tally.count <= largest
  )
  badges = shown
    .filter(tally => not is_listed_apart(form, book, tally))
    .map(tally => badge_in(form, book, tally))
  heading = match form {
    :wordy | :plain => " Of {book.staff.people.size} people, "
    :letters if not badges.is_empty() => " Too few: "
    :tight | :brief | :letters => " "
  }

  var doubts = ""
  for tally in shown {
    if not is_listed_apart(form, book, tally) { continue }
    if doubts.is_empty() { doubts.add(" In doubt: ") }
    doubts.push(tally.source)
  }

  remark = if tallies.is_empty() {
    "no source is tagged yet "
  } else if shown.size < tallies.size {
    " +{tallies.size - shown.size} more "
  } else {
    ""
  }

  note = match form {
    _ if untagged == 0 => ""
    :wordy | :plain => untagged.with_noun("untagged detail", "untagged details")
    :tight | :brief | :letters => " {untagged} untagged"
  }

  Title { heading, badges, doubts, remark, note }
}

fn is_listed_apart(form: Form, book: Casebook, tally: Tally) -> Bool {
  form is :brief | :letters and not book.is_too_small(tally.count)
}

fn badge_in(form: Form, book: Casebook, tally: Tally) -> Badge {
  Tally { source, count, .. } = tally
  warning = if book.is_too_small(count) { "!" } else if tally.doubt is none { "" } else { "?" }
  (letter, count_text) = match form {
    :wordy => (" {Char(source)} ", " could be {count}{warning}  ")
    :plain => (" {Char(source)} ", " {count}{warning}  ")
    :tight | :brief => ("{Char(source)}", " {count}{warning}  ")
    :letters => ("{Char(source)}", "")
  }

  Badge { source, count, letter, count_text }
}
