import ./dismissals
import ./draft { Draft }
import ./exercise
import ./fixtures { Phrase, Speaker, casebook_from, column_named, marked_up, pin }
import ./markup
import ./notes
import ./pins
import ./selection
import ./worlds { Plan, World }

fn advice_for(text: Str, book: Casebook = fixtures.book) -> Advice {
  before = Reading.new(book, notes.read(book, text))
  advise(book, before, before.tallies[0])
}

// How the editor would delete a column about the first source, whether or not that helps most.
fn cut_of(before: Reading, column: Str, book: Casebook = fixtures.book) -> Suggestion? {
  editors_cut(book, before, fact_in(book, before, before.tallies[0], column_named(column, book)))
}

fn Advice.suggestions(self) -> List<Suggestion> {
  @broader + [@offered_deletion() else return @broader]
}

fn Suggestion.summary(self) -> (Text, Size) { (notes.write(fixtures.book, @outcome), @count) }

test "nothing is offered until the crowd is too small" {
  five = advice_for(`{A: a technician at Riverside in their thirties}`)
  expect five.broader.is_empty() and five.deletion is none
  expect advice_for(`{A: a lawyer}`).offered_deletion() is not none
}

test "the narrowest phrase that's enough is offered, best first" {
  offered = advice_for(`{A: a 42-year-old accountant}`)
  expect offered.broader.map(each => each.summary())
    == [(`{A: a fortysomething accountant}`, 5), (`{A: a 42-year-old office worker}`, 5)]
}

test "every mention of a fact is broadened or deleted together" {
  text = `{A: An accountant, 42, ran.} Later {A: the 42-year-old accountant hid.}`
  expect advice_for(text).broader[0].summary()
    == (
      `{A: An accountant, in their forties, ran.} Later {A: the fortysomething accountant hid.}`,
      5,
    )
  expect advice_for(text).offered_deletion()?.summary()
    == (`{A: An accountant ran.} Later {A: the accountant hid.}`, 10)
}

test "\"or younger\" is replaced or deleted with its number" {
  age = advice_for(`{A: A chemist aged 30 or younger spoke.}`).broader
    .first_where(each => each.column == column_named("age"))
  expect age?.summary() == (`{A: A chemist not yet forty spoke.}`, 4)
  expect advice_for(`{A: A clerk aged 21 or younger spoke.}`).offered_deletion()?.summary()
    == (`{A: A clerk spoke.}`, 14)
}

test "other sources and untagged words are left alone" {
  expect advice_for(`{A: a lawyer}, {B: a lawyer}, a lawyer`).broader[0].summary().0
    == `{A: an office worker}, {B: a lawyer}, a lawyer`
}

test "if no one deletion adds anyone, the most telling fact goes first" {
  book = casebook_from(
    "[a]\nx: ax\ny: ay\n[b]\nx: bx\ny: by\n[c]\nx: cx\ny: cy",
    "a,b,c\nx,x,x\nx,y,y\ny,y,x\ny,y,y",
  )
  expect advice_for(`{A: ax bx cx}`, book).offered_deletion()?.summary() == (`{A: ax cx}`, 1)
}

test "conflicting details get advice" {
  expect advice_for(`{A: in Finance, in Legal}`).broader[0].summary()
    == (`{A: in the back office, in the back office}`, 33)
}

test "a denial is never broadened" {
  expect advice_for(`{A: in Legal, not a clerk}`).broader.map(each => each.column)
    == [column_named("department")]
}

test "a phrase that would join its neighbor to say more isn't offered" {
  phrases = "[team]\nnight\n  a: bakery\n  b: dairy\n[role]\nlead: night lead\nhand: hand"
  book = casebook_from(phrases, "team,role\na,hand\na,hand\nb,lead")
  expect advice_for(`{A: bakery job}`, book).broader.size == 1
  expect advice_for(`{A: bakery lead}`, book).broader.is_empty()
}

test "a phrase that would be lost in its neighbor isn't offered" {
  // "Staff member of management" is read as "staff member", which fits everyone.
  expect advice_for(`{A: a staff supervisor in Shipping}`).broader.map(each => each.summary())
    == [(`{A: a staff employee in Shipping}`, 14), (`{A: a staff supervisor in logistics}`, 5)]
}

test "a phrase that would stop counting for a source who shares the detail isn't offered" {
  offered = advice_for(`{A: A clerk} and {B: a lawyer}, both {A: in} {B: Legal}`)
  expect offered.broader.map(each => each.summary())
    == [(`{A: An office worker} and {B: a lawyer}, both {A: in} {B: Legal}`, 5)]
}

test "a deletion that would hide another detail from the count, but not from a reader, isn't offered" {
  phrases = "[team]\nsales: sales\nlab: lab\n[role]\nrep: sales representative\nhand: hand"
  book = casebook_from(phrases, "team,role\nsales,rep\nlab,hand")
  expect advice_for(`{A: a sales representative left}`, book).offered_deletion()?.summary()
    == (`{A: a left}`, 2)
}

test "a deletion doesn't take the only tagged word out of a detail that stays in the story" {
  book = casebook_from(
    "[gender]\nwoman: her\nman: his\n[age]\n40..49: in her forties / forties",
    "gender,age\nwoman,42\nman,42\nman,30",
  )
  before = Reading.new(book, markup.read(`{A: Jo} is in {A: her} forties.`))
  expect cut_of(before, "gender", book)?.summary() == (`{A: Jo} is.`, 3)
}

test "a detail that a new phrase adds doesn't make up for one that it breaks" {
  text = `{A: The 42-year-old hand is 42 years old.}`
  expect advice_for(text).broader.all(each => each.column != column_named("age"))
}

test "a word that fits everyone doesn't stand in the way of the best deletion" {
  expect advice_for(`{A: A lawyer and long-serving employee at headquarters said so.}`)
      .offered_deletion()
      ?.summary()
    == (`{A: An and long-serving employee at headquarters said so.}`, 23)
}

test "a word that fits everyone isn't offered for deletion, even on a roster that's too small" {
  book = casebook_from("[role]\nemployee\n  a: baker\n  b: cook", "role\na\nb")
  expect advice_for(`{A: the employee}`, book).deletion is none
  expect advice_for(`{A: the baker employee}`, book).offered_deletion()?.summary()
    == (`{A: the employee}`, 2)
}

test "details that share words are deleted together, if one can't go alone" {
  expect advice_for(`{A: The 42-year-old hand left.}`).offered_deletion()?.summary()
    == (`{A: The left.}`, 120)
  expect advice_for(`{A: Jo, a head office worker and driver, left.}`).offered_deletion()?.summary()
    == (`{A: Jo, an and, left.}`, 120)
}

test "a deletion doesn't uncover the same fact again" {
  // On its own, the ", 42" would be read as an aside.
  expect advice_for(`{A: a 42-year-old, 42 in her forties}`).offered_deletion()?.summary()
    == (`{A: a …, 42 …}`, 120)
}

test "an ellipsis keeps a deletion's neighbors from saying something new" {
  book = casebook_from(
    "[gender]\nwoman: her\nman: his\n[role]\nmanager: manager\nclerk: clerk",
    "gender,role\nwoman,manager\nman,manager\nman,manager\nwoman,clerk",
  )
  expect advice_for(`{A: not her manager}`, book).offered_deletion()?.summary()
    == (`{A: not … manager}`, 3)

  // The words that would join can be about another source.
  expect advice_for(`{B: human} {A: lawyer} {B: resources}`).offered_deletion()?.summary()
    == (`{B: human} {A: …} {B: resources}`, 120)
}

test "a pin's words are replaced by the first wording, or deleted, and the pin goes with them" {
  offered = advice_for("\{A: A clerk {pin("department", "Legal", "down the hall")} spoke.}")
  expect offered.broader.map(each => each.summary().0).has(`{A: A clerk back-office spoke.}`)
  expect offered.offered_deletion()?.summary() == (`{A: A clerk spoke.}`, 14)
}

test "a pin and a mention that share words are replaced once" {
  (text, expected) = each(
    (pin("department", "Legal", "in Legal"), "back-office"),
    (pin("department", "Legal", "from Legal's desk"), "back-office"),
    ("in " + pin("department", "Legal", "Legal"), "in the back office"),
    ("in " + pin("department", "Legal", "Legal affairs"), "in the back office"),
  )
  offered = advice_for("\{A: A clerk {text} spoke.}")
  expect offered.broader.any(each => each.summary().0 == "\{A: A clerk {expected} spoke.}")
  expect offered.offered_deletion()?.summary() == (`{A: A clerk spoke.}`, 14)
}

test "a pin stays whole when some of its words are changed" {
  (words, expected) = each(
    ("was a lawyer upstairs", "was an office worker upstairs"),
    ("lawyer upstairs", "office worker upstairs"),
    ("upstairs lawyer", "upstairs office worker"),
  )
  offered = advice_for("\{A: Jo {pin("site", "Downtown", words)}}")
  role = offered.broader.first_where(each => each.column == column_named("role"))
  expect role?.summary().0 == "\{A: Jo {pin("site", "Downtown", expected)}}"

  before = fixtures.reading_of("\{A: {pin("role", "clerk", "Jo, 42,files")}}")
  expect cut_of(before, "age")?.summary() == ("\{A: {pin("role", "clerk", "Jo files")}}", 14)
}

test "a pin's words can hold its broader phrase, but one that changes no word isn't offered" {
  (words, expected) =
    each(("office worker who sues", "An office worker"), ("office worker", "An employee"))
  expect advice_for("\{A: An {pin("role", "lawyer", words)}}").broader[0].summary().0
    == "\{A: {expected}}"
}

// Dismisses the details at these positions, for each source that has them.
fn with_dismissed(text: Str, positions: [Int], book: Casebook = fixtures.book) -> Text {
  before = Reading.new(book, notes.read(book, text))
  var story = copy before.story
  for at, mention in before.mentions {
    for tally in before.tallies {
      if positions.has(at) and tally.mentions.has(mention) {
        dismissals.add(edit story, mention, tally.source)
      }
    }
  }

  notes.write(book, Reading.new(book, story))
}

fn Suggestion.words(self) -> (Text, Size) { (@outcome.story.text(@outcome.story.whole()), @count) }

test "a dismissed detail is neither broadened nor deleted with its column" {
  book = casebook_from(exercise.hierarchy, exercise.roster, 8)
  text = `{A: An accountant said that her manager ignored concerns about quality.}`
  offered = advice_for(with_dismissed(text, [2, 3]), book)
  expect offered.broader[0].words()
    == ("An office worker said that her manager ignored concerns about quality.", 27)
  expect offered.offered_deletion()?.words()
    == ("A said that her manager ignored concerns about quality.", 63)
}

test "a dismissal outlasts the capital that a deletion gives it" {
  expect advice_for(with_dismissed(`{A: Lawyer manager spoke}`, [1])).offered_deletion()?.words()
    == ("Manager spoke", 120)
}

test "a dismissed detail loses just the words that a counted one shares, if that's enough" {
  text = with_dismissed(`{A: A head office worker in Legal, 64,}`, [0])
  before = fixtures.reading_of(text)
  expect cut_of(before, "role")?.words().0 == "A head in Legal, 64,"

  // "In their forties" or "in forties" would be counted.
  sharing = with_dismissed(`{A: A lawyer in her forties}`, [1])
  expect advice_for(sharing).broader.map(each => each.column) == [column_named("role")]
  shared = fixtures.reading_of(sharing)
  expect cut_of(shared, "gender")?.words() == ("A lawyer", 3)
}

test "a deletion that takes a neighbor's words stops short of a dismissed detail beyond it" {
  book = casebook_from(
    "[a]\nx: one two\ny: other\n[b]\nx: two three\n[c]\nx: three four",
    "a,b,c\nx,x,x\ny,x,x",
  )
  offered = advice_for(with_dismissed(`{A: one} two three {A: four}`, [2], book), book)
  expect offered.deletion
    == :by_hand(Omission { column: column_named("a", book), count: 2, is_quoted: false })
}

test "a broader phrase passes over a quoted mention, which still counts" {
  expect advice_for(`{A: "At about 42 years old," said an accountant, 42.}`).broader
      .first_where(each => each.column == column_named("age"))
      ?.summary().0
    == `{A: "At about 42 years old," said an accountant, in their forties.}`
  expect advice_for(`{A: "As a lawyer," the lawyer said.}`).broader.map(each => each.summary())
    == [(`{A: "As a lawyer," the office worker said.}`, 3)]
}

test "a fact that a quotation gives is left to the writer, if deleting it would help most" {
  offered = advice_for("\{A: \"As a lawyer,\" {each("she", "the female lawyer")} said.}")
  expect offered.deletion
    == :by_hand(Omission { column: column_named("role"), count: 63, is_quoted: true })
}

test "the article that ends an open quotation isn't fitted to the next paragraph" {
  speech = "\"I gave it a\n\n"
  offered = advice_for(speech + `{A: Lawyer Al spoke.}`)
  expect offered.broader.map(each => each.words()) == [(speech + "Office worker Al spoke.", 41)]
  expect offered.offered_deletion()?.words() == (speech + "Al spoke.", 120)
}

test "a deletion doesn't give its capital to a quotation" {
  expect advice_for(`{A: Lawyer "no comment"}`).offered_deletion()?.words().0 == `"no comment"`

  // The second deletion takes a space, which leaves the first one's capital due on the "n".
  expect advice_for(`{A: Hi. Lawyer lawyer"no comment"}`).offered_deletion()?.words().0
    == `Hi. … …"no comment"`
}

test "a quoted word that fits everyone doesn't stand in the way of a deletion" {
  expect advice_for(`{A: "As an employee," the tall lawyer said.}`).offered_deletion()?.summary()
    == (`{A: "As an employee," the tall said.}`, 120)
}

test "a pin that holds a quotation or its mark isn't replaced or deleted" {
  words = each(`who said "sue`, `who said "sue" twice`, `who said "…" twice`)
  offered = advice_for("\{A: Jo, {pin("role", "lawyer", words)}}")
  expect offered.broader.is_empty() and offered.offered_deletion() is none
}

test "a deletion doesn't reach into a quotation by way of a pin that shares its words" {
  (mark, left) = each(("'", some("A ward")), ("\"", none))
  before =
    fixtures.reading_of("\{A: A head office {pin("gender", "woman", "worker on {mark}my")} ward}")
  expect cut_of(before, "site")?.words().0 == left
}

test "a phrase with quotation marks of its own is only offered in a draft that has no quotation" {
  book = casebook_from("[role]\n6\" crew\n  a: baker\n  b: cook", "role\na\nb")
  expect advice_for(`{A: the baker} left`, book).broader.map(each => each.words())
    == [(`the 6" crew left`, 2)]
  expect advice_for(`{A: the baker} said "no"`, book).broader.is_empty()
}

fn expect_good_advice(book: Casebook, text: Str) {
  everyone = book.staff.people.size
  before = Reading.new(book, notes.read(book, text))
  for tally in before.tallies {
    offered = advise(book, before, tally)
    expect offered.deletion is not some(:by_hand(_))
    expect (offered.deletion is not none) == (tally.count < min(book.minimum, everyone))
    for suggestion in offered.broader + [offered.offered_deletion() else continue] {
      after = Reading.new(book, notes.read(book, notes.write(book, suggestion.outcome)))
      expect suggestion.count == (after.tally(tally.source)?.count else everyone)
      for each in before.tallies {
        expect (after.tally(each.source)?.count else everyone) >= each.count
      }
    }

    // No column's details could be forgotten to better effect.
    best = offered.offered_deletion() else continue
    for column in 0..book.phrases.columns.size {
      others = tally.details().filter(detail => detail.column != column)
      expect best.count >= crowd.count(book.staff.people, others)
    }
  }
}

test "each suggestion keeps its promise, and shrinks nobody's crowd" (
  parts: List<(Phrase, Speaker)>,
) {
  expect_good_advice(fixtures.book, marked_up(parts.first_items(12)))
}

// Words that overlap their neighbors, or join them once what's between is gone.
table Scrap    | text: Str {
  lawyer       | "lawyer"
  long_serving | "long-serving employee"
  head         | "head"
  office       | "office worker"
  denial       | "not"
  her          | "her"
  her_forties  | "in her forties"
  aged_42      | "42-year-old"
  hand         | "hand"
  comma        | ","
  aside        | ", 42"
  human        | "human"
  resources    | "resources"
  quality      | "in Quality"
}

test "suggestions keep their promises for any three scraps in a row" {
  set_time_limit(120s)
  first = each(Scrap.all)
  for second in Scrap.all {
    for third in Scrap.all {
      expect_good_advice(fixtures.book, "\{A: {first.text} {second.text} {third.text}}")
    }
  }
}

test "suggestions keep their promises for scraps about several sources" (
  parts: List<(Scrap, Speaker)>,
) {
  text = parts.first_items(12).map(((scrap, speaker)) => speaker.tagging(scrap.text)).join(" ")
  expect_good_advice(fixtures.book, text)
}

test "suggestions keep their promises for scraps that are pinned, alone or in pairs" (
  parts: List<(Scrap, Scrap?, Phrase?, Speaker)>,
) {
  var texts = List<Text>()
  for (first, second, meaning, speaker) in parts.first_items(8) {
    var story = markup.read(speaker.tagging("{first.text} {second?.text else "Jo"}"))
    if meaning is some(phrase) and phrase is not :filler | :not_clerk {
      pins.add(edit story, story.whole(), fixtures.detail_of(phrase.text))
    }

    texts.push(notes.write(fixtures.book, Reading.new(fixtures.book, story)))
  }

  expect_good_advice(fixtures.book, texts.join(" "))
}

test "suggestions keep their promises for scraps that are partly dismissed" (
  parts: List<(Scrap, Speaker)>,
  positions: List<u8>,
) {
  text = parts.first_items(12).map(((scrap, speaker)) => speaker.tagging(scrap.text)).join(" ")
  expect_good_advice(fixtures.book, with_dismissed(text, positions.map(at => Int(at % 12))))
}

test "suggestions keep their promises for any hierarchy and roster" (plan: Plan) {
  world = World(plan)
  expect_good_advice(world.book, world.draft)
}

// What goes between scraps, to open and close quotations and to tempt the tidying.
table Joint | text: Str {
  space     | " "
  opening   | " \""
  closing   | "\" "
  tight     | "\""
  left      | " “"
  right     | ",” "
  stop      | ". "
  article   | " a "
  line      | "\n"
  paragraph | " a\n\n"
  indented  | " an\n \n "
}

// A story's quotations with their marks, found a paragraph at a time without the program's code.
fn quotations_in(story: Draft) -> List<Text> {
  var found = List<Text>()
  lines = story.text(story.whole()).split('\n').list()
  for paragraph in lines.split_where(line => line.is_blank()) {
    var rest = paragraph.join("\n").char_list()
    while rest.find_where(char => char is '"' | '“') is some(start) {
      closing = rest[start + 1..].find_where(char => char is '"' | '”')
      end = closing.map(at => start + at + 2) else rest.size
      found.push(rest[start..end].map(char => "{char}").join(""))
      rest = copy rest[end..]
    }
  }

  found
}

// Pins a phrase's meaning to the words between two positions, which wrap around.
fn with_pin(take story: Draft, pinned: (u8, u8, Phrase)?) -> Draft {
  if pinned is some((one, other, phrase)) and phrase is not :filler | :not_clerk {
    ends = story.size() + 1
    chosen = selection.whole_words(story, Int(one) % ends, Int(other) % ends)
    if pins.words_in(story, chosen) is some(span) {
      pins.add(edit story, span, fixtures.detail_of(phrase.text))
    }
  }

  story
}

test "no suggestion changes a quotation, and each keeps its promise" (
  parts: List<(Joint, Scrap, Speaker)>,
  pinned: (u8, u8, Phrase)?,
) {
  book = fixtures.book
  text = parts.first_items(10)
    .map(((joint, scrap, speaker)) => joint.text + speaker.tagging(scrap.text))
    .join("")
  story = with_pin(markup.read(text), pinned)
  before = Reading.new(book, story)
  for tally in before.tallies {
    offered = advise(book, before, tally)
    for suggestion in offered.suggestions() {
      expect quotations_in(suggestion.outcome.story) == quotations_in(story)
      after = fixtures.reading_of(notes.write(book, suggestion.outcome))
      expect suggestion.count == (after.tally(tally.source)?.count else book.staff.people.size)
      expect suggestion.count >= tally.count
    }
  }
}

// No crowd is large enough for it, so there's always advice.
const demanding: Casebook = casebook_from(exercise.hierarchy, exercise.roster, 121)

test "a quotation costs no broader phrase outside it, and just its own facts' deletions" (
  parts: List<(Phrase, Bool)>,
) {
  book = demanding
  var whole = "Jo", inside = "Jo", outside = "Jo"
  for (phrase, is_quoted) in parts.first_items(8) {
    whole.add(if is_quoted { "; “{phrase.text}”" } else { "; {phrase.text}" })
    if is_quoted { inside.add("; {phrase.text}") } else { outside.add("; {phrase.text}") }
  }

  before = Reading.new(book, markup.read("\{A: {whole}}"))
  offered = advise(book, before, before.tallies[0])
  expect offered.broader.map(each => each.column).sorted()
    == advice_for("\{A: {outside}}", book).broader.map(each => each.column).sorted()

  quoted = fixtures.reading_of(inside).mentions.map(each => each.detail)
  expect before.mentions.filter(each => before.is_quoted(each)).map(each => each.detail) == quoted
  if offered.deletion is some(:by_hand(left)) {
    expect left.is_quoted and quoted.any(each => each.column == left.column)
  }
}

// The count beside the deletion that's shown, whoever has to make it.
fn best_count(story: Draft, book: Casebook) -> Size {
  before = Reading.new(book, story)
  offered = advise(book, before, before.tallies[0])
  offered.deletion?.count() else before.tallies[0].count
}

// Single marks part the words just as double ones do, but protect nothing.
fn expect_same_best_unquoted(story: Draft, book: Casebook) {
  var unquoted = copy story
  for edit cell in unquoted.cells {
    if cell.char is '"' | '“' | '”' { cell.char = '‘' }
  }

  expect best_count(story, book) == best_count(unquoted, book)
}

test "the deletion that's shown helps as much as if nothing were quoted" (
  parts: List<(Joint, Scrap, Scrap?)>,
  pinned: (u8, u8, Phrase)?,
) {
  text = parts.first_items(6)
    .map(((joint, first, second)) => "{joint.text}{first.text} {second?.text else "Jo"}")
    .join("")
  expect_same_best_unquoted(with_pin(markup.read("\{A: Jo{text}}"), pinned), demanding)
}

test "quoting any two of three scraps doesn't change how much the best deletion helps" {
  set_time_limit(120s)
  outside = each(Scrap.all)
  for first in Scrap.all {
    for second in Scrap.all {
      story = markup.read("\{A: {outside.text} “{first.text} {second.text}”}")
      expect_same_best_unquoted(story, fixtures.book)
    }
  }
}

test "taking the first suggestion again and again ends with a large enough crowd" {
  var current = Reading.new(fixtures.book, markup.read(exercise.story))
  for _ in 0..10 {
    current =
      (advise(fixtures.book, current, current.tallies[0]).broader.first() else break).outcome.value
  }

  expect current.tallies[0].count >= 5
}

test "every wording in the exercise can be replaced by every broader one" {
  book = fixtures.book
  for column, described in book.phrases.columns {
    for wording in described.terms.flat_map(term => copy term.wordings) {
      before = Reading.new(book, markup.read("\{A: Jo {wording.text.replace("#", "33")} left}"))
      for term in described.terms {
        replacements = before.mentions.filter_map(mention => broadened(mention, column, term))
        expect replacements.is_empty()
          or by_editor(book, before, 'A', column, replacements) is not none
      }
    }
  }
}
