// The editor's state, and what the user can do to it. It knows nothing of the screen or of files.
import ./advice { Advice, Suggestion, advise }
import ./casebook { Casebook }
import ./characters { next_char, previous_char }
import ./crowd { Detail }
import ./dismissals
import ./draft { Draft, Source, Span }
import ./history { History }
import ./pins
import ./quotations
import ./reading { Reading, Tally }
import ./recognize { Mention }
import ./rewrite
import ./selection
import ./sentences
import ./words { is_word_char }

// How far the typing of a word has got, and what that means for the next keystroke. Typing is
// undone a word at a time. And a word that's typed before a dismissed one runs into it until its
// space comes, so while letters are only being added, the dismissal is given time to apply again.
table Typing    | extends_undo_step: Bool | holds_dismissals: Bool {
  between_words | false                   | false
  adding        | true                    | true
  erasing       | true                    | false
}

// A keystroke types one character, or none if it erases.
table typing_after(keystroke: Str) -> Typing {
  ""          => :erasing
  " " or "\n" => :between_words
  else        => :adding
}

// The screen's library copies this at each key, so what's large is shared.
pub type App {
  pub readonly book: Frozen<Casebook>,
  pub readonly reading: Frozen<Reading>,
  pub readonly cursor: Size = 0,
  // The source whose details are listed: the last one that the cursor was on.
  pub readonly source: Source? = none,
  // For this reading and source. It's none from a change in either until `update_advice`.
  pub readonly advice: Frozen<Advice>? = none,
  pub readonly mark: Size? = none,  // where the selection began
  pub notice: Text = "",
  saved: Frozen<Draft>,
  steps: History,
  typing: Typing = :between_words,
}
  // The counts and the advice are never out of date.
  claim @reading.value == Reading.new(@book, @reading.story)
  claim if @advice is some(offered) {
    @source is some(about)
      and @reading.tally(about) is some(tally)
      and offered.value == advise(@book, @reading, tally)
      and advice.is_made_for(offered, @book, @reading, about)
  }

pub fn App.new(take book: Casebook, take story: Draft) -> App {
  opened = Reading.new(book, story)
  var app = App {
    saved: Frozen.of(opened.settled_story()),
    steps: History.new(),
    reading: Frozen.of(opened),
    book: Frozen.of(book),
  }

  app.move_to(0)
  app.update_advice()
  app
}

pub fn App.story(self) -> read Draft { @reading.story }

pub fn App.has_unsaved_changes(self) -> Bool { @reading.settled_story() != @saved.value }

pub fn App.mark_saved(edit self) { @saved = Frozen.of(@reading.settled_story()) }

pub fn App.tally(self) -> read Tally? { @reading.tally(try @source) }

pub fn App.move_to(edit self, position: Size) {
  require position <= @story().size()

  @cursor = position
  @typing = :between_words
  @select_source(
    @story().cells.get(position)?.source else @tally()?.source else @reading.tallies.first()?.source
  )
}

// Selects this source, if it still has a passage.
fn App.prefer(edit self, source: Source) {
  if @reading.tally(source) is not none { @select_source(source) }
}

fn App.select_source(edit self, source: Source?) {
  if source != @source { @advice = none }
  @source = source
}

// Goes to the first passage of the next source, and round to the first source after the last.
pub fn App.next_source(edit self) {
  current = @source else return
  next =
    (@reading.tallies.first_where(tally => tally.source > current) else @reading.tallies[0]).source
  @move_to(
    @story().cells.find_where(cell => cell.source == next) else panic("a source has a passage")
  )
}

// Goes to the next detail, whether or not it's counted.
pub fn App.next_detail(edit self) {
  next = @reading.mentions.first_where(mention => mention.span.start > @cursor) else return
  @move_to(next.span.start)
}

pub fn App.previous_detail(edit self) {
  previous = @reading.mentions.last_where(mention => mention.span.start < @cursor) else return
  @move_to(previous.span.start)
}

pub fn App.toggle_mark(edit self) {
  @mark = if @mark is none { @cursor } else { none }
}

pub fn App.clear_mark(edit self) { @mark = none }

pub fn App.selected(self) -> Span? { selection.between(@story(), try @mark, @cursor) }

// Tags the selection, or else the untagged words of the sentence at the cursor.
pub fn App.tag(edit self, source: Source) {
  claim has_same_text(@reading.story, old @reading.story)
  claim if (old self).selected() is some(chosen) {
    is_retagged(@reading.story, old @reading.story, chosen, source)
  } else {
    keeps_tags(@reading.story, old @reading.story)
      and if sentences.around(old @reading.story, old @cursor) is some(sentence) {
        is_filled_in(@reading.story, old @reading.story, sentence, source)
      }
  }

  if @selected() is some(span) {
    @retag(span, source)
    return @prefer(source)
  }

  sentence =
    sentences.around(@story(), @cursor) else return @notify("There's no sentence here to tag.")
  var story = @reading.settled_story()
  story.tag_untagged(sentence, source, selection.borders(story, sentence, source))
  owners = Draft { cells: story.cells[sentence.start..sentence.end] }.sources()
  @set_tags_and_notes(story)
  if owners.has(source) { @prefer(source) }

  others = owners.filter(owner => owner != source).map(owner => "{Char(owner)}")
  if not others.is_empty() {
    @notify("Words tagged {others.join(", ")} stay so. A selection can retag them.")
  }
}

// Untags the selection, or else the passage at the cursor.
pub fn App.untag(edit self) {
  claim has_same_text(@reading.story, old @reading.story)
  claim if ((old self).selected() else selection.passage(old @reading.story, old @cursor))
      is some(chosen) {
    is_retagged(@reading.story, old @reading.story, chosen, none)
  }

  span = @selected()
    else selection.passage(@story(), @cursor)
    else return @notify("There's no tag here to remove.")
  @retag(span, none)
}

spec fn has_same_text(a: Draft, b: Draft) -> Bool {
  a.cells.size == b.cells.size and every at, cell in a.cells { cell.char == b.cells[at].char }
}

// Every character that had a source still has that one.
spec fn keeps_tags(after: Draft, before: Draft) -> Bool {
  after.cells.size == before.cells.size and every at, cell in before.cells {
    cell.source is none or after.cells[at].source == cell.source
  }
}

// The span's untagged words have this source, and nothing outside it has changed. If no other
// source has a part of the span, this one has all of it.
spec fn is_filled_in(after: Draft, before: Draft, span: Span, source: Source) -> Bool {
  after.cells.size == before.cells.size and every at, cell in before.cells {
    is_free = span.start <= at < span.end and cell.source is none
    if is_free and (is_word_char(cell.char) or not selection.is_shared(before, span, source)) {
      after.cells[at].source == source
    } else {
      after.cells[at].source == cell.source or (is_free and after.cells[at].source == source)
    }
  }
}

// The span has this source, and every other character has the one that it had.
spec fn is_retagged(after: Draft, before: Draft, span: Span, source: Source?) -> Bool {
  after.cells.size == before.cells.size and every at, cell in after.cells {
    cell.source == if span.start <= at < span.end { source } else { before.cells[at].source }
  }
}

fn App.retag(edit self, span: Span, source: Source?) {
  var story = @reading.settled_story()
  story.tag(span, source)
  @set_tags_and_notes(story)
}

// Takes a story that has the same words, and perhaps other tags or notes.
fn App.set_tags_and_notes(edit self, take story: Draft) {
  claim @reading.story.has_words_and_tags_of(old story)
  claim @reading.story == old story or old story == (old @reading).settled_story()

  if story == @reading.settled_story() { return @show_reading(@reading, @cursor) }
  @steps.record(@reading.story, @cursor, story)
  @show(story, @cursor)
}

// The words of the selection, or else the word at the cursor. If they can't be pinned, says why.
pub fn App.words_to_pin(edit self) -> Span? {
  chosen = @selected() else selection.whole_words(@story(), @cursor, @cursor)
  span = pins.words_in(@story(), chosen) else {
    @notify("There's no word here to pin.")
    return none
  }

  other = @reading.mentions.first_where(
    each => each.is_pinned and each.span.overlaps(span) and each.span != span
  ) else return span
  @notify("Another pin shares only some of these words: “{@story().excerpt(other.span)}”")
  none
}

pub fn App.pin(edit self, span: Span, detail: Detail) {
  claim @reading.story.has_words_and_tags_of(old @reading.story)

  var story = @reading.settled_story()
  pins.add(edit story, span, detail)
  @set_tags_and_notes(story)
  if @story().cells[span.start..span.end].all(cell => cell.source is none) {
    @notify("Pinned. It won't be counted until its words are tagged.")
  }
}

pub type Correction = dismiss(Mention, Source) | bring_back(Mention, Source) | unpin(Mention)

// All that can be done about the pins and the tagged details at the cursor.
pub fn App.corrections(self) -> List<Correction> {
  var found = List<Correction>()
  for mention in @reading.mentions.filter(each => each.span.has(@cursor)) {
    if mention.is_pinned {
      found.push(:unpin(mention))
      continue
    }

    for tally in @reading.tallies {
      if tally.mentions.has(mention) { found.push(:dismiss(mention, tally.source)) }
      if tally.dismissed.has(mention) { found.push(:bring_back(mention, tally.source)) }
    }
  }

  found
}

pub fn App.correct(edit self, correction: Correction) {
  claim @reading.story.has_words_and_tags_of(old @reading.story)

  var story = @reading.settled_story()
  match correction {
    :dismiss(mention, source) => dismissals.add(edit story, mention, source)
    :bring_back(mention, source) => dismissals.remove(edit story, mention, source)
    :unpin(mention) => pins.remove(edit story, mention.span, mention.detail)
  }

  @set_tags_and_notes(story)
  if correction is :dismiss(_, source) | :bring_back(_, source) { @prefer(source) }
}

pub fn App.insert(edit self, text: Str) { @type_over(Span { start: @cursor, end: @cursor }, text) }

pub fn App.delete_back(edit self) {
  @type_over(Span { start: previous_char(@story(), @cursor), end: @cursor }, "")
}

// Deletes the selection, or else the character at the cursor.
pub fn App.delete_forward(edit self) {
  @type_over(@selected() else Span { start: @cursor, end: next_char(@story(), @cursor) }, "")
}

fn App.type_over(edit self, span: Span, text: Str) {
  if span.start == span.end and text.is_empty() { return }
  is_keystroke = @mark is none and text.char_count() <= 1
  is_held = is_keystroke and @typing.holds_dismissals and not text.is_empty()
  var story = if is_held { copy @story() } else { @reading.settled_story() }
  story.type_over(span, text)
  pins.trim(edit story)

  if is_keystroke and @typing.extends_undo_step {
    @steps.extend(@reading.story, story)
  } else {
    @steps.record(@reading.story, @cursor, story)
  }

  @show(story, span.start + text.char_count())
  @typing = if is_keystroke { typing_after(text) } else { :between_words }
}

// This reads the story again for each phrase that it tries, so it isn't done at every change.
pub fn App.update_advice(edit self) {
  if @advice is none {
    @advice = Frozen.of(advise(@book, @reading, @tally() else return))
  }
}

pub fn App.take_broader(edit self, index: Size) {
  claim if (old @advice)?.broader.get(index) is some(taken) { keeps_promise(taken, old self, self) }
  claim quotations.are_unchanged(old @reading.story, @reading.story)

  offered = copy (@advice else return)
  @accept(offered.broader.get(index) else return)
}

pub fn App.take_deletion(edit self) {
  claim if (old @advice)?.deletion is some(:offered(taken)) { keeps_promise(taken, old self, self) }
  claim quotations.are_unchanged(old @reading.story, @reading.story)

  shown = copy (@advice else return)
  @accept(shown.offered_deletion() else return)
}

// The user's story has the replacements made, and the source has the count that was promised.
spec fn keeps_promise(taken: Suggestion, before: App, after: App) -> Bool {
  before.source is some(source)
    and after.reading.story == rewrite.apply(before.reading.story, taken.replacements, source)
    and crowd.size_of(after.book.staff.people, after.reading.details(source)) == taken.count
    and (after.reading.tally(source)?.count else taken.count) == taken.count
}

fn App.accept(edit self, suggestion: Suggestion) {
  proved require @source is some(about)
    and advice.is_reworded_draft(suggestion, @book, @reading, about)

  claim keeps_promise(suggestion, old self, self)
  claim quotations.are_unchanged(old @reading.story, @reading.story)

  source = @source else panic("advice is about a source")
  @steps.record(@reading.story, @cursor, suggestion.outcome.story)
  @show_reading(
    suggestion.outcome,
    min(suggestion.replacements[0].span.start, suggestion.outcome.story.size()),
  )
  @prefer(source)
  places = suggestion.replacements.size.with_noun("place", "places")
  @notify(
    "Changed {places}. {Char(source)} could now be {suggestion.count}. Reread for grammar, or press u to undo."
  )
}

pub fn App.undo(edit self) {
  (story, cursor) =
    @steps.undo(@reading.story, @cursor) else return @notify("There's nothing to undo.")
  @show(story, cursor)
}

pub fn App.redo(edit self) {
  (story, cursor) =
    @steps.redo(@reading.story, @cursor) else return @notify("There's nothing to redo.")
  @show(story, cursor)
}

fn App.notify(edit self, message: Str) { @notice = message }

fn App.show(edit self, take story: Draft, cursor: Size) {
  @show_reading(Frozen.of(Reading.new(@book, story)), cursor)
}

// Every change to the story ends here.
fn App.show_reading(edit self, take next: Frozen<Reading>, cursor: Size) {
  proved require next.value == Reading.new(@book, next.story)

  claim @reading == old next and @book == old @book

  @reading = next
  @advice = none
  @mark = none
  @move_to(cursor)
}
