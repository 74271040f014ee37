// The editor's state, and what the user can do to it. It knows nothing of the screen or of files.
import ./advice { Advice, Suggestion, advise }
import ./casebook { Casebook }
import ./draft { Draft, Source, Span }
import ./history { History }
import ./layout { next_char, previous_char }
import ./reading { Reading, Tally }
import ./selection

// The screen's library copies this at each key, so what's large is shared.
pub type App {
  pub readonly book: Frozen<Casebook>,
  pub readonly reading: Frozen<Reading>,
  pub readonly cursor: Size = 0,
  // The source whose details are listed: the last one that the cursor was on.
  pub readonly source: Source? = none,
  // For this reading and source. It's none from a change in either until `update_advice`.
  pub readonly advice: Frozen<Advice>? = none,
  pub readonly mark: Size? = none,  // where the selection began
  pub notice: Text = "",
  saved: Frozen<Draft>,
  steps: History,
  is_mid_word: Bool = false,  // Typing is undone a word at a time.
}

pub fn App.new(take book: Casebook, take story: Draft) -> App {
  var app = App {
    saved: Frozen.of(story),
    steps: History.new(),
    reading: Frozen.of(Reading.new(book, story)),
    book: Frozen.of(book),
  }

  app.move_to(0)
  app.update_advice()
  app
}

pub fn App.story(self) -> read Draft { @reading.story }

pub fn App.has_unsaved_changes(self) -> Bool { @story() != @saved.value }

pub fn App.mark_saved(edit self) { @saved = Frozen.of(@story()) }

pub fn App.tally(self) -> read Tally? { @reading.tally(try @source) }

pub fn App.move_to(edit self, position: Size) {
  require position <= @story().size()

  @cursor = position
  @is_mid_word = false
  @select_source(
    @story().cells.get(position)?.source else @tally()?.source else @reading.tallies.first()?.source
  )
}

// Selects this source, if it still has a passage.
fn App.prefer(edit self, source: Source) {
  if @reading.tally(source) is not none { @select_source(source) }
}

fn App.select_source(edit self, source: Source?) {
  if source != @source { @advice = none }
  @source = source
}

// Goes to the first passage of the next source, and round to the first source after the last.
pub fn App.next_source(edit self) {
  current = @source else return
  next =
    (@reading.tallies.first_where(tally => tally.source > current) else @reading.tallies[0]).source
  @move_to(
    @story().cells.find_where(cell => cell.source == next) else panic("a source has a passage")
  )
}

// Goes to the next recognized detail, whether or not it's tagged.
pub fn App.next_detail(edit self) {
  next = @reading.mentions.first_where(mention => mention.span.start > @cursor) else return
  @move_to(next.span.start)
}

pub fn App.previous_detail(edit self) {
  previous = @reading.mentions.last_where(mention => mention.span.start < @cursor) else return
  @move_to(previous.span.start)
}

pub fn App.toggle_mark(edit self) {
  @mark = if @mark is none { @cursor } else { none }
}

pub fn App.clear_mark(edit self) { @mark = none }

pub fn App.selected(self) -> Span? { selection.between(@story(), try @mark, @cursor) }

// Tags the selection, or else the sentence at the cursor.
pub fn App.tag(edit self, source: Source) {
  span = @selected()
    else selection.sentence(@story(), @cursor)
    else return @notify("There's no sentence here to tag.")
  @retag(span, source)
  @prefer(source)
}

// Untags the selection, or else the passage at the cursor.
pub fn App.untag(edit self) {
  span = @selected()
    else selection.passage(@story(), @cursor)
    else return @notify("There's no tag here to remove.")
  @retag(span, none)
}

fn App.retag(edit self, span: Span, source: Source?) {
  var story = copy @story()
  story.tag(span, source)
  if story != @reading.story { @steps.record(@reading.story, @cursor, story) }
  @show(story, @cursor)
}

pub fn App.insert(edit self, text: Str) { @type_over(Span { start: @cursor, end: @cursor }, text) }

pub fn App.delete_back(edit self) {
  @type_over(Span { start: previous_char(@story(), @cursor), end: @cursor }, "")
}

// Deletes the selection, or else the character at the cursor.
pub fn App.delete_forward(edit self) {
  @type_over(@selected() else Span { start: @cursor, end: next_char(@story(), @cursor) }, "")
}

fn App.type_over(edit self, span: Span, text: Str) {
  if span.start == span.end and text.is_empty() { return }
  var story = copy @story()
  story.replace(span, text, story.source_for_typing(span.start, text))

  is_keystroke = @mark is none and text.char_count() <= 1
  if @is_mid_word and is_keystroke {
    @steps.extend(@reading.story, story)
  } else {
    @steps.record(@reading.story, @cursor, story)
  }

  @show(story, span.start + text.char_count())
  @is_mid_word = is_keystroke and text is not " " | "\n"
}

// This reads the story again for each phrase that it tries, so it isn't done at every change.
pub fn App.update_advice(edit self) {
  if @advice is none {
    @advice = Frozen.of(advise(@book, @reading, @tally() else return))
  }
}

pub fn App.take_broader(edit self, index: Size) {
  offered = copy (@advice else return)
  @accept(offered.broader.get(index) else return)
}

pub fn App.take_deletion(edit self) {
  offered = copy (@advice else return)
  @accept(offered.deletion else return)
}

fn App.accept(edit self, suggestion: Suggestion) {
  source = @source else panic("advice is about a source")
  @steps.record(@reading.story, @cursor, suggestion.outcome.story)
  @show_reading(
    suggestion.outcome,
    min(suggestion.replacements[0].span.start, suggestion.outcome.story.size()),
  )
  @prefer(source)
  places = suggestion.replacements.size.with_noun("place", "places")
  @notify(
    "Changed {places}. {Char(source)} could now be {suggestion.count}. Reread for grammar, or press u to undo."
  )
}

pub fn App.undo(edit self) {
  (story, cursor) =
    @steps.undo(@reading.story, @cursor) else return @notify("There's nothing to undo.")
  @show(story, cursor)
}

pub fn App.redo(edit self) {
  (story, cursor) =
    @steps.redo(@reading.story, @cursor) else return @notify("There's nothing to redo.")
  @show(story, cursor)
}

fn App.notify(edit self, message: Str) { @notice = message }

fn App.show(edit self, take story: Draft, cursor: Size) {
  @show_reading(Frozen.of(Reading.new(@book, story)), cursor)
}

// Every change to the story ends here.
fn App.show_reading(edit self, take next: Frozen<Reading>, cursor: Size) {
  @reading = next
  @advice = none
  @mark = none
  @move_to(cursor)
}
