// The story's text, and the source that each part of it is tagged with.
import ./crowd { Detail }

// An unnamed speaker, known by a capital letter.
pub type Source = u8 where 'A' <= it <= 'Z'

pub fn source_for(letter: Char) -> Source? { Source.of(Int(letter)) }

// Each character carries its own tag and notes, so no edit can move either off its words. Few have
// notes, so those are behind a pointer, which keeps a long story quick to copy.
pub data Cell { char: Char, source: Source? = none, notes: Frozen<Notes>? = none }

// What the writer has told the editor about a character's words.
pub data Notes { pins: List<Detail>, dismissals: List<Dismissal> }

// Says that a detail isn't about a source, where it's recognized in these words with these tags.
pub data Dismissal { source: Source, detail: Detail, words: List<(Char, Source?)> }

pub fn Cell.pins(self) -> [Detail] {
  if @notes is some(notes) { notes.pins } else { [] }
}

pub fn Cell.dismissals(self) -> [Dismissal] {
  if @notes is some(notes) { notes.dismissals } else { [] }
}

pub fn Cell.set_pins(edit self, take pins: List<Detail>) { @notes = notes_of(pins, @dismissals()) }

pub fn Cell.set_dismissals(edit self, take dismissals: List<Dismissal>) {
  @notes = notes_of(@pins(), dismissals)
}

fn notes_of(take pins: List<Detail>, take dismissals: List<Dismissal>) -> Frozen<Notes>? {
  if pins.is_empty() and dismissals.is_empty() { return none }
  Frozen.of(Notes { pins, dismissals })
}

// The cells from `start` up to, but not including, `end`.
pub data Span { start: Size, end: Size } where start <= end

pub fn Span.has(self, position: Size) -> Bool { @start <= position < @end }

pub fn Span.covers(self, other: Span) -> Bool { @start <= other.start and other.end <= @end }

pub fn Span.overlaps(self, other: Span) -> Bool { @start < other.end and other.start < @end }

pub data Draft { cells: List<Cell> = [] }

pub fn cells_of(text: Str, source: Source?) -> List<Cell> {
  text.char_list().map(char => Cell { char, source })
}

// Text from outside comes through this, since a carriage return might not survive a save.
pub fn with_line_feeds(text: Str) -> Text { text.replace("\r\n", "\n").replace("\r", "\n") }

pub fn Draft.size(self) -> Size { @cells.size }

pub fn Draft.whole(self) -> Span { Span { start: 0, end: @cells.size } }

pub fn Draft.text(self, span: Span) -> Text {
  var text = ""
  for cell in @cells[span.start..span.end] { text.push_char(cell.char) }
  text
}

pub spec fn Draft.has_words_and_tags_of(self, other: Draft) -> Bool {
  @cells.size == other.cells.size and every at, cell in @cells {
    cell.char == other.cells[at].char and cell.source == other.cells[at].source
  }
}

// The span's text on one line, to be shown outside the story.
pub fn Draft.excerpt(self, span: Span) -> Text { @text(span).words().list().join(" ") }

// The sources that have a tagged passage, in alphabetical order.
pub fn Draft.sources(self) -> List<Source> {
  claim every cell in @cells {
    if cell.source is some(source) { result.has(source) }
  }

  var found = List<Source>()
  for cell in @cells {
    if cell.source is some(source) { found.push_unique(source) }
  }

  found.sorted()
}

// Goes forward from a position for as long as the cells are in the run.
pub fn Draft.run_end(self, from: Size, is_in_run: fn(Cell) -> Bool) -> Size {
  from + (@cells[from..].find_where(cell => not is_in_run(cell)) else @cells.size - from)
}

// Goes back from a position for as long as the cells before it are in the run.
pub fn Draft.run_start(self, from: Size, is_in_run: fn(Cell) -> Bool) -> Size {
  @cells[..from].find_last_where(cell => not is_in_run(cell)).map(at => at + 1) else 0
}

pub fn Draft.tag(edit self, span: Span, source: Source?) {
  require span.end <= @cells.size

  claim @cells.size == old @cells.size
  claim every at, cell in @cells {
    cell.char == (old @cells)[at].char
      and cell.source == if span.start <= at < span.end { source } else { (old @cells)[at].source }
  }

  for at in span.start..span.end { @cells[at].source = source }
}

pub fn Draft.tag_untagged(edit self, span: Span, source: Source, spared: Set<Size>) {
  claim @cells.size == old @cells.size
  claim every at, cell in old @cells {
    is_free = span.start <= at < span.end and cell.source is none and not spared.has(at)
    @cells[at].char == cell.char and @cells[at].source == if is_free { source } else { cell.source }
  }

  for at in span.start..span.end {
    if @cells[at].source is none and not spared.has(at) { @cells[at].source = source }
  }
}

pub fn Draft.replace(edit self, span: Span, text: Str, source: Source?) {
  @cells.replace_range(span.start, span.end, @with_pins_around(span, cells_of(text, source)))
}

// Gives the cells that will replace a span the pins that it's inside, so that none is cut in two.
pub fn Draft.with_pins_around(self, span: Span, take cells: List<Cell>) -> List<Cell> {
  around = @cells.get(span.start).map(first => first.pins().filter(pin => @is_inside(span, pin)))
  for edit cell in cells { cell.set_pins(around else []) }
  cells
}

// Whether a span is a part of a pin but not all of it. An empty one mustn't be at either end.
fn Draft.is_inside(self, span: Span, pin: Detail) -> Bool {
  has_more_before = @cells[..span.start].last() is some(cell) and cell.pins().has(pin)
  has_more_after = @cells.get(span.end) is some(cell) and cell.pins().has(pin)
  if span.start == span.end { return has_more_before and has_more_after }
  (has_more_before or has_more_after)
    and @cells[span.start..span.end].all(cell => cell.pins().has(pin))
}

// Text that's typed in a passage or at either end of it joins the passage, so that a detail that's
// retyped there is still counted. A line break only joins it in the middle.
pub fn Draft.type_over(edit self, span: Span, text: Str) {
  before = @cells[..span.start].last()?.source
  after = @cells.get(span.end)?.source
  if before == after or not text.has('\n') { return @replace(span, text, before else after) }

  first_line = text.cut('\n').0
  last_line = text.cut_last('\n').1 else panic("it has a line break")
  middle = text[first_line.size..text.size - last_line.size]
  typed = cells_of(first_line, before) + cells_of(middle, none) + cells_of(last_line, after)
  @cells.replace_range(span.start, span.end, @with_pins_around(span, typed))
}
