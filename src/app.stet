// The editor's state, and what the user can do to it. It knows nothing of the screen or of files.
import ./casebook { Casebook }
import ./draft { Draft, Source }
import ./reading { Reading, Tally }

// The screen's library copies this at each key, so what's large is shared.
pub type App {
  pub readonly book: Frozen<Casebook>,
  pub readonly reading: Frozen<Reading>,
  pub readonly cursor: Size = 0,
  // The source whose details are listed: the last one that the cursor was on.
  pub readonly source: Source? = none,
}

pub fn App.new(take book: Casebook, take story: Draft) -> App {
  var app = App { reading: Frozen.of(Reading.new(book, story)), book: Frozen.of(book) }
  app.move_to(0)
  app
}

pub fn App.story(self) -> read Draft { @reading.story }

pub fn App.tally(self) -> read Tally? { @reading.tally(try @source) }

pub fn App.move_to(edit self, position: Size) {
  require position <= @story().size()

  @cursor = position
  @source =
    @story().cells.get(position)?.source else @tally()?.source else @reading.tallies.first()?.source
}

// Goes to the first passage of the next source, and round to the first source after the last.
pub fn App.next_source(edit self) {
  current = @source else return
  next =
    (@reading.tallies.first_where(tally => tally.source > current) else @reading.tallies[0]).source
  @move_to(
    @story().cells.find_where(cell => cell.source == next) else panic("a source has a passage")
  )
}

// Goes to the next recognized detail, whether or not it's tagged.
pub fn App.next_detail(edit self) {
  next = @reading.mentions.first_where(mention => mention.span.start > @cursor) else return
  @move_to(next.span.start)
}

pub fn App.previous_detail(edit self) {
  previous = @reading.mentions.last_where(mention => mention.span.start < @cursor) else return
  @move_to(previous.span.start)
}
