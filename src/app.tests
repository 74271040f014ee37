// Compares the editor with a plain model of pins and dismissals, on generated hierarchies, rosters
// and drafts.
import ./fixtures { Speaker }
import ./notes
import ./worlds { Description, Plan, Said, World }

// A phrase of the draft, and what the writer has done to it. `lead` is typed before it.
data Part {
  said: Said,
  lead: Text = "",
  pinned: List<Description> = [],
  is_dismissed: Bool = false,
}

// A pin's meaning is picked by its position among the world's phrases.
type Move = pin(u8) | unpin | toggle | retag(Speaker) | type_before | retype_end | reopen

fn Speaker.source(self) -> Source? {
  match self {
    :first => 'A'
    :second => 'B'
    :nobody => none
  }
}

fn words_of(parts: [Part]) -> Text { parts.map(part => part.lead + part.said.text).join(" ") }

fn count_for(speaker: Speaker, parts: [Part], world: World) -> Size {
  world.rows.count(row => parts.filter(part => part.said.speaker == speaker).all(part => {
    (part.is_dismissed or part.said.is_true_of(row))
      and part.pinned.all(pin => pin.cells.has(row[pin.column]))
  }))
}

// Makes a move in both the editor and the model.
fn play(move: Move, span: Span, world: World, edit app: App, edit part: Part) {
  app.move_to(span.start)
  match move {
    :pin(other) => {
      meant = world.phrases[Int(other) % world.phrases.size]
      term = world.book.phrases.columns[meant.column].terms.first_where(
        each => each.wordings[0].text == meant.text
      ) else panic("it has a line")
      app.pin(span, Detail { column: meant.column, range: term.range })
      part.pinned.retain(pin => pin.column != meant.column)
      part.pinned.push(meant)
    }
    :unpin => {
      for each in app.corrections() {
        if each is :unpin(_) { app.correct(each) }
      }

      part.pinned.clear()
    }
    :toggle => {
      for each in app.corrections() {
        if each is not :unpin(_) { app.correct(each) }
      }

      part.is_dismissed = not part.is_dismissed and part.said.speaker is not :nobody
    }
    :retag(speaker) => {
      app.retag(span, speaker.source())
      if speaker != part.said.speaker { part.is_dismissed = false }
      part.said.speaker = speaker
    }
    :type_before => {
      for key in ["s", "o", " "] { app.insert(key) }
      part.lead.add("so ")
    }
    :retype_end => {
      app.move_to(span.end)
      app.delete_back()
      app.insert(part.said.text.last_bytes(1))
      part.is_dismissed = false
    }
    :reopen => {
      reopened = App.new(world.book, notes.read(world.book, notes.write(world.book, app.reading)))
      expect reopened.reading.settled_story() == app.reading.settled_story()
      app = reopened
    }
  }
}

test "a count is of the people who fit every pin, and every detail that isn't dismissed" (
  plan: Plan,
  moves: List<(u8, Move)>,
) {
  world = World(plan)
  if world.said.is_empty() { return }
  var app = App.new(world.book, notes.read(world.book, world.draft))
  var parts = world.said.map(said => Part { said })
  for (position, move) in moves.first_items(20) {
    at = Int(position) % parts.size
    end = words_of(parts[..at + 1]).size
    play(move, Span { start: end - parts[at].said.text.size, end }, world, edit app, edit parts[at])

    expect app.story().text(app.story().whole()) == words_of(parts)
    for speaker in [Speaker.first, :second] {
      tally = app.reading.tallies.first_where(each => each.source == speaker.source())
      expect (tally?.count else world.rows.size) == count_for(speaker, parts, world)
      expect (tally?.dismissed.size else 0)
        == parts.count(part => part.said.speaker == speaker and part.is_dismissed)
    }
  }
}
