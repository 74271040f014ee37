// The menus that are shown in place of the story while a pin or a correction is chosen.
import extra/term_ui as ui
import extra/tui { Event }
import ./app { App, Correction }
import ./crowd { Detail }
import ./draft { Span }
import ./hierarchy { Column }
import ./screen { Menu, Screen }

pub fn start_pin(edit screen: Screen) {
  if screen.app.words_to_pin() is some(span) { open(edit screen, :column(span)) }
}

// Only asks which if there are several.
pub fn start_correction(edit screen: Screen) {
  corrections = screen.app.corrections()
  match corrections {
    [] => screen.app.notice = "There's no tagged detail or pin here."
    [only] => screen.app.correct(only)
    else => open(edit screen, :correction(corrections))
  }
}

fn open(edit screen: Screen, take menu: Menu) {
  screen.menu = menu
  screen.chosen = 0
  screen.typed.clear()
}

// Returns false for the keys that are left to the menu's list or input.
pub fn handle(edit screen: Screen, menu: Menu, event: Event) -> Bool {
  match event {
    :key(:escape, :plain) => screen.menu = none
    :key(:enter, :plain) => choose(edit screen, menu)
    else => return false
  }

  true
}

fn choose(edit screen: Screen, menu: Menu) {
  match menu {
    :column(span) => open(edit screen, :meaning(span, screen.chosen))
    :meaning(span, column) => {
      described = screen.app.book.phrases.columns[column]
      range = if described.is_numeric {
        described.range_named(screen.typed) catch unknown {
          screen.app.notice = "Not pinned: {unknown.message}"
          return
        }
      } else {
        described.terms[screen.chosen].range
      }

      screen.menu = none
      screen.app.pin(span, Detail { column, range })
    }
    :correction(corrections) => {
      screen.menu = none
      screen.app.correct(corrections[screen.chosen])
    }
  }
}

pub fn show(edit screen: Screen, menu: Menu) {
  book = copy screen.app.book
  columns = book.phrases.columns
  match menu {
    :column(span) => ui.panel(title("Choose a column", screen, span), height: :fill, () => {
      screen.chosen =
        ui.list("column", columns.size, screen.chosen, at => ui.text(columns[at].name))
    })
    :meaning(span, column) => ui.panel(
      title("Pin {columns[column].name}", screen, span),
      height: :fill,
      () => { meanings(edit screen, columns[column]) },
    )
    :correction(corrections) => ui.panel("Which one?", height: :fill, () => {
      lines = corrections.map(correction => describe(screen.app, correction))
      screen.chosen = ui.list("correction", lines.size, screen.chosen, at => ui.text(lines[at]))
    })
  }
}

fn describe(app: App, correction: Correction) -> Text {
  (action, subject) = match correction {
    :dismiss(mention, source) => ("Dismiss {Char(source)}'s", mention)
    :bring_back(mention, source) => ("Bring back {Char(source)}'s", mention)
    :unpin(mention) => ("Remove the pinned", mention)
  }

  column = app.book.phrases.columns[subject.detail.column]
  meaning = app.book.phrases.meaning(subject.detail)
  "{action} {column.name}: {meaning} “{app.story().excerpt(subject.span)}”"
}

fn title(action: Str, screen: Screen, span: Span) -> Text {
  "{action} for “{screen.app.story().excerpt(span)}”"
}

fn meanings(edit screen: Screen, column: Column) {
  if column.is_numeric {
    ui.text("Type a whole number or a range: 12, 10..19, 60.. or ..39")
    _ = ui.text_input("number", edit screen.typed)
  } else {
    screen.chosen =
      ui.list("meaning", column.terms.size, screen.chosen, at => term_line(column, at))
  }
}

// Each is indented below the broader phrases that cover it, as in the hierarchy's file.
fn term_line(column: Column, at: Size) {
  term = column.terms[at]
  depth = column.terms[..at].count(above => above.range.covers(term.range))
  ui.row(() => {
    ui.label("", width: :fixed(min(2 * depth, widest_indent)))
    ui.text(term.name, width: :fill)
  })
}

// Leaves room for a name, however deep the hierarchy is.
const widest_indent = 20
