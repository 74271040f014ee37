// Puts the screen together. It runs again after every key.
import extra/term_ui as ui
import extra/tui { Run, Style }
import ./app { App }
import ./keys
import ./menus
import ./pages
import ./panels
import ./screen { Screen, min_columns, min_rows, viewport_in }
import ./story_view
import ./styles
import ./title

const caution = "Only pins and recognized details count. A reader may know more than the roster."

pub fn show(edit screen: Screen) {
  ui.with_size((columns, rows) => {
    viewport = viewport_in(columns, rows)
      else return ui.text("Make the window at least {min_columns} by {min_rows}.")
    ui.intercept_keys(event => keys.handle(edit screen, event, viewport))

    title_bar(screen.app, columns)
    if screen.menu is some(menu) {
      menus.show(edit screen, menu)
    } else if screen.page is some(page) {
      pages.show(screen.app, page)
    } else {
      ui.canvas(
        height: :fixed(viewport.height),
        (edit frame) => story_view.draw(edit frame, screen, viewport),
      )
      panels.show(screen.app, screen.is_typing)
    }

    status_line(screen)
    key_hints(screen)
  })
}

// Gives each source's count for the whole draft.
fn title_bar(app: App, columns: Size) {
  shown = title.fit(app.book, app.reading.tallies, app.reading.untagged_count(), columns)
  var runs: List<Run> = [Run { text: shown.heading, style: styles.strong }]
  for badge in shown.badges {
    letter_style = Style { ..styles.for_source(badge.source), reverse: badge.source == app.source }
    runs.push(Run { text: badge.letter, style: letter_style })
    runs.push(Run { text: badge.count_text, style: styles.for_count(app.book, badge.count) })
  }

  runs.push(Run { text: shown.doubts, style: styles.strong })
  runs.push(Run { text: shown.remark })
  ui.row(() => {
    ui.styled_text(runs, wraps: false, width: :fill)
    ui.label(shown.untagged, style: styles.muted)
  })
}

fn status_line(screen: Screen) {
  match screen.question {
    some(:save_before_quitting) =>
      ui.label("Save your changes before quitting?", style: styles.alarm)
    some(:overwrite(_)) =>
      ui.label("Something else has changed the file. Overwrite it?", style: styles.alarm)
    none if screen.app.notice.is_empty() => ui.label(caution, style: styles.muted)
    none => ui.label(screen.app.notice, style: styles.strong)
  }
}

fn useful_keys(screen: Screen) -> List<(Str, Str)> {
  if screen.question is not none { return [("y", "yes"), ("n", "no"), ("Esc", "go back")] }
  if screen.menu is some(:meaning(_, column))
      and screen.app.book.phrases.columns[column].is_numeric {
    return [("Enter", "pin"), ("Esc", "cancel")]
  }

  if screen.menu is not none {
    return [("↑↓", "move"), ("Enter", "choose"), ("Esc", "cancel")]
  }

  if screen.page is not none { return [("↑↓", "scroll"), ("Esc", "back to the story")] }
  if screen.is_typing {
    return [("Typing.", "Letters go into the story."), ("Esc", "done")]
  }

  if screen.app.mark is not none {
    return [("←→ w b", "select"), ("A-Z", "tag"), ("x", "untag"), ("+", "pin"), ("Esc", "cancel")]
  }

  [
    ("?", "keys"),
    ("Space", "select"),
    ("A-Z", "tag"),
    ("i", "type"),
    ("u", "undo"),
    ("Tab", "source"),
    ("s", "save"),
    ("q", "quit"),
  ]
}

fn key_hints(screen: Screen) {
  var runs = List<Run>()
  for (key, action) in useful_keys(screen) {
    runs.push(Run { text: key, style: styles.strong })
    runs.push(Run { text: " {action}  ", style: styles.muted })
  }

  ui.styled_text(runs, wraps: false)
}
