// The two panels below the story: what was recognized about a source, and the crowd that's left.
import extra/term_ui as ui
import extra/tui { Run }
import ./advice { Advice, Omission, Suggestion }
import ./app { App }
import ./draft { Source }
import ./reading { Tally }
import ./recognize { Mention }
import ./screen { most_phrases, panel_rows }
import ./styles

// Inside the border.
const inner_rows = panel_rows - 2

pub fn show(app: App, is_typing: Bool) {
  tally = app.tally()
    else return ui.panel("No source yet", height: :fixed(panel_rows), padding: (1, 0), () => {
      ui.text(
        "Nothing is counted until a passage is tagged. Move to a sentence about an unnamed speaker, and press a capital letter, such as A, to stand for them."
      )
    })

  ui.row(height: :fixed(panel_rows), () => {
    ui.panel("Recognized about {Char(tally.source)}", width: :fill, () => details(app, tally))
    ui.panel(
      headline(app, tally.count),
      width: :fill,
      padding: (1, 0),
      () => crowd_left(app, tally, is_typing),
    )
  })
}

pub fn headline(app: App, count: Size) -> Text {
  warning = match count {
    0 => ": details conflict!"
    _ if app.book.is_too_small(count) => ": fewer than {app.book.minimum}!"
    else => ""
  }

  "{count} of {app.book.staff.people.size} {if count == 1 { "fits" } else { "fit" }}{warning}"
}

// A line of a source's list. `count` is how many people fit after it, or none if it's dismissed.
pub data Entry { mention: Mention, count: Size? }

pub fn entries_of(tally: Tally) -> List<Entry> {
  counted = List.filled_by(tally.mentions.size, at => Entry {
    mention: tally.mentions[at],
    count: tally.counts[at],
  })

  dismissed = tally.dismissed.map(mention => Entry { mention, count: none })
  (counted + dismissed).sorted_by(entry => entry.mention.span.start)
}

// A list that's too long for the panel follows the cursor.
fn details(app: App, tally: Tally) {
  entries = entries_of(tally)
  total = entries.size
  if total == 0 {
    return ui.text("No details were recognized in these passages.", style: styles.muted)
  }

  shown = if total > inner_rows { inner_rows - 1 } else { total }
  reached = entries.partition_point(entry => entry.mention.span.start <= app.cursor)
  first = max(reached - shown, 0)
  for entry in entries[first..first + shown] { detail_line(app, tally.source, entry) }
  if shown < total {
    ui.label("     and {total - shown} more: l lists them all", style: styles.muted)
  }
}

// The count after a detail, what the detail was taken to mean, and the story's words for it.
pub fn detail_line(app: App, source: Source, entry: Entry, wraps: Bool = false) {
  mention = entry.mention
  column = app.book.phrases.columns[mention.detail.column]
  ui.styled_text(
    [
      Run { text: if mention.span.has(app.cursor) { "›" } else { " " } },
      match entry.count {
        some(count) => Run {
          text: "{count}".pad_start(3),
          style: styles.for_count(app.book, count),
        }
        none => Run { text: "dismissed", style: styles.muted }
      },
      Run { text: if mention.is_pinned { " pinned" } else { "" }, style: styles.strong },
      Run {
        text: if app.reading.is_quoted(mention) { " quoted" } else { "" },
        style: styles.strong,
      },
      Run { text: " {column.name}: " },
      Run { text: app.book.phrases.meaning(mention.detail), style: styles.for_source(source) },
      Run { text: " “{app.story().excerpt(mention.span)}”", style: styles.muted },
    ],
    wraps: wraps,
  )
}

fn crowd_left(app: App, tally: Tally, is_typing: Bool) {
  if not app.book.is_too_small(tally.count) {
    if tally.doubt is some(doubt) {
      ui.text("Only {doubt.count} would fit if this isn't a denial:", style: styles.alarm)
      ui.text("“{app.story().excerpt(tally.mentions[doubt.at].span)}”")
    }

    ui.text(
      "That's only what was recognized, and any pins. What a source saw or said can name them too."
    )
  } else if not is_typing and app.advice is some(offered) {
    return suggestions(app, tally, offered)
  } else {
    ui.text("Press Esc to see suggestions.")
  }

  dots(app, tally.count)
}

fn suggestions(app: App, tally: Tally, offered: Advice) {
  if offered.broader.is_empty() {
    ui.label("There's no broader phrase to offer.", style: styles.muted)
  } else {
    ui.row(() => {
      ui.label("Broader phrases", style: styles.muted, width: :fill)
      ui.label("would fit", style: styles.muted)
    })
  }

  for index, phrase in offered.broader.first_items(most_phrases) {
    first = phrase.replacements[0]
    suggestion_line(
      app,
      "{index + 1}",
      first.wording,
      "← “{app.story().excerpt(first.span)}”",
      phrase,
    )
  }

  ui.spacer()
  match offered.deletion {
    some(:offered(deletion)) => offered_deletion(app, tally, deletion)
    some(:by_hand(omission)) => deletion_by_hand(app, omission)
    none => ui.label("There's no deletion to offer.", style: styles.muted)
  }
}

fn offered_deletion(app: App, tally: Tally, deletion: Suggestion) {
  heading = if deletion.count > tally.count {
    "The deletion that helps most"
  } else {
    "No one deletion helps. Start with"
  }

  ui.label(heading, style: styles.muted)
  excerpts = deletion.replacements.map(each => "“{app.story().excerpt(each.span)}”").join(" ")
  suggestion_line(app, "d", app.book.phrases.columns[deletion.column].name, excerpts, deletion)
}

fn deletion_by_hand(app: App, omission: Omission) {
  name = app.book.phrases.columns[omission.column].name
  ui.label("Best: delete this by hand", style: styles.muted)
  ui.row(gap: 1, () => {
    ui.label(if omission.is_quoted { "quoted {name}" } else { name }, width: :fill)
    ui.label("{omission.count}", style: styles.for_count(app.book, omission.count))
  })
}

fn suggestion_line(app: App, key: Str, action: Str, context: Str, suggestion: Suggestion) {
  places = suggestion.replacements.size
  ui.row(gap: 1, () => {
    ui.label(key, style: styles.strong)
    ui.styled_text(
      [
        Run { text: action.trim_chars(ascii_set(", ")) },
        Run {
          text: if places > 1 { " ×{places} {context}" } else { " {context}" },
          style: styles.muted,
        },
      ],
      wraps: false,
      width: :fill,
    )
    ui.label("{suggestion.count}", style: styles.for_count(app.book, suggestion.count))
  })
}

// A dot for each person, or for each few if the roster is too large for that.
fn dots(app: App, count: Size) {
  ui.canvas((edit frame) => {
    across = frame.columns
    room = across * (frame.rows - 1)
    if room <= 0 { return }

    total = app.book.staff.people.size
    people_per_dot = max(total.ceil_div(room), 1)
    for dot in 0..total.ceil_div(people_per_dot) {
      (mark, style) = if dot < count.ceil_div(people_per_dot) {
        ("●", styles.for_count(app.book, count))
      } else {
        ("·", styles.muted)
      }

      frame.put(dot % across, 1 + dot / across, mark, style)
    }
  })
}
