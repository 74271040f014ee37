// What each key does.
import extra/term_ui as ui
import extra/tui { Event, Key }
import ./characters { next_char, previous_char }
import ./draft { source_for, with_line_feeds }
import ./layout { Layout }
import ./menus
import ./screen { Question, SaveRequest, Screen, Viewport, most_phrases }
import ./words { next_word, previous_word }

// Returns false if the event means nothing here.
pub fn handle(edit screen: Screen, event: Event, viewport: Viewport) -> Bool {
  // These do nothing, and are taken so that a menu's input doesn't act on them either.
  if event is :key(:char(_) | :backspace, mods) and mods.has_alt { return true }

  screen.app.notice.clear()
  is_handled = dispatch(edit screen, event, viewport)
  if not screen.is_typing { screen.app.update_advice() }
  is_handled
}

fn dispatch(edit screen: Screen, event: Event, viewport: Viewport) -> Bool {
  if screen.question is some(question) { return answer(edit screen, question, event) }
  if screen.menu is some(menu) { return menus.handle(edit screen, menu, event) }
  if screen.page is not none {
    closes = event is :key(:escape | :char('q' | 'l' | 'r' | '?'), :plain)
    if closes { screen.page = none }
    return closes
  }

  layout = Layout.new(screen.app.story(), viewport.width)
  screen.top_row = screen.first_row(layout, viewport)
  if event is :key(key, :plain) and move_vertically(edit screen, key, layout, viewport) {
    return true
  }

  screen.goal_column = none
  if screen.is_typing and type_key(edit screen, event) { return true }
  if destination(screen, event, layout) is some(position) {
    screen.app.move_to(position)
    return true
  }

  if event is :paste(text) {
    screen.app.insert(with_line_feeds(text))
    return true
  }

  event is :key(key, :plain) and run_command(edit screen, key)
}

fn answer(edit screen: Screen, question: Question, event: Event) -> Bool {
  :key(key, :plain) = event else return false
  match (question, key) {
    (:save_before_quitting, :char('y')) => screen.save_request = SaveRequest { then_quits: true }
    (:save_before_quitting, :char('n')) => ui.quit()
    (:overwrite(request), :char('y')) => screen.save_request = SaveRequest {
      ..request,
      overwrites: true,
    }
    (:overwrite(_), :char('n')) | (_, :escape) => {}
    else => return true
  }

  screen.question = none
  true
}

fn type_key(edit screen: Screen, event: Event) -> Bool {
  match event {
    :key(:char(char), :plain) => screen.app.insert("{char}")
    :key(:enter, :plain) | :key(:char('j'), :ctrl) => screen.app.insert("\n")
    :key(:tab, :plain) => screen.app.insert("\t")
    :key(:backspace, :plain) => screen.app.delete_back()
    :key(:escape, :plain) => screen.is_typing = false
    else => return false
  }

  true
}

fn move_vertically(edit screen: Screen, key: Key, layout: Layout, viewport: Viewport) -> Bool {
  rows = match key {
    :up => -1
    :down => 1
    :page_up => -viewport.height
    :page_down => viewport.height
    else => return false
  }

  column = screen.goal_column else layout.column_of(screen.app.story(), screen.app.cursor)
  row = (layout.row_of(screen.app.cursor) + rows).clamp(0, layout.rows.size - 1)
  screen.app.move_to(layout.position_at(screen.app.story(), row, column))
  screen.goal_column = column
  true
}

// Where the other keys that move the cursor take it.
fn destination(screen: Screen, event: Event, layout: Layout) -> Size? {
  story = screen.app.story()
  cursor = screen.app.cursor
  match event {
    :key(:left, :plain) => previous_char(story, cursor)
    :key(:right, :plain) => next_char(story, cursor)
    :key(:left, :ctrl | :alt) | :key(:char('b'), :plain) => previous_word(story, cursor)
    :key(:right, :ctrl | :alt) | :key(:char('w'), :plain) => next_word(story, cursor)
    :key(:home, :plain) => layout.rows[layout.row_of(cursor)].start
    :key(:end, :plain) => layout.position_at(story, layout.row_of(cursor), Size.largest())
    :key(:home, :ctrl) => 0
    :key(:end, :ctrl) => story.size()
    else => none
  }
}

fn run_command(edit screen: Screen, key: Key) -> Bool {
  match key {
    :char(' ') => screen.app.toggle_mark()
    :escape => screen.app.clear_mark()
    :char(letter) if source_for(letter) is some(source) => screen.app.tag(source)
    :char('x') => screen.app.untag()
    :char('+') => menus.start_pin(edit screen)
    :char('-') => menus.start_correction(edit screen)
    :char('i') => {
      screen.app.clear_mark()
      screen.is_typing = true
    }
    :delete => screen.app.delete_forward()
    :char(digit) if digit.to_digit(10) is some(number) and 1 <= number <= most_phrases =>
      screen.app.take_broader(number - 1)
    :char('d') => screen.app.take_deletion()
    :char('u') => screen.app.undo()
    :char('y') => screen.app.redo()
    :tab => screen.app.next_source()
    :char('n') => screen.app.next_detail()
    :char('p') => screen.app.previous_detail()
    :char('l') if screen.app.source is not none => screen.page = :details
    :char('r') => screen.page = :roster
    :char('?') => screen.page = :help
    :char('s') => screen.save_request = SaveRequest {}
    :char('q') if screen.app.has_unsaved_changes() => screen.question = :save_before_quitting
    :char('q') => ui.quit()
    else => return false
  }

  true
}
