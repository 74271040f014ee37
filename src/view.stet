// What the screen shows.
import extra/term_ui as ui
import ./app { App }

pub fn show(edit app: App) {
  ui.panel("Draft", height: :fill, () => ui.text(app.story.text(app.story.whole())))
  if ui.is_pressed(:char('q'), help: "quit") { ui.quit() }
  ui.key_help()
}
