// The key that quits the whole game.
import extra/term_ui as ui
import ./app { App }

// An open dialog hides the keys of what's behind it, so one that allows quitting calls this too.
// If there are edits to lose, the question takes that dialog's place.
pub fn handle_key(edit app: App, help: Str = "") {
  if not ui.is_pressed(:char('q'), help: help) { return }
  if app.has_edits() { app.dialog = :quit } else { ui.quit() }
}
