// The dialogs that ask before the workshop's edits are lost, or its basin is kept.
import extra/term_ui as ui
import ./app { App }
import ./keyboard
import ./quitting
import ./reasons
import ./shelf { Title, Version }

pub fn confirm_quitting(edit app: App) {
  match ask(edit app, "Quit, and lose your edits?") else return {
    :yes => ui.quit()
    :no => app.dialog = none
  }
}

pub fn confirm_leaving(edit app: App) {
  match ask(edit app, "Leave the workshop, and lose your edits?") else return {
    :yes => app.close_workshop()
    :no => app.dialog = none
  }
}

pub fn confirm_replacing(edit app: App, title: Title, existing: Version, has_changed: Bool) {
  question = if has_changed {
    "“{existing.title}” has changed. Replace it?"
  } else {
    "Replace your basin “{existing.title}”?"
  }

  match ask(edit app, question) else return {
    :yes => app.keep(title, agreed: existing)
    :no => app.ask_for_title()
  }
}

// Here q is just a letter, and doesn't quit.
pub fn enter_title(edit app: App, take draft: Text, was_refused: Bool) {
  ui.dialog("title", "Keep this basin", gap: 1, () => {
    ui.label("What's its title?")
    is_entered = ui.text_input("title", edit draft)
    if is_entered and Title.of(draft) is some(title) {
      app.keep(title, agreed: none)
    } else {
      app.dialog = :title(draft, was_refused: was_refused or is_entered)
    }

    if was_refused { ui.text(reasons.for_trouble(:bad_title)) }

    // Unlike `keyboard.saw_escape`, this leaves Alt-Backspace to delete a word.
    if ui.is_pressed(:escape) { app.dialog = none }
    ui.label("enter keep  escape back")
  })
}

type Answer = yes | no

// Returns none until there's an answer. Enter isn't one, since it may still be held down.
fn ask(edit app: App, question: Str) -> Answer? {
  var answer: Answer? = none
  ui.dialog("question", "Workshop", gap: 1, () => {
    ui.text(question)
    if ui.is_pressed(:char('y'), help: "yes") { answer = :yes }
    if ui.is_pressed(:char('n'), help: "no") or keyboard.saw_escape() { answer = :no }
    quitting.handle_key(edit app)
    ui.key_help()
  })

  answer
}
