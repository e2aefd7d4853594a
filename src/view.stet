// The whole window, and which part of it gets a key.
//
// It shows one screen, with at most one dialog over that. A dialog that's shown takes every key,
// and otherwise the screen does.
import extra/term_ui as ui
import ./app { App, Dialog }
import ./crossing_view
import ./dialogs
import ./palette
import ./questions
import ./quitting
import ./workshop_view

const screen_columns = 80
const screen_rows = 24

type Screen = too_small | workshop | crossing

fn screen_for(app: App, columns: Size, rows: Size) -> Screen {
  if columns < screen_columns or rows < screen_rows { return :too_small }
  if app.workshop is none or app.is_in_trial() { :crossing } else { :workshop }
}

// Only quitting works in a window that's too small, so any other dialog waits there unseen.
fn Screen.can_show(self, dialog: Dialog) -> Bool { self is not :too_small or dialog is :quit }

pub fn show(edit app: App) {
  ui.with_size((columns, rows) => {
    screen = screen_for(app, columns, rows)
    match screen {
      :too_small => ask_for_room()
      :workshop => {
        center(columns, rows, () => workshop_view.show(app))
        workshop_view.handle_keys(edit app)
      }
      :crossing => {
        center(columns, rows, () => crossing_view.show(app))
        crossing_view.handle_keys(edit app)
      }
    }

    if app.dialog is some(dialog) and screen.can_show(dialog) { run_dialog(edit app, dialog) }
  })

  quitting.handle_key(edit app)
}

// Each of these draws its dialog, and does what the keys there ask.
fn run_dialog(edit app: App, dialog: Dialog) {
  match dialog {
    :basins(list) => dialogs.choose_basin(edit app, list)
    :rules => dialogs.read_rules(edit app)
    :quit => questions.confirm_quitting(edit app)
    :leave_workshop => questions.confirm_leaving(edit app)
    :title(draft, was_refused) => questions.enter_title(edit app, draft, was_refused)
    :replace(title, existing, has_changed) =>
      questions.confirm_replacing(edit app, title, existing, has_changed)
  }
}

fn ask_for_room() {
  size = "{screen_columns} by {screen_rows}"
  ui.text("The basin needs a window of {size}. Enlarge this one, or press q to quit.")
}

fn center(columns: Size, rows: Size, screen: fn()) {
  margins = ((columns - screen_columns) / 2, (rows - screen_rows) / 2)
  ui.column(height: :fill, padding: margins, style: palette.cream.on(palette.slate), screen)
}
