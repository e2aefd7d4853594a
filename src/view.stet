// The whole window, which shows the crossing or the workshop.
import extra/term_ui as ui
import ./app { App }
import ./crossing_view
import ./dialogs
import ./palette
import ./workshop_view

const screen_columns = 80
const screen_rows = 24

pub fn show(edit app: App) {
  ui.with_size((columns, rows) => {
    if columns < screen_columns or rows < screen_rows {
      ui.text(
        "The basin needs a window of {screen_columns} by {screen_rows}. Enlarge this one, or press q to quit."
      )
      if app.workshop?.question is some(:quit) { workshop_view.show_question(edit app) }
    } else {
      margins = ((columns - screen_columns) / 2, (rows - screen_rows) / 2)
      ui.column(
        height: :fill,
        padding: margins,
        style: palette.cream.on(palette.slate),
        () => if app.workshop is some(workshop) and workshop.trial is none {
          workshop_view.show(workshop)
        } else {
          crossing_view.show(app)
        },
      )
      if app.workshop is none or app.is_in_trial() {
        crossing_view.handle_keys(edit app)
        dialogs.show(edit app)
      } else {
        workshop_view.handle_keys(edit app)
      }

      workshop_view.show_question(edit app)
    }
  })

  if ui.is_pressed(:char('q')) { workshop_view.quit(edit app) }
}
