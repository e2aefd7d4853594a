// What the screen shows, and what each key does.
import extra/term_ui as ui
import ./app { App }
import ./bests
import ./cards
import ./dialogs
import ./grid { Side }
import ./keyboard
import ./layout
import ./news
import ./palette
import ./picture
import ./pond { Move }
import ./workshop_view

const screen_columns = 80
const screen_rows = 24

pub fn show(edit app: App) {
  ui.with_size((columns, rows) => {
    if columns < screen_columns or rows < screen_rows {
      ui.text(
        "The basin needs a window of {screen_columns} by {screen_rows}. Enlarge this one, or press q to quit."
      )
      if app.workshop?.question is some(:quit) { workshop_view.show_question(edit app) }
    } else {
      margins = ((columns - screen_columns) / 2, (rows - screen_rows) / 2)
      ui.column(
        height: :fill,
        padding: margins,
        style: palette.cream.on(palette.slate),
        () => if app.workshop is some(workshop) and workshop.trial is none {
          workshop_view.show(workshop)
        } else {
          show_basin(app)
        },
      )
      if app.workshop is none or app.is_in_trial() {
        handle_keys(edit app)
        dialogs.show(edit app)
      } else {
        workshop_view.handle_keys(edit app)
      }

      workshop_view.show_question(edit app)
    }
  })

  if ui.is_pressed(:char('q')) { workshop_view.quit(edit app) }
}

fn handle_keys(edit app: App) {
  // In a trial, no key costs an edit, changes the waiting crossing or a best, or writes a file.
  claim if (old app).is_in_trial() {
    app.is_same_behind_trial(old app) and bests.save never called
  }

  claim never uses files except [files.read, bests.save]

  if pressed_move() is some(move) { play(edit app, move) }
  if ui.is_pressed(:char('u')) or keyboard.saw_backspace() { app.in_play().undo() }
  if ui.is_pressed(:char('r')) { app.in_play().restart() }
  if ui.is_pressed(:char('h')) { app.in_play().ask_for_hint() }
  if ui.is_pressed(:char('?')) { app.dialog = :rules }
  if app.is_in_trial() {
    if ui.is_pressed(:enter) and app.in_play().is_across() { app.end_trial() }
    if keyboard.saw_escape() or ui.is_pressed(:char('e')) { app.end_trial() }
  } else {
    if ui.is_pressed(:char('b')) { app.list_basins() }
    if ui.is_pressed(:char('e')) { app.open_workshop() }
    if ui.is_pressed(:enter) { app.go_on() }
  }
}

fn pressed_move() -> Move? {
  for side in Side.all {
    for key in layout.direction_keys(side) {
      if ui.is_pressed(key) { return :walk(side) }
    }
  }

  if ui.is_pressed(:char(' ')) { :wait } else { none }
}

fn play(edit app: App, move: Move) {
  has_scored = app.play(move)
  if has_scored { app.save_bests() }
}

fn show_basin(app: App) {
  crossing = app.in_play()
  basin = crossing.basin()
  number = if crossing.current is :built_in(index) { "{index + 1}. " } else { "" }
  layout.show_heading(
    "{number}{basin.title}",
    "Turn {crossing.attempt.turns.size} · Par {basin.par}",
  )
  layout.show_picture(
    () => picture.draw(crossing.attempt),
    () => {
      cards.show(basin.start(), crossing.attempt.pond)
      ui.spacer()
      ui.text(basin.tip, style: palette.foam.on(palette.slate))

      // The row of keys has no room for this one.
      layout.show_keys([("e", "workshop")])
    },
  )

  layout.show_news(columns => news.latest(app, columns))
  layout.show_keys(
    [
      ("←↑→↓", "walk"),
      ("Space", "wait"),
      ("u", "undo"),
      ("r", "restart"),
      ("h", "hint"),
      if app.is_in_trial() { ("Esc", "back") } else { ("b", "basins") },
      ("?", "rules"),
      ("q", "quit"),
    ],
    indent: " ",
  )
}
