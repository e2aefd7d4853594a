// What a crossing shows, and what each key does there. A trial is shown like any other crossing.
import extra/term_ui as ui
import ./app { App }
import ./bests
import ./cards
import ./grid { Side }
import ./keyboard
import ./layout
import ./news
import ./palette
import ./picture
import ./pond { Move }

pub fn show(app: App) {
  crossing = app.in_play()
  basin = crossing.basin.value
  number = if basin.id is :built_in(index) { "{index + 1}. " } else { "" }
  layout.show_heading(
    "{number}{basin.title}",
    "Turn {crossing.attempt.turns.size} · Par {basin.par}",
  )
  layout.show_picture(
    () => picture.draw(crossing.attempt),
    () => {
      cards.show(basin.start(), crossing.attempt.pond)
      ui.spacer()
      ui.text(basin.tip, style: palette.foam.on(palette.slate))

      // The row of keys has no room for this one.
      layout.show_keys([("e", "workshop")])
    },
  )

  layout.show_news(columns => news.in_crossing(app, columns))
  layout.show_keys(
    [
      ("←↑→↓", "walk"),
      ("Space", "wait"),
      ("u", "undo"),
      ("r", "restart"),
      ("h", "hint"),
      if app.is_in_trial() { ("Esc", "back") } else { ("b", "basins") },
      ("?", "rules"),
      ("q", "quit"),
    ],
    indent: " ",
  )
}

pub fn handle_keys(edit app: App) {
  // In a trial, no key costs an edit, changes the waiting crossing or a best, or writes a file.
  claim if (old app).is_in_trial() {
    app.is_same_behind_trial(old app) and bests.save never called
  }

  claim never uses files except [files.read, bests.save]

  if pressed_move() is some(move) { play(edit app, move) }
  if ui.is_pressed(:char('u')) or keyboard.saw_backspace() { app.undo() }
  if ui.is_pressed(:char('r')) { app.restart() }
  if ui.is_pressed(:char('h')) { app.ask_for_hint() }
  if ui.is_pressed(:char('?')) { app.dialog = :rules }
  if app.is_in_trial() {
    if ui.is_pressed(:enter) and app.in_play().is_across() { app.end_trial() }
    if keyboard.saw_escape() or ui.is_pressed(:char('e')) { app.end_trial() }
  } else {
    if ui.is_pressed(:char('b')) { app.list_basins() }
    if ui.is_pressed(:char('e')) { app.open_workshop() }
    if ui.is_pressed(:enter) { app.go_on() }
  }
}

fn pressed_move() -> Move? {
  for side in Side.all {
    for key in layout.direction_keys(side) {
      if ui.is_pressed(key) { return :walk(side) }
    }
  }

  if ui.is_pressed(:char(' ')) { :wait } else { none }
}

fn play(edit app: App, move: Move) {
  has_scored = app.play(move)
  if has_scored { app.save_bests() }
}
