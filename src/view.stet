// What the screen shows, and what each key does.
import extra/term_ui as ui
import extra/tui { Key, Run, Style }
import ./app { App }
import ./basins
import ./cards
import ./dialogs
import ./grid { Side }
import ./news
import ./palette
import ./picture
import ./pond { Move }

const screen_columns = 80
const screen_rows = 24
const picture_columns = basins.width * picture.tile_columns
const picture_rows = basins.height * picture.tile_rows

const key_names = [
  ("←↑→↓", "walk"),
  ("Space", "wait"),
  ("u", "undo"),
  ("r", "restart"),
  ("h", "hint"),
  ("b", "basins"),
  ("?", "rules"),
  ("q", "quit"),
]

table walking_keys(side: Side) -> [Key; 2] {
  :north => [:up, :char('w')]
  :east  => [:right, :char('d')]
  :south => [:down, :char('s')]
  :west  => [:left, :char('a')]
}

pub fn show(edit app: App) {
  ui.with_size((columns, rows) => {
    if columns < screen_columns or rows < screen_rows {
      ui.text(
        "The basin needs a window of {screen_columns} by {screen_rows}. Enlarge this one, or press q to quit."
      )
    } else {
      margins = ((columns - screen_columns) / 2, (rows - screen_rows) / 2)
      ui.column(
        height: :fill,
        padding: margins,
        style: palette.cream.on(palette.slate),
        () => show_basin(app),
      )
      handle_keys(edit app)
      dialogs.show(edit app)
    }
  })

  if ui.is_pressed(:char('q')) { ui.quit() }
}

fn handle_keys(edit app: App) {
  for side in Side.all {
    for key in walking_keys(side) {
      if ui.is_pressed(key) { play(edit app, :walk(side)) }
    }
  }

  if ui.is_pressed(:char(' ')) { play(edit app, :wait) }
  if ui.is_pressed(:char('u')) or ui.is_pressed(:backspace) { app.undo() }
  if ui.is_pressed(:char('r')) { app.restart() }
  if ui.is_pressed(:char('h')) { app.ask_for_hint() }
  if ui.is_pressed(:char('b')) { app.list_basins() }
  if ui.is_pressed(:char('?')) { app.dialog = :rules }
  if ui.is_pressed(:enter) { app.go_on() }
}

fn play(edit app: App, move: Move) {
  is_across = app.play(move)
  if is_across { app.save_bests() }
}

fn show_basin(app: App) {
  basin = app.basin()
  number = if app.current is :built_in(index) { "{index + 1}. " } else { "" }
  rim = palette.cream.on(palette.rim)
  ui.row(height: :fixed(1), padding: (1, 0), style: rim, () => {
    ui.label("Paper Lily Crossing · {number}{basin.title}", style: Style { bold: true })

    ui.spacer()
    ui.label("Turn {app.attempt.turns.size} · Par {basin.par}")
  })

  ui.row(height: :fixed(picture_rows), () => {
    ui.row(width: :fixed(picture_columns + 2), padding: (1, 0), style: rim, () => {
      ui.canvas((edit frame) => frame.put_frame(0, 0, picture.draw(app.attempt)))
    })

    ui.column(width: :fill, padding: (1, 1), () => {
      cards.show(basin.start(), app.attempt.pond)
      ui.spacer()
      ui.text(basin.tip, style: palette.foam.on(palette.slate))
    })
  })

  show_news(app)
  show_keys()
}

// The line is a column longer in a window of odd width.
fn show_news(app: App) {
  ui.with_size(height: :fixed(1), (columns, _) => {
    latest = news.latest(app, columns - 2)
    ui.row(padding: (1, 0), style: news_style(latest.mood), () => ui.label(latest.text))
  })
}

fn news_style(mood: news.Mood) -> Style {
  match mood {
    :calm => palette.cream.on(palette.rim)
    :warning => palette.ink.on(palette.pollen, bold: true)
    :success => palette.ink.on(palette.leaf, bold: true)
  }
}

fn show_keys() {
  var runs = List<Run>()
  for (key, action) in key_names {
    runs.push(Run { text: " {key}", style: Style { bold: true } })
    runs.push(Run { text: " {action} ", style: palette.muted.on(palette.slate) })
  }

  ui.styled_text(runs, wraps: false)
}
