// The parts of the screen that a crossing and the workshop share, from the top down.
import extra/term_ui as ui
import extra/tui { Frame, Key, Run, Style }
import ./design
import ./grid { Side }
import ./news { News }
import ./palette
import ./picture

const picture_columns = design.width * picture.tile_columns
const picture_rows = design.height * picture.tile_rows

pub table direction_keys(side: Side) -> [Key; 2] {
  :north => [:up, :char('w')]
  :east  => [:right, :char('d')]
  :south => [:down, :char('s')]
  :west  => [:left, :char('a')]
}

pub fn show_heading(title: Str, status: Str) {
  ui.row(height: :fixed(1), padding: (1, 0), style: palette.cream.on(palette.rim), () => {
    ui.label("Paper Lily Crossing · {title}", style: Style { bold: true })
    ui.spacer()
    ui.label(status)
  })
}

pub fn show_picture(draw: fn() -> Frame, beside: fn()) {
  rim = palette.cream.on(palette.rim)
  ui.row(height: :fixed(picture_rows), () => {
    ui.row(width: :fixed(picture_columns + 2), padding: (1, 0), style: rim, () => {
      ui.canvas((edit frame) => frame.put_frame(0, 0, draw()))
    })

    ui.column(width: :fill, padding: (1, 1), beside)
  })
}

// `latest` is given the room that there is, which is a column more in a window of odd width.
pub fn show_news(latest: fn(Size) -> News) {
  ui.with_size(height: :fixed(1), (columns, _) => {
    told = latest(columns - 2)
    ui.row(padding: (1, 0), style: news_style(told.mood), () => ui.label(told.text))
  })
}

fn news_style(mood: news.Mood) -> Style {
  match mood {
    :calm => palette.cream.on(palette.rim)
    :warning => palette.ink.on(palette.pollen, bold: true)
    :success => palette.ink.on(palette.leaf, bold: true)
  }
}

// Shows a row of keys, each with what it does.
pub fn show_keys(names: [(Str, Str)], indent: Str = "") {
  var runs = List<Run>()
  for index, (key, action) in names {
    runs.push(Run {
      text: "{if index == 0 { indent } else { "  " }}{key}",
      style: Style { bold: true },
    })

    runs.push(Run { text: " {action}", style: palette.muted.on(palette.slate) })
  }

  ui.styled_text(runs, wraps: false)
}
