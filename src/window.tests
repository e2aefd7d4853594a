// A window of the game with no terminal. Tests send it keys, and read its screen back.
import extra/term_ui as ui
import extra/tui { Frame }
import ./app { App }
import ./view

pub const escape = "\x1b"
pub const news_row = 22

pub data Window { app: App, session: ui.Session }

// Begins a sitting with whatever has been saved.
pub fn Window.new() -> Window { Window.showing(App.resume()) }

pub fn Window.showing(take app: App, size: (Int, Int) = (80, 24)) -> Window {
  Window { app, session: ui.Session.new(size) }
}

// Returns the screen after these keys, with its colors.
pub fn Window.frame_after(edit self, keys: Str) -> Frame {
  if keys == escape { @session.send_event(:key(:escape, :plain)) } else { @session.send_keys(keys) }
  @session.render((edit provider) => with ui.View = edit provider { view.show(edit @app) })
}

// Returns the text on the screen after these keys.
pub fn Window.press(edit self, keys: Str) -> ignorable Text { @frame_after(keys).text() }

pub fn Window.heading(edit self) -> Text { squeeze(@press("").lines()[0]) }

pub fn Window.news(edit self) -> Text { news_on(@press("")) }

pub fn news_on(screen: Str) -> Text { copy screen.lines()[news_row].trim() }

// Returns the creases on a card. The first card's place is 0.
pub fn Window.card(edit self, place: Int) -> Text {
  beside_picture(@press("").lines()[3 + 3 * place])
}

pub fn beside_picture(line: Str) -> Text {
  squeeze(line.pad_end(80).char_list()[57..].map(char => "{char}").join(""))
}

fn squeeze(line: Str) -> Text { line.words().list().join(" ") }

// Returns the rows that the list shows after the fifteen, and closes it again.
pub fn Window.own_rows(edit self) -> List<Text> {
  screen = @press("b\x1b[F")
  @press(escape)
  own_rows_on(screen)
}

pub fn own_rows_on(screen: Str) -> List<Text> {
  // The list's box is 48 columns wide, in the middle of the screen.
  rows = screen.lines()[..23].map(line => {
    squeeze(line.pad_end(80).char_list()[17..63].map(char => "{char}").join(""))
  })

  (_, some(own)) = rows.join("\n").cut_text("15. The Far Rim par 25") else panic("it's scrolled")
  own.cut_text("\n\n").0.lines().filter(row => not row.is_empty()).map(row => copy row)
}

// Picks a basin by its place in the list, where the first of the player's own is 16.
pub fn Window.pick(edit self, number: Int) -> ignorable Text {
  @press("b\x1b[H" + "\x1b[B".repeat(number - 1) + "\r")
}
