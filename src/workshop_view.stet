// What the workshop shows, and what each key does there.
import extra/term_ui as ui
import ./app { App }
import ./cards
import ./draft { Mark }
import ./grid { Side }
import ./keyboard
import ./layout
import ./news
import ./picture

pub fn show(app: App) {
  workshop = app.workshop else return
  bench = workshop.bench
  pond = bench.made.lay_out()
  layout.show_heading("Workshop", workshop.past.size.with_noun("edit", "edits"))
  layout.show_picture(
    () => picture.draw_with_cursor(pond, bench.cursor()),
    () => {
      cards.show(pond, pond, bench.flower().map(bud => (bud.name, bench.crease)))
      ui.spacer()
      layout.show_keys([(".", "water "), ("#", "stone")])
      layout.show_keys([("%", "reeds "), (">", "leaf")])
      layout.show_keys([("@", "beetle"), ("f", "flower")])
      layout.show_keys([("Tab", "choose a crease")])
      layout.show_keys([("N E S W", "set its side")])
      layout.show_keys([("1-5", "set its turns")])
      layout.show_keys([("x", "remove"), ("+", "add one")])
    },
  )

  layout.show_news(_ => news.in_workshop(workshop))
  layout.show_keys(
    [
      ("←↑→↓", "move"),
      ("p", "change paper"),
      ("u", "undo"),
      ("t", "try"),
      ("Enter", "keep"),
      ("Esc", "leave"),
      ("q", "quit"),
    ],
    indent: " ",
  )
}

pub fn handle_keys(edit app: App) {
  edit workshop = app.workshop else return
  for side in Side.all {
    for key in layout.direction_keys(side) {
      if ui.is_pressed(key) { workshop.move_cursor(side) }
    }

    if ui.is_pressed(:char(side.letter)) { workshop.apply(:refold(:set_side(side))) }
  }

  for mark in Mark.all {
    if ui.is_pressed(:char(mark.symbol)) { workshop.apply(:paint(mark)) }
  }

  for turns, digit in "0123456789".char_list() {
    if ui.is_pressed(:char(digit)) { workshop.apply(:refold(:set_turns(turns))) }
  }

  if ui.is_pressed(:char('f')) { workshop.apply(:add_flower) }
  if ui.is_pressed(:char('p')) { workshop.apply(:refold(:change_paper)) }
  if ui.is_pressed(:char('x')) { workshop.apply(:refold(:remove_crease)) }
  if ui.is_pressed(:tab) { workshop.choose_next_crease() }
  if ui.is_pressed(:char('+')) { workshop.choose_new_crease() }
  if ui.is_pressed(:char('u')) or keyboard.saw_backspace() { workshop.undo() }
  if ui.is_pressed(:char('t')) { workshop.start_trial() }
  if ui.is_pressed(:enter) { app.ask_for_title() }
  if keyboard.saw_escape() {
    if app.has_edits() { app.dialog = :leave_workshop } else { app.close_workshop() }
  }
}
