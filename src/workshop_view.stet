// What the workshop shows, and what each key does there.
import extra/term_ui as ui
import ./app { App }
import ./attempt { Attempt }
import ./bench { Brush }
import ./cards
import ./grid { Side }
import ./keyboard
import ./layout
import ./news { News }
import ./picture
import ./plan
import ./reasons
import ./sheet
import ./shelf { Title }
import ./workshop { Notice, Question, Workshop }

// All but the flower's are the symbols of a basin's file.
table brush_key(brush: Brush) -> Char {
  :water  => '.'
  :stone  => '#'
  :reeds  => '%'
  :leaf   => '>'
  :beetle => '@'
  :flower => 'f'
}

pub fn show(workshop: Workshop) {
  bench = workshop.bench
  pond = plan.parse(sheet.write(bench.made))
  layout.show_heading("Workshop", workshop.past.size.with_noun("edit", "edits"))
  layout.show_picture(
    () => picture.draw_with_cursor(Attempt.new(pond), bench.cursor()),
    () => {
      cards.show(pond, pond, bench.flower().map(folding => (folding.name, bench.crease)))
      ui.spacer()
      layout.show_keys([(".", "water "), ("#", "stone")])
      layout.show_keys([("%", "reeds "), (">", "leaf")])
      layout.show_keys([("@", "beetle"), ("f", "flower")])
      layout.show_keys([("Tab", "choose a crease")])
      layout.show_keys([("N E S W", "set its side")])
      layout.show_keys([("1-5", "set its turns")])
      layout.show_keys([("x", "remove"), ("+", "add one")])
    },
  )

  layout.show_news(_ => latest_news(workshop))
  layout.show_keys(
    [
      ("←↑→↓", "move"),
      ("p", "change paper"),
      ("u", "undo"),
      ("t", "try"),
      ("Enter", "keep"),
      ("Esc", "leave"),
      ("q", "quit"),
    ],
    indent: " ",
  )
}

fn latest_news(workshop: Workshop) -> News {
  if workshop.notice is some(notice) { return News { text: explain(notice), mood: :warning } }
  folding = workshop.bench.flower()
    else return News { text: "Paint the square at the cursor, or move onto a flower to fold it." }
  number = workshop.bench.crease + 1
  News {
    text: if number <= folding.folds.size {
      "{folding.name}'s crease {number} of {folding.folds.size} is chosen."
    } else {
      "Press a capital N, E, S or W to give {folding.name} a last crease on that side."
    },
  }
}

fn explain(notice: Notice) -> Text {
  match notice {
    :refused(refusal) => reasons.for_refusal(refusal)
    :unplayable(trouble) => "{reasons.for_trouble(trouble)} The basin wasn't kept."
    :not_saved => "The basin couldn't be saved."
    :not_tried(trouble) => "{reasons.for_trouble(trouble)} The basin can't be tried."
  }
}

pub fn handle_keys(edit app: App) {
  edit workshop = app.workshop else return
  for side in Side.all {
    for key in layout.direction_keys(side) {
      if ui.is_pressed(key) { workshop.move_cursor(side) }
    }

    if ui.is_pressed(:char(side.letter)) { workshop.apply(:refold(:set_side(side))) }
  }

  for brush in Brush.all {
    if ui.is_pressed(:char(brush_key(brush))) { workshop.apply(:paint(brush)) }
  }

  for turns, digit in "0123456789".char_list() {
    if ui.is_pressed(:char(digit)) { workshop.apply(:refold(:set_turns(turns))) }
  }

  if ui.is_pressed(:char('p')) { workshop.apply(:refold(:change_paper)) }
  if ui.is_pressed(:char('x')) { workshop.apply(:refold(:remove_crease)) }
  if ui.is_pressed(:tab) { workshop.choose_next_crease() }
  if ui.is_pressed(:char('+')) { workshop.choose_new_crease() }
  if ui.is_pressed(:char('u')) or keyboard.saw_backspace() { workshop.undo() }
  if ui.is_pressed(:char('t')) { workshop.start_trial() }
  if ui.is_pressed(:enter) { workshop.question = :title("", false) }
  if keyboard.saw_escape() {
    if workshop.has_edits() { workshop.question = :leave } else { app.workshop = none }
  }
}

// Quits, but asks first if that would lose edits.
pub fn quit(edit app: App) {
  if edit app.workshop is some(workshop) and workshop.has_edits() {
    workshop.question = :quit
    app.dialog = none  // The rules may be open over a trial.
  } else {
    ui.quit()
  }
}

pub fn show_question(edit app: App) {
  match app.workshop?.question else return {
    :leave => if confirm(edit app, "Leave the workshop, and lose your edits?") {
      app.workshop = none
    }
    :quit => if confirm(edit app, "Quit, and lose your edits?") { ui.quit() }
    :title(draft, was_refused) => ask_for_title(edit app, draft, was_refused)
    :replace(title, existing, has_changed) => {
      question = if has_changed {
        "“{existing.title}” has changed. Replace it?"
      } else {
        "Replace your basin “{existing.title}”?"
      }

      if confirm(edit app, question, if_not: :title("", false)) { app.keep(title, existing) }
    }
  }
}

fn ask(edit app: App, take question: Question?) {
  if edit app.workshop is some(workshop) { workshop.question = question }
}

fn ask_for_title(edit app: App, take draft: Text, was_refused: Bool) {
  ui.dialog("title", "Keep this basin", gap: 1, () => {
    ui.label("What's its title?")
    is_entered = ui.text_input("title", edit draft)
    ask(edit app, :title(draft, was_refused or is_entered))
    if is_entered and Title.of(draft) is some(title) { app.keep(title, none) }
    if was_refused { ui.text(reasons.for_trouble(:bad_title)) }

    // Unlike `keyboard.saw_escape`, this leaves Alt-Backspace to delete a word.
    if ui.is_pressed(:escape) { ask(edit app, none) }
    ui.label("enter keep  escape back")
  })
}

// Returns true at a yes. Enter is no answer, since it may still be held down.
fn confirm(edit app: App, question: Str, if_not: Question? = none) -> Bool {
  var is_agreed = false
  ui.dialog("question", "Workshop", gap: 1, () => {
    ui.text(question)
    is_agreed = ui.is_pressed(:char('y'), help: "yes")
    if ui.is_pressed(:char('n'), help: "no") or keyboard.saw_escape() { ask(edit app, if_not) }

    if ui.is_pressed(:char('q')) { quit(edit app) }
    ui.key_help()
  })

  is_agreed
}
