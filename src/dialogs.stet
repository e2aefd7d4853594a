// The dialogs that open over a crossing: the rules, and the list of basins.
import extra/term_ui as ui
import ./app { App }
import ./basin_list { BasinList, Row }
import ./fifteen
import ./flower { Paper }
import ./keyboard
import ./quitting
import ./shelf

const rules: List<Text> = [
  "Walk the beetle over stones and paper to the leaf ★. Each step or wait is one turn.",
  "Walk into a saucer to tip its flower. It lands two squares beyond, and gets its first wet turn.",
  "A card such as ←2 →1 →1 lists a flower's creases from the top down. Only the top one soaks. "
    + "After its number of wet turns it opens one square that way, and then the next one starts.",
  "An opening petal shoves a floating flower one square, along with any rider. "
    + "If there's no room, it waits. Older flowers open first.",
  "Thin paper sinks after {Paper.thin.life} wet turns, and thick paper after {Paper.thick.life}.",
]

pub fn read_rules(edit app: App) {
  ui.dialog("rules", "How to play", width: :fixed(70), gap: 1, () => {
    for rule in rules { ui.text(rule) }
    close_keys(edit app)
  })
}

// A longer list scrolls.
const max_list_rows = 19

pub fn choose_basin(edit app: App, list: BasinList) {
  rows = list.rows.value
  title = "Basins · {app.scores.bests.turns_by_basin.size} of {fifteen.all.size} crossed"
  ui.dialog("basins", title, width: :fixed(48), gap: 1, () => {
    shown = min(rows.size, max_list_rows)
    selected = ui.list("list", rows.size, list.selected, height: :fixed(shown), index => {
      ui.label(describe(app, rows[index]))
    })

    app.dialog = :basins(BasinList { ..list, selected })
    if list.is_folder_unreadable { ui.label("Couldn't read the folder of your basins.") }
    if ui.is_pressed(:enter, help: "start") { app.pick(rows[selected]) }
    close_keys(edit app)
  })
}

fn describe(app: App, row: Row) -> Text {
  number = if row.built_in_index() is some(index) { "{index + 1}." } else { "" }
  (par, best) = if row.id is some(id) {
    (app.known_par(id), app.scores.bests.get(id))
  } else {
    (none, none)
  }

  target = if par is some(turns) { "par {turns}" } else { "" }
  score = match best {
    none => ""
    some(turns) => "best {turns}{if par == turns { " ★" } else { "" }}"
  }

  "{number.pad_start(4)} {row.title.pad_end(shelf.max_title_size)} {target.pad_end(6)}  {score}"
}

fn close_keys(edit app: App) {
  if keyboard.saw_escape(help: "back") { app.dialog = none }
  quitting.handle_key(edit app, help: "quit")
  ui.key_help()
}
