// The boxes that open over the basin.
import extra/term_ui as ui
import ./app { App }
import ./basins
import ./flower { Paper }

pub fn show(edit app: App) {
  match app.dialog else return {
    :basins(selected) => choose_basin(edit app, selected)
    :rules => show_rules(edit app)
  }
}

const rules: List<Text> = [
  "Walk the beetle over stones and paper to the leaf ★. Each step or wait is one turn.",
  "Walk into a saucer to tip its flower. It lands two squares beyond, and gets its first wet turn.",
  "A card such as ←2 →1 →1 lists a flower's creases from the top down. Only the top one soaks. "
    + "After its number of wet turns it opens one square that way, and then the next one starts.",
  "An opening petal shoves a floating flower one square, along with any rider. "
    + "If there's no room, it waits. Older flowers open first.",
  "Thin paper sinks after {Paper.thin.life} wet turns, and thick paper after {Paper.thick.life}.",
]

fn show_rules(edit app: App) {
  ui.dialog("rules", "How to play", width: :fixed(70), gap: 1, () => {
    for rule in rules { ui.text(rule) }
    close_keys(edit app)
  })
}

fn choose_basin(edit app: App, selected: Size) {
  count = basins.all.size
  title = "Basins · {app.best.turns_by_basin.size} of {count} crossed"
  ui.dialog("basins", title, width: :fixed(46), gap: 1, () => {
    chosen = ui.list(
      "list",
      count,
      selected,
      height: :fixed(count),
      index => ui.label(basin_row(app, index)),
    )
    app.dialog = :basins(chosen)
    if ui.is_pressed(:enter, help: "start") { app.start_basin(chosen) }
    close_keys(edit app)
  })
}

fn basin_row(app: App, index: Size) -> Text {
  basin = basins.all[index]
  score = match app.best.get(:built_in(index)) {
    none => ""
    some(turns) => "best {turns}{if turns == basin.par { " ★" } else { "" }}"
  }

  number = "{index + 1}".pad_start(3)
  "{number}. {basin.title.pad_end(17)} par {basin.par}  {score}"
}

fn close_keys(edit app: App) {
  if ui.is_pressed(:escape, help: "back") { app.dialog = none }
  if ui.is_pressed(:char('q'), help: "quit") { ui.quit() }
  ui.key_help()
}
