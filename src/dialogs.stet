// The dialogs that open over a crossing: the rules, and the list of basins.
import extra/term_ui as ui
import ./app { App }
import ./fifteen
import ./flower { Paper }
import ./keyboard
import ./quitting
import ./shelf { Listed }

const rules: List<Text> = [
  "Walk the beetle over stones and paper to the leaf ★. Each step or wait is one turn.",
  "Walk into a saucer to tip its flower. It lands two squares beyond, and gets its first wet turn.",
  "A card such as ←2 →1 →1 lists a flower's creases from the top down. Only the top one soaks. "
    + "After its number of wet turns it opens one square that way, and then the next one starts.",
  "An opening petal shoves a floating flower one square, along with any rider. "
    + "If there's no room, it waits. Older flowers open first.",
  "Thin paper sinks after {Paper.thin.life} wet turns, and thick paper after {Paper.thick.life}.",
]

pub fn read_rules(edit app: App) {
  ui.dialog("rules", "How to play", width: :fixed(70), gap: 1, () => {
    for rule in rules { ui.text(rule) }
    close_keys(edit app)
  })
}

// A longer list scrolls.
const max_list_rows = 19

pub fn choose_basin(edit app: App, own: Frozen<List<Listed>>?, selected: Size) {
  listed = own else Frozen.of(List<Listed>())
  built_in = fifteen.all.size
  count = built_in + listed.value.size
  title = "Basins · {app.scores.bests.turns_by_basin.size} of {built_in} crossed"
  ui.dialog("basins", title, width: :fixed(48), gap: 1, () => {
    chosen = ui.list("list", count, selected, height: :fixed(min(count, max_list_rows)), index => {
      ui.label(
        if index < built_in {
          built_in_row(app, index)
        } else {
          own_row(app, listed.value[index - built_in])
        }
      )
    })

    app.dialog = :basins(own, chosen)
    if own is none { ui.label("Couldn't read the folder of your basins.") }
    if ui.is_pressed(:enter, help: "start") {
      if chosen < built_in {
        app.start_basin(chosen)
      } else {
        app.pick_own(listed.value[chosen - built_in].title)
      }
    }

    close_keys(edit app)
  })
}

fn built_in_row(app: App, index: Size) -> Text {
  basin = fifteen.all[index]
  basin_row("{index + 1}.", basin.title, basin.par, app.scores.bests.get(:built_in(index)))
}

fn own_row(app: App, listed: Listed) -> Text {
  plan = listed.plan else return basin_row("", listed.title, none, none)
  basin_row("", listed.title, app.pars.get(plan), app.scores.bests.get(:own(plan)))
}

fn basin_row(number: Str, title: Str, par: Int?, best: Size?) -> Text {
  target = if par is some(turns) { "par {turns}" } else { "" }
  score = match best {
    none => ""
    some(turns) => "best {turns}{if par == turns { " ★" } else { "" }}"
  }

  "{number.pad_start(4)} {title.pad_end(17)} {target.pad_end(6)}  {score}"
}

fn close_keys(edit app: App) {
  if keyboard.saw_escape(help: "back") { app.dialog = none }
  quitting.handle_key(edit app, help: "quit")
  ui.key_help()
}
