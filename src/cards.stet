// The cards beside the basin, which give each flower's paper, its life and its folds in order.
import extra/term_ui as ui
import extra/tui { Run }
import ./flower { Bud, Crease, Flower }
import ./palette
import ./pond { Pond }

// The cards keep the order that they have at the `start`, and stay when their flowers have sunk.
// `chosen` is a flower's name and the index of a crease to underline, or of the place for a new
// one.
pub fn show(start: Pond, pond: Pond, chosen: (Char, Size)? = none) {
  for dry in start.dry {
    bud = dry.bud.value
    if pond.dry.has(dry) {
      card(
        bud,
        "lasts {bud.paper.life}",
        bud.creases.map(crease => plain_fold(crease, crease.turns)),
      )
    } else if pond.water.flowers.first_where(flower => flower.name() == bud.name) is some(flower) {
      card(bud, "sinks in {flower.turns_left}", wet_folds(flower))
    } else {
      card(bud, "sunk", bud.creases.map(crease => spent_fold(crease)))
    }

    ui.label(
      if chosen is some((name, index)) and name == bud.name { underline(bud, index) } else { "" }
    )
  }
}

fn card(bud: Bud, state: Str, folds: List<Run>) {
  badge = Run { text: " {bud.name} ", style: palette.ink.on(palette.paper(bud), bold: true) }
  ui.styled_text([badge, Run { text: " {bud.paper.name.pad_end(5)} {state}" }], wraps: false)
  var row: List<Run> = [Run { text: "   " }]
  for fold in folds { row += [Run { text: " " }, fold] }
  ui.styled_text(row, wraps: false)
}

fn underline(bud: Bud, index: Size) -> Text {
  " ".repeat(4 + 3 * index) + if index < bud.creases.size { "▔▔" } else { "+" }
}

fn plain_fold(crease: Crease, turns: Int) -> Run { Run { text: "{crease.side.arrow}{turns}" } }

fn spent_fold(crease: Crease) -> Run {
  Run { text: "{crease.side.arrow}·", style: palette.muted.on(palette.slate) }
}

fn wet_folds(flower: Flower) -> List<Run> {
  var folds = List<Run>()
  for index, crease in flower.bud.creases {
    if index < flower.opened {
      folds.push(spent_fold(crease))
    } else {
      var fold = plain_fold(crease, flower.turns_needed(index))
      if index == flower.opened {
        fold.style = palette.soaking(palette.paper(flower.bud.value))
      }

      folds.push(fold)
    }
  }

  folds
}
