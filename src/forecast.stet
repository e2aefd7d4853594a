// Where paper is going to lie if nothing pushes it, so that the player needn't count squares.
import ./flower { Flower }
import ./grid { Side, Square }
import ./palette { Tint }
import ./pond { Pond }

pub type Part = heart(Char) | crease(Side, turns: Int, is_soaking: Bool)
pub data Forecast { square: Square, tint: Tint, part: Part }

// Covers each flower that the beetle could tip with its next step, and then each one afloat.
// The creases that are soaking come last, so that their labels are drawn on top of the others.
pub fn all(pond: Pond) -> List<Forecast> {
  var forecasts = List<Forecast>()
  for side in Side.all {
    dry = pond.dry.first_where(flower => flower.saucer == pond.beetle.next(side)) else continue
    heart = pond.landing(dry.saucer, side) else continue
    forecasts.push(Forecast {
      square: heart,
      tint: palette.paper(dry.bud.value),
      part: :heart(dry.bud.name),
    })

    forecasts += folded_creases(Flower.new(dry.bud, heart), is_wet: false)
  }

  for flower in pond.water.flowers { forecasts += folded_creases(flower, is_wet: true) }
  forecasts.sort_by(expected => expected.part is :crease(_, _, true))
  forecasts
}

fn folded_creases(flower: Flower, is_wet: Bool) -> List<Forecast> {
  var forecasts = List<Forecast>()
  for index in flower.opened..flower.bud.creases.size {
    crease = flower.bud.creases[index]
    forecasts.push(Forecast {
      square: crease.square(flower.heart),
      tint: palette.paper(flower.bud.value),
      part: :crease(crease.side, flower.turns_needed(index), is_wet and index == flower.opened),
    })
  }

  forecasts
}
