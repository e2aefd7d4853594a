// What follows from `Pond.allows` and `Pond.follows_move`. These would catch a mistake in those
// rules themselves. `stepped` is the pond between the beetle's move and the water's turn.
part of pond

// The beetle can always wait, and can walk onto any footing that has no dry flower on it.
pub proof fn the_beetle_is_never_held_back(pond: Pond, move: Move) {
  claim if pond.outcome() is :crossing {
    match move {
      :wait => pond.allows(move)
      :walk(side) => {
        target = pond.beetle.next(side)
        if pond.has_footing(target) and pond.dry.all(flower => flower.saucer != target) {
          pond.allows(move)
        }
      }
    }
  }
}

// A dry flower stays just as it is until the beetle walks onto its saucer.
pub proof fn dry_flowers_wait(before: Pond, move: Move, stepped: Pond, after: Pond) {
  require after.follows_move_via(before, move, stepped)

  claim every flower in before.dry {
    after.dry.has(flower) or (move is :walk(side) and flower.saucer == before.beetle.next(side))
  }
}

// Each move is exactly one wet turn, for every flower afloat and any that it has just tipped.
pub proof fn a_move_is_one_wet_turn(before: Pond, move: Move, stepped: Pond, after: Pond) {
  require after.follows_move_via(before, move, stepped)

  claim every flower in after.water.flowers {
    flower.turns_left > 0
      and (flower.is_on_first_turn()
        or any was in before.water.flowers { flower.is_a_turn_after(was) })
  }

  claim every was in before.water.flowers {
    if was.turns_left > 1 {
      any flower in after.water.flowers { flower.is_a_turn_after(was) }
    }
  }

  water.only_the_waterlogged_sink(stepped.water, stepped.beetle, after.water, after.beetle)
}

// The beetle only moves onto footing, and only gets wet if that was a flower with one turn left.
pub proof fn only_sinking_dunks(before: Pond, move: Move, stepped: Pond, after: Pond) {
  require before.allows(move) and after.follows_move_via(before, move, stepped)

  claim {
    square = if move is :walk(side) { before.beetle.next(side) } else { before.beetle }
    before.outcome() is :crossing
      and before.has_footing(square)
      and if after.outcome() is :dunked {
        any flower in before.water.flowers {
          flower.turns_left <= 1 and flower.lies_on(square.x, square.y)
        }
      }
  }

  water.the_rider_keeps_its_place(stepped.water, stepped.beetle, after.water, after.beetle)
}

// The beetle ends up where it stepped, or in that same place on a flower that has been pushed.
pub proof fn the_beetle_keeps_its_place(before: Pond, move: Move, stepped: Pond, after: Pond) {
  require after.follows_move_via(before, move, stepped)

  claim {
    square = if move is :walk(side) { before.beetle.next(side) } else { before.beetle }
    (after.water.terrain.at(square) is :water or after.beetle == square)
      and every was in before.water.flowers {
        if was.turns_left > 1 and was.lies_on(square.x, square.y) {
          any flower in after.water.flowers {
            flower.is_a_turn_after(was)
              and after.beetle.x - flower.heart.x == square.x - was.heart.x
              and after.beetle.y - flower.heart.y == square.y - was.heart.y
          }
        }
      }
  }

  water.the_rider_keeps_its_place(stepped.water, stepped.beetle, after.water, after.beetle)
}

// The flower from the beetle's saucer is afloat, two squares beyond it unless a petal was due.
pub proof fn a_tipped_flower_lands(before: Pond, side: Side, stepped: Pond, after: Pond) {
  require after.follows_move_via(before, :walk(side), stepped)

  claim {
    saucer = before.beetle.next(side)
    if before.dry.first_where(flower => flower.saucer == saucer) is some(tipped) {
      any flower in after.water.flowers {
        flower.bud == tipped.bud
          and flower.is_on_first_turn()
          and (flower.heart.is_beyond(saucer, side, 2)
            or any was in before.water.flowers { was.is_due() })
      }
    }
  }

  water.only_petals_push(stepped.water, stepped.beetle, after.water, after.beetle)
}
