// What follows from `Water.follows_turn`. These would catch a mistake in that rule itself.
part of water

// The flowers that are left are just those with more than a turn to go, each one turn further on.
pub proof fn only_the_waterlogged_sink(before: Water, start: Square, after: Water, rider: Square) {
  require after.follows_turn(rider, before, start)

  claim every flower in after.flowers {
    flower.turns_left > 0 and any was in before.flowers { flower.is_a_turn_after(was) }
  }

  claim every was in before.flowers {
    if was.turns_left > 1 {
      any flower in after.flowers { flower.is_a_turn_after(was) }
    }
  }

  pushes_so_far(before, before.flowers.size)
}

// The rider is never shoved from its place on a flower, or off the shore.
pub proof fn the_rider_keeps_its_place(before: Water, start: Square, after: Water, rider: Square) {
  require after.follows_turn(rider, before, start)

  claim every was in before.flowers {
    if was.turns_left > 1 and was.lies_on(start.x, start.y) {
      any flower in after.flowers {
        flower.is_a_turn_after(was)
          and flower.lies_on(rider.x, rider.y)
          and rider.x - flower.heart.x == start.x - was.heart.x
          and rider.y - flower.heart.y == start.y - was.heart.y
      }
    }
  }

  claim after.terrain.has_water(start.x, start.y) or rider == start

  pushes_so_far(before, before.flowers.size)
}

// Says whether a flower other than the one at `index` is due to open toward this side.
pub spec fn Water.has_pusher(self, index: Int, side: Side) -> Bool {
  any i, flower in @flowers {
    i != index and flower.is_due() and flower.bud.creases[flower.opened].side == side
  }
}

// Says whether petals that are due could push the flower at `index` as far as this square.
pub spec fn Water.could_push_to(self, index: Int, heart: Square) -> Bool {
  start = @flowers[index].heart
  (heart.y >= start.y or @has_pusher(index, :north))
    and (heart.x <= start.x or @has_pusher(index, :east))
    and (heart.y <= start.y or @has_pusher(index, :south))
    and (heart.x >= start.x or @has_pusher(index, :west))
}

// A flower never drifts by itself, or against the petals that open.
pub proof fn only_petals_push(before: Water, start: Square, after: Water, rider: Square) {
  require after.follows_turn(rider, before, start)

  claim every i, was in before.flowers {
    if was.turns_left > 1 {
      any flower in after.flowers {
        flower.is_a_turn_after(was) and before.could_push_to(i, flower.heart)
      }
    }
  }

  pushes_so_far(before, before.flowers.size)
}

proof fn pushes_so_far(start: Water, count: Int) {
  claim every water: Water {
    if water.follows_chances(start, count) {
      water.flowers.size == start.flowers.size and every i, was in start.flowers {
        water.flowers[i].is_a_turn_after(was)
          and start.could_push_to(i, water.flowers[i].heart)
          and (i < count or water.flowers[i].opened == was.opened)
      }
    }
  }

  if count > 0 { pushes_so_far(start, count - 1) }
}

// Says whether no flower that's older than the one at `index` is due to open and has room to.
pub spec fn Water.is_first_in_line(self, index: Int) -> Bool {
  every i in 0..index { not (@flowers[i].is_due() and @has_room_to_open(i)) }
}

// Unless an older flower's petal goes first, a crease opens exactly if it's due and has room.
pub proof fn creases_open_on_time(before: Water, start: Square, after: Water, rider: Square) {
  require after.follows_turn(rider, before, start)

  claim every i, was in before.flowers {
    if was.turns_left > 1 and before.is_first_in_line(i) {
      any flower in after.flowers {
        flower.is_a_turn_after(was)
          and (flower.opened > was.opened) == (was.is_due() and before.has_room_to_open(i))
      }
    }
  }

  pushes_so_far(before, before.flowers.size)
  prove every i, was in before.flowers, water: Water {
    if before.is_first_in_line(i) and water.follows_chances(before, before.flowers.size) {
      (water.flowers[i].opened > was.opened) == (was.is_due() and before.has_room_to_open(i))
    }
  } by {
    openings_so_far(before, i, before.flowers.size)
  }
}

// Says whether all of the paper lies just where it did at the `start`.
spec fn Water.lies_as(self, start: Water) -> Bool {
  @terrain == start.terrain
    and @flowers.size == start.flowers.size
    and every i, was in start.flowers {
      @flowers[i].bud == was.bud
        and @flowers[i].opened == was.opened
        and @flowers[i].heart == was.heart
    }
}

proof fn room_is_the_same(water: Water, start: Water, index: Int) {
  require water.lies_as(start) and 0 <= index < start.flowers.size

  claim water.has_room_to_open(index) == start.has_room_to_open(index)

  prove every i, was in start.flowers, x: Int, y: Int {
    water.flowers[i].lies_on(x, y) == was.lies_on(x, y)
  }

  prove every i in 0..start.flowers.size, side: Side {
    water.can_move(i, side) == start.can_move(i, side)
  }
}

proof fn openings_so_far(start: Water, index: Int, count: Int) {
  require 0 <= index < start.flowers.size and start.is_first_in_line(index)

  claim every water: Water {
    if water.follows_chances(start, count) {
      was = start.flowers[index]
      if count <= index {
        water.lies_as(start)
      } else {
        water.flowers.size == start.flowers.size
          and (water.flowers[index].opened > was.opened)
            == (was.is_due() and start.has_room_to_open(index))
      }
    }
  }

  if count <= 0 { return }
  last = count - 1
  openings_so_far(start, index, last)
  pushes_so_far(start, last)
  prove every water: Water {
    if last <= index and water.follows_chances(start, last) {
      water.can_open(last) == (start.flowers[last].is_due() and start.has_room_to_open(last))
    }
  } by {
    room_is_the_same(water, start, last)
  }
}

// The rule leaves nothing open.
pub proof fn a_turn_has_one_outcome(
  before: Water,
  start: Square,
  one: Water,
  other: Water,
  rider: Square,
  other_rider: Square,
) {
  require one.follows_turn(rider, before, start) and other.follows_turn(other_rider, before, start)

  claim one == other

  one_outcome_so_far(before, before.flowers.size)
}

proof fn one_outcome_so_far(start: Water, count: Int) {
  claim every one: Water, other: Water {
    if one.follows_chances(start, count) and other.follows_chances(start, count) { one == other }
  }

  if count > 0 { one_outcome_so_far(start, count - 1) }
}
