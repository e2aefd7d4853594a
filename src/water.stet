// The flowers that are afloat, and what a turn does to them: soaking, opening, shoving and sinking.
part water_proofs

import ./flower { Bud, Flower }
import ./grid { Side, Square }
import ./terrain { Terrain }

// What happened to a flower, which is given by its name.
pub type Event =
  | opened(Char, Side)
  | shoved(by: Char, moved: Char, Side)
  | waited(Char, Side)
  | sank(Char, heart: Square)

// The flowers are in the order of their launches, which is the order in which they open.
pub type Water { pub readonly terrain: Frozen<Terrain>, pub readonly flowers: List<Flower> }
  // Paper never leaves the water.
  claim every flower in @flowers {
    every x: Int, y: Int {
      if flower.lies_on(x, y) { @terrain.has_water(x, y) }
    }
  }
  // Paper never lies on other paper.
  claim every i in 0..@flowers.size, j in 0..@flowers.size, x: Int, y: Int {
    if @flowers[i].lies_on(x, y) and @flowers[j].lies_on(x, y) { i == j }
  }

pub fn Water.new(take terrain: Frozen<Terrain>) -> Water { Water { terrain, flowers: [] } }

pub fn Water.flower_at(self, square: Square) -> Int? {
  @flowers.find_where(flower => flower.covers(square))
}

pub fn Water.is_clear(self, square: Square) -> Bool {
  @terrain.at(square) is :water and @flower_at(square) is none
}

pub fn Water.launch(edit self, take bud: Frozen<Bud>, heart: Square) {
  proved require @is_clear(heart)

  @flowers.push(Flower.new(bud, heart))
}

// Says whether a flower could move one square, and be on water that no other flower is on.
spec fn Water.can_move(self, index: Int, side: Side) -> Bool {
  every x: Int, y: Int {
    if @flowers[index].lies_on(x - side.dx, y - side.dy) {
      @terrain.has_water(x, y)
        and every other in 0..@flowers.size { other == index or not @flowers[other].lies_on(x, y) }
    }
  }
}

fn Water.has_room(self, index: Int, side: Side) -> Bool {
  require 0 <= index < @flowers.size
  claim result == @can_move(index, side)

  @flowers[index].all_squares(square => {
    ahead = square.next(side)
    @is_clear(ahead) or @flowers[index].covers(ahead)
  })
}

// Says whether a flower's top crease would land on water, and whether any flower in its way has
// room to move.
pub spec fn Water.has_room_to_open(self, index: Int) -> Bool {
  flower = @flowers[index]
  if flower.opened >= flower.bud.creases.size { return false }
  top = flower.bud.creases[flower.opened]
  every x: Int, y: Int {
    if top.lands_on(flower.heart, x, y) {
      @terrain.has_water(x, y) and every other in 0..@flowers.size {
        if @flowers[other].lies_on(x, y) { @can_move(other, top.side) }
      }
    }
  }
}

// Says whether a flower's top crease is soaked through, and has room.
spec fn Water.can_open(self, index: Int) -> Bool {
  flower = @flowers[index]
  flower.opened < flower.bud.creases.size
    and flower.soaked >= flower.bud.creases[flower.opened].turns
    and @has_room_to_open(index)
}

// Says whether the flower at `other` is on the square that this flower's top crease opens onto.
spec fn Water.is_in_the_way(self, index: Int, other: Int) -> Bool {
  flower = @flowers[index]
  flower.opened < flower.bud.creases.size and any x: Int, y: Int {
    flower.bud.creases[flower.opened].lands_on(flower.heart, x, y) and @flowers[other].lies_on(x, y)
  }
}

// Says whether the rider has kept its place on any flower that it was on before, and has stayed put
// if it was ashore.
spec fn Water.carries(self, rider: Square, before: Water, start: Square) -> Bool {
  @flowers.size == before.flowers.size
    and (before.terrain.has_water(start.x, start.y) or rider == start)
    and every i, flower in before.flowers {
      if flower.lies_on(start.x, start.y) {
        @flowers[i].lies_on(rider.x, rider.y)
          and rider.x - @flowers[i].heart.x == start.x - flower.heart.x
          and rider.y - @flowers[i].heart.y == start.y - flower.heart.y
      }
    }
}

// Says whether this is `before` once the flower at `index` has had its chance to open.
spec fn Water.follows_chance(self, before: Water, index: Int) -> Bool {
  if not (0 <= index < before.flowers.size and @flowers.size == before.flowers.size) {
    return false
  }

  opens = before.can_open(index)
  pusher = before.flowers[index]
  @terrain == before.terrain and every i, was in before.flowers {
    flower = @flowers[i]
    flower.bud == was.bud
      and flower.turns_left == was.turns_left
      and if opens and i == index {
        flower.opened == was.opened + 1 and flower.soaked == 0
      } else {
        flower.opened == was.opened and flower.soaked == was.soaked
      }
      and if opens and before.is_in_the_way(index, i) {
        side = pusher.bud.creases[pusher.opened].side
        flower.heart.x == was.heart.x + side.dx and flower.heart.y == was.heart.y + side.dy
      } else {
        flower.heart == was.heart
      }
  }
}

// Says whether this is `start` once every flower has soaked, and the `count` oldest have had their
// chances in order.
spec fn Water.follows_chances(self, start: Water, count: Int) -> Bool {
  if count <= 0 {
    return @terrain == start.terrain
      and @flowers.size == start.flowers.size
      and every i, was in start.flowers {
        @flowers[i].is_a_turn_after(was)
          and @flowers[i].opened == was.opened
          and @flowers[i].heart == was.heart
      }
  }

  any before: Water {
    before.follows_chances(start, count - 1) and @follows_chance(before, count - 1)
  }
}

// Says whether this is `before` a whole turn later, with the rider carried from `start`.
pub spec fn Water.follows_turn(self, rider: Square, before: Water, start: Square) -> Bool {
  @terrain == before.terrain and any unsunk: Water {
    unsunk.follows_chances(before, before.flowers.size)
      and unsunk.carries(rider, before, start)
      and @flowers == unsunk.flowers.filter(flower => flower.turns_left > 0)
  }
}

// Opens a flower's top crease if it's ready and has room. `rider` moves with any flower under it.
fn Water.unfold(edit self, index: Int, edit rider: Square) -> Event? {
  require 0 <= index < @flowers.size
  claim @follows_chance(old self, index) and @carries(rider, old self, old rider)

  // `carries` says nothing of a rider who's on open water.
  claim (old self).can_open(index) or rider == old rider

  if not @flowers[index].is_ready() { return none }
  name = @flowers[index].name()
  crease = try @flowers[index].top_crease()
  target = crease.square(@flowers[index].heart)
  if @is_clear(target) {
    @flowers[index].open_top_crease()
    return :opened(name, crease.side)
  }

  neighbor = @flower_at(target) else return :waited(name, crease.side)
  if not @has_room(neighbor, crease.side) { return :waited(name, crease.side) }
  if @flowers[neighbor].covers(rider) { rider = rider.next(crease.side) }
  @flowers[neighbor].drift(crease.side)
  @flowers[index].open_top_crease()
  :shoved(name, @flowers[neighbor].name(), crease.side)
}

fn Water.soak_and_unfold(edit self, edit rider: Square) -> List<Event> {
  claim @terrain == old @terrain and @carries(rider, old self, old rider)
  claim every i, before in old @flowers { @flowers[i].is_a_turn_after(before) }
  claim @follows_chances(old self, @flowers.size)

  var events = List<Event>()
  for edit flower in @flowers { flower.soak() }
  for index in 0..@flowers.size {
    // The rider keeps its place through every push.
    invariant @terrain == old @terrain and @carries(rider, old self, old rider)

    // The flowers that are still to have their chances haven't opened in this turn.
    invariant every i, before in old @flowers {
      @flowers[i].is_a_turn_after(before) and (i < index or @flowers[i].opened == before.opened)
    }

    // The flowers before `index` have had their chances, in order.
    invariant @follows_chances(old self, index)

    spec waiting = self
    if @unfold(index, edit rider) is some(event) { events.push(event) }

    // This is the `before` that `follows_chances` asks for, which is slow to search for.
    prove waiting.follows_chances(old self, index) and @follows_chance(waiting, index)
  }

  events
}

// Every flower soaks, then each opens a crease if it can, and last the waterlogged ones sink.
pub fn Water.pass_turn(edit self, edit rider: Square) -> List<Event> {
  // This is the whole rule. src/water_proofs.stet checks it against what a player would expect.
  claim @follows_turn(rider, old self, old rider)

  var events = @soak_and_unfold(edit rider)
  for flower in @flowers {
    if flower.turns_left <= 0 { events.push(:sank(flower.name(), flower.heart)) }
  }

  @flowers.retain(flower => flower.turns_left > 0)
  events
}
