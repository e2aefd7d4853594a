// One crossing in progress: the beetle, the dry flowers on their saucers, and the water.
part pond_proofs

import ./flower { Bud }
import ./grid { Side, Square }
import ./water { Event, Water }

// How many squares a tipped flower skims beyond its saucer.
const skim = 2

pub data DryFlower { saucer: Square, bud: Frozen<Bud> }
pub type Move = walk(Side) | wait
pub type Outcome = crossing | crossed | dunked
pub type MoveRefusal = no_footing | no_room_to_land(Char) | is_over

pub type Pond {
  pub readonly water: Water,
  pub readonly dry: List<DryFlower>,
  pub readonly beetle: Square,
}

pub fn Pond.new(take water: Water, take dry: List<DryFlower>, beetle: Square) -> Pond {
  Pond { water, dry, beetle }
}

pub fn Pond.has_footing(self, square: Square) -> Bool {
  claim result
    == (@water.terrain.at(square) is :stone | :saucer | :leaf
      or any flower in @water.flowers { flower.lies_on(square.x, square.y) })

  @water.terrain.at(square).is_firm or @water.flower_at(square) is not none
}

pub fn Pond.outcome(self) -> Outcome {
  claim (result is :crossed) == (@water.terrain.at(@beetle) is :leaf)
  claim (result is :dunked) == not @has_footing(@beetle)

  if @water.terrain.at(@beetle) is :leaf { return :crossed }
  if @has_footing(@beetle) { :crossing } else { :dunked }
}

// Returns where a flower would land if it were tipped toward this side, or none if it has no room.
pub fn Pond.landing(self, saucer: Square, side: Side) -> Square? {
  heart = saucer.toward(side, skim)
  if @water.is_clear(saucer.next(side)) and @water.is_clear(heart) { heart } else { none }
}

spec fn Pond.has_clear_water(self, x: Int, y: Int) -> Bool {
  @water.terrain.has_water(x, y) and every flower in @water.flowers { not flower.lies_on(x, y) }
}

// Says whether the beetle can wait, or has footing to walk onto and room for any flower that it
// tips.
pub spec fn Pond.allows(self, move: Move) -> Bool {
  if @outcome() is not :crossing { return false }
  :walk(side) = move else return true
  any target: Square {
    target.is_beyond(@beetle, side, 1) and @has_footing(target) and every flower in @dry {
      if flower.saucer == target {
        @has_clear_water(target.x + side.dx, target.y + side.dy)
          and @has_clear_water(target.x + 2 * side.dx, target.y + 2 * side.dy)
      }
    }
  }
}

// Says whether this is `before` once the beetle has moved, but before the water has done anything.
spec fn Pond.follows_step(self, before: Pond, move: Move) -> Bool {
  :walk(side) = move else return self == before
  if not @beetle.is_beyond(before.beetle, side, 1) { return false }
  index = before.dry.find_where(flower => flower.saucer == @beetle)
    else return @dry == before.dry and @water == before.water

  tipped = @water.flowers.last() else return false
  @dry == before.dry.without(index)
    and @water.terrain == before.water.terrain
    and @water.flowers == before.water.flowers + [tipped]
    and tipped.bud == before.dry[index].bud
    and tipped.heart.is_beyond(@beetle, side, 2)
    and tipped.opened == 0
    and tipped.soaked == 0
    and tipped.turns_left == tipped.bud.paper.life
}

// Says whether the move led from `before` to `stepped`, and the water's turn from there to this.
spec fn Pond.follows_move_via(self, before: Pond, move: Move, stepped: Pond) -> Bool {
  stepped.follows_step(before, move)
    and @dry == stepped.dry
    and @water.follows_turn(@beetle, stepped.water, stepped.beetle)
}

// Says whether this is `before` once the beetle has moved, and the water has had its turn.
pub spec fn Pond.follows_move(self, before: Pond, move: Move) -> Bool {
  any stepped: Pond { @follows_move_via(before, move, stepped) }
}

// A beetle that walks onto a saucer tips its flower off the far side.
fn Pond.walk(edit self, side: Side) {
  target = @beetle.next(side)
  if not @has_footing(target) { fail MoveRefusal.no_footing }
  if @dry.find_where(flower => flower.saucer == target) is some(index) {
    heart = @landing(target, side) else fail MoveRefusal.no_room_to_land(@dry[index].bud.name)
    @water.launch(@dry.remove(index).bud, heart)
  }

  @beetle = target
}

// Plays one turn, in which the beetle moves first and then the water does its work.
pub fn Pond.play(edit self, move: Move) -> List<Event> {
  // This is the whole rule. src/pond_proofs.stet checks it against what a player would expect.
  claim succeeds == (old self).allows(move)
  claim if succeeds { @follows_move(old self, move) }
  claim if fails { self == old self }

  if @outcome() is not :crossing { fail MoveRefusal.is_over }
  if move is :walk(side) { @walk(side) }
  spec stepped = self
  prove stepped.follows_step(old self, move)
  @water.pass_turn(edit @beetle)
}
