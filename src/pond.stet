// One crossing in progress: the beetle, the dry flowers on their saucers, and the water.
import ./flower { Bud }
import ./grid { Side, Square }
import ./water { Event, Water }

// How many squares a tipped flower skims beyond its saucer.
const skim = 2

pub data DryFlower { saucer: Square, bud: Frozen<Bud> }
pub type Move = walk(Side) | wait
pub type Outcome = crossing | crossed | dunked
pub type Refusal = no_footing | no_room_to_land(Char) | is_over

pub type Pond {
  pub readonly water: Water,
  pub readonly dry: List<DryFlower>,
  pub readonly beetle: Square,
}

pub fn Pond.new(take water: Water, take dry: List<DryFlower>, beetle: Square) -> Pond {
  Pond { water, dry, beetle }
}

pub fn Pond.has_footing(self, square: Square) -> Bool {
  claim result
    == (@water.terrain.at(square) is :stone | :saucer | :leaf
      or any flower in @water.flowers { flower.lies_on(square.x, square.y) })

  @water.terrain.at(square).is_firm or @water.flower_at(square) is not none
}

pub fn Pond.outcome(self) -> Outcome {
  if @water.terrain.at(@beetle) is :leaf { return :crossed }
  if @has_footing(@beetle) { :crossing } else { :dunked }
}

// Returns where a flower would land if it were tipped toward this side, or none if it has no room.
pub fn Pond.landing(self, saucer: Square, side: Side) -> Square? {
  heart = saucer.toward(side, skim)
  if @water.is_clear(saucer.next(side)) and @water.is_clear(heart) { heart } else { none }
}

// A beetle that walks onto a saucer tips its flower off the far side.
fn Pond.walk(edit self, side: Side) {
  target = @beetle.next(side)
  if not @has_footing(target) { fail Refusal.no_footing }
  if @dry.find_where(flower => flower.saucer == target) is some(index) {
    heart = @landing(target, side) else fail Refusal.no_room_to_land(@dry[index].bud.name)
    @water.launch(@dry.remove(index).bud, heart)
  }

  @beetle = target
}

// Plays one turn, in which the beetle moves first and then the water does its work.
pub fn Pond.play(edit self, move: Move) -> List<Event> {
  // A move that's refused takes no time.
  claim if fails { self == old self }

  // The beetle can always wait, and can walk onto any footing that has no dry flower on it.
  claim if (old self).outcome() is :crossing {
    match move {
      :wait => succeeds
      :walk(side) => {
        target = (old @beetle).next(side)
        if (old self).has_footing(target) and (old @dry).all(flower => flower.saucer != target) {
          succeeds
        }
      }
    }
  }

  // A dry flower stays just as it is until the beetle walks onto its saucer.
  claim every flower in old @dry {
    @dry.has(flower) or (move is :walk(side) and flower.saucer == (old @beetle).next(side))
  }

  // Each move is exactly one wet turn, for every flower afloat and any that it has just tipped.
  claim if succeeds {
    every flower in @water.flowers {
      flower.turns_left > 0
        and (flower.is_on_first_turn()
          or any before in old @water.flowers { flower.is_a_turn_after(before) })
    }
  }

  claim if succeeds {
    every before in old @water.flowers {
      if before.turns_left > 1 {
        any flower in @water.flowers { flower.is_a_turn_after(before) }
      }
    }
  }

  // The beetle only gets wet by ending its move on a flower that had one turn left.
  claim if succeeds and @outcome() is :dunked {
    square = if move is :walk(side) { (old @beetle).next(side) } else { old @beetle }
    any flower in old @water.flowers {
      flower.turns_left <= 1 and flower.lies_on(square.x, square.y)
    }
  }

  if @outcome() is not :crossing { fail Refusal.is_over }
  spec afloat = @water.flowers
  if move is :walk(side) { @walk(side) }
  prove every flower in @water.flowers {
    afloat.has(flower)
      or (flower.opened == 0 and flower.soaked == 0 and flower.turns_left == flower.bud.paper.life)
  }

  @water.pass_turn(edit @beetle)
}
