// The parts of a basin as they're painted or written. A draft may break any rule, and
// src/design.stet checks those. A crossing is played on their laid-out forms, which are Ground, Bud
// and Crease.
import ./flower { Bud, Crease, Paper }
import ./grid { Side, Square }
import ./pond { DryFlower, Pond }
import ./terrain { Ground, Terrain }
import ./water { Water }

// All that a square can be, other than a flower's saucer. `symbol` stands for it in a plan, and is
// its key in the workshop.
pub table Mark | symbol: Char | ground: Ground {
  water        | '.'          | :water
  stone        | '#'          | :stone
  reeds        | '%'          | :reeds
  leaf         | '>'          | :leaf
  beetle       | '@'          | :stone
}

pub data DraftCrease { side: Side, turns: Int }

// The creases go from the top down.
pub data DraftBud { name: Char, paper: Paper, creases: List<DraftCrease> }

pub type DraftTile = mark(Mark) | flower(DraftBud)

pub fn DraftTile.is_flower(self, name: Char) -> Bool { self is :flower(bud) and bud.name == name }

pub fn DraftTile.symbol(self) -> Char {
  match self {
    :mark(mark) => mark.symbol
    :flower(bud) => bud.name
  }
}

// Returns the start of a crossing. The tiles go row by row, and have to include the beetle.
pub fn lay_out(tiles: [DraftTile], width: Size) -> Pond {
  rows = tiles.chunks(width).map(row => row.map(tile => tile.ground()))
  var dry = List<DryFlower>()
  for place, tile in tiles {
    :flower(bud) = tile else continue
    dry.push(DryFlower { saucer: square_at(place, width), bud: Frozen.of(bud.folded()) })
  }

  dry.sort_by(flower => flower.bud.name)
  beetle = tiles.find(:mark(:beetle)) else panic("the beetle isn't on the map")
  Pond.new(Water.new(Frozen.of(Terrain { rows })), dry, square_at(beetle, width))
}

pub fn square_at(place: Size, width: Size) -> Square {
  Square { x: place % width, y: place / width }
}

fn DraftTile.ground(self) -> Ground {
  match self {
    :mark(mark) => mark.ground
    :flower(_) => :saucer
  }
}

// A side that's repeated makes a longer petal.
fn DraftBud.folded(self) -> Bud {
  var creases = List<Crease>()
  for crease in @creases {
    reach = creases.count(earlier => earlier.side == crease.side) + 1
    creases.push(Crease { side: crease.side, reach, turns: crease.turns })
  }

  Bud { name: @name, paper: @paper, creases }
}
