// The parts of a basin as they're painted or written. A draft may break any rule, and
// src/design.stet checks those. A crossing is played on their laid-out forms, which are Ground, Bud
// and Crease.
import ./flower { Paper }
import ./grid { Side }

// All that a square can be, other than a flower's saucer. `symbol` stands for it in a plan, and is
// its key in the workshop.
pub table Mark | symbol: Char {
  water        | '.'
  stone        | '#'
  reeds        | '%'
  leaf         | '>'
  beetle       | '@'
}

pub data DraftCrease { side: Side, turns: Int }

// The creases go from the top down.
pub data DraftBud { name: Char, paper: Paper, creases: List<DraftCrease> }

pub type DraftTile = mark(Mark) | flower(DraftBud)

pub fn DraftTile.is_flower(self, name: Char) -> Bool { self is :flower(bud) and bud.name == name }

pub fn DraftTile.symbol(self) -> Char {
  match self {
    :mark(mark) => mark.symbol
    :flower(bud) => bud.name
  }
}
