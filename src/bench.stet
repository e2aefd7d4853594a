// A design that's being worked on, and the edits that can be made at its cursor.
import ./basins
import ./design { Design, Flaw, Fold, Folding, Tile }
import ./flower { Paper }
import ./grid { Side, Square }

pub type Brush = water | stone | reeds | leaf | beetle | flower
pub type Refolding = change_paper | set_side(Side) | set_turns(Int) | remove_crease
pub type Edit = paint(Brush) | refold(Refolding)
pub type EditRefusal = flaw(Flaw) | covers_beetle | covers_leaf | no_flower | no_crease

type Place = Int where 0 <= it < basins.width * basins.height

// `crease` is the one that's chosen in the flower at the cursor. One past the last is a new one.
pub type Bench { pub readonly made: Design, place: Place, pub readonly crease: Size = 0 }

pub fn Bench.new(take made: Design) -> Bench {
  place = made.tiles.find(:beetle) else panic("a design has a beetle")
  Bench { made, place }
}

pub fn Bench.cursor(self) -> Square {
  Square { x: @place % basins.width, y: @place / basins.width }
}

// Returns the flower at the cursor.
pub fn Bench.flower(self) -> Folding? {
  if @made.tiles[@place] is :flower(folding) { folding } else { none }
}

// The cursor stops at the rim.
pub fn Bench.move_cursor(edit self, side: Side) {
  next = @cursor().next(side)
  if not (0 <= next.x < basins.width and 0 <= next.y < basins.height) { return }
  @place = next.y * basins.width + next.x
  @crease = 0
}

pub fn Bench.choose_next_crease(edit self) {
  folding = @flower() else fail EditRefusal.no_flower
  @crease = if @crease + 1 < folding.folds.size { @crease + 1 } else { 0 }
}

pub fn Bench.choose_new_crease(edit self) {
  folding = @flower() else fail EditRefusal.no_flower
  @crease = folding.folds.size
}

pub fn Bench.edited(self, change: Edit) -> Bench fails EditRefusal {
  var tiles = @made.tiles, crease = @crease
  match change {
    :paint(brush) => paint(edit tiles, @place, brush)
    :refold(refolding) => {
      var folding = @flower() else fail EditRefusal.no_flower
      refold(edit folding, crease, refolding)
      if refolding is :remove_crease and crease > 0 and crease == folding.folds.size { crease -= 1 }
      tiles[@place] = :flower(folding)
    }
  }

  made = Design.of(tiles) catch flaw { fail EditRefusal.flaw(flaw) }
  Bench { made, place: @place, crease: if made.tiles[@place] is :flower(_) { crease } else { 0 } }
}

fn paint(edit tiles: List<Tile>, place: Place, brush: Brush) {
  tile: Tile = match brush {
    :water => :water
    :stone => :stone
    :reeds => :reeds
    :leaf => :leaf
    :beetle => :beetle
    :flower => if tiles[place] is :flower(_) { return } else { :flower(new_flower(tiles)) }
  }

  if tiles[place] == tile { return }
  if tiles[place] is :beetle { fail EditRefusal.covers_beetle }
  if tiles[place] is :leaf { fail EditRefusal.covers_leaf }
  if tile is :beetle | :leaf and tiles.find(tile) is some(left) { tiles[left] = :stone }
  tiles[place] = tile
}

fn new_flower(tiles: [Tile]) -> Folding {
  name = design.letters.first_where(letter => not tiles.any(tile => tile.is_flower(letter)))
    else fail EditRefusal.flaw(:too_many_flowers)
  Folding { name, paper: :thin, folds: [Fold { side: :east, turns: Paper.thin.quickest }] }
}

fn refold(edit folding: Folding, crease: Size, refolding: Refolding) {
  is_new = crease >= folding.folds.size
  match refolding {
    :change_paper => {
      paper = if folding.paper is :thin { Paper.thick } else { Paper.thin }
      folding.paper = paper
      for edit fold in folding.folds {
        fold.turns = fold.turns.clamp(paper.quickest, paper.slowest)
      }
    }
    :set_side(side) if is_new => folding.folds.push(Fold { side, turns: folding.paper.quickest })
    :set_turns(_) | :remove_crease if is_new => fail EditRefusal.no_crease
    :set_side(side) => folding.folds[crease].side = side
    :set_turns(turns) => folding.folds[crease].turns = turns
    :remove_crease => _ = folding.folds.remove(crease)
  }
}
