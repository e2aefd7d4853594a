// A design that's being worked on, and the edits that can be made at its cursor.
import ./design { Design, Flaw }
import ./draft { DraftBud, DraftCrease, DraftTile, Mark }
import ./flower { Paper }
import ./grid { Side, Square }

pub type Refolding = change_paper | set_side(Side) | set_turns(Int) | remove_crease
pub type Edit = paint(Mark) | add_flower | refold(Refolding)
pub type EditRefusal = flaw(Flaw) | covers_beetle | covers_leaf | no_flower | no_crease

type Place = Int where 0 <= it < design.width * design.height

// `crease` is the one that's chosen in the flower at the cursor. One past the last is a new one.
pub type Bench { pub readonly made: Design, place: Place, pub readonly crease: Size = 0 }

pub fn Bench.new(take made: Design) -> Bench {
  place = made.tiles.find(:mark(:beetle)) else panic("a design has a beetle")
  Bench { made, place }
}

pub fn Bench.cursor(self) -> Square { draft.square_at(@place, design.width) }

// Returns the flower at the cursor.
pub fn Bench.flower(self) -> DraftBud? {
  if @made.tiles[@place] is :flower(bud) { bud } else { none }
}

// The cursor stops at the rim.
pub fn Bench.move_cursor(edit self, side: Side) {
  next = @cursor().next(side)
  if not (0 <= next.x < design.width and 0 <= next.y < design.height) { return }
  @place = next.y * design.width + next.x
  @crease = 0
}

pub fn Bench.choose_next_crease(edit self) {
  bud = @flower() else fail EditRefusal.no_flower
  @crease = if @crease + 1 < bud.creases.size { @crease + 1 } else { 0 }
}

pub fn Bench.choose_new_crease(edit self) {
  bud = @flower() else fail EditRefusal.no_flower
  @crease = bud.creases.size
}

pub fn Bench.edited(self, change: Edit) -> Bench fails EditRefusal {
  var tiles = @made.tiles, crease = @crease
  match change {
    :paint(mark) => put(edit tiles, @place, :mark(mark))
    :add_flower => if @flower() is none { put(edit tiles, @place, :flower(new_flower(tiles))) }
    :refold(refolding) => {
      var bud = @flower() else fail EditRefusal.no_flower
      refold(edit bud, crease, refolding)
      if refolding is :remove_crease and crease > 0 and crease == bud.creases.size { crease -= 1 }
      tiles[@place] = :flower(bud)
    }
  }

  made = Design.of(tiles) catch flaw { fail EditRefusal.flaw(flaw) }
  Bench { made, place: @place, crease: if made.tiles[@place] is :flower(_) { crease } else { 0 } }
}

fn put(edit tiles: List<DraftTile>, place: Place, take tile: DraftTile) {
  if tiles[place] == tile { return }
  if tiles[place] is :mark(:beetle) { fail EditRefusal.covers_beetle }
  if tiles[place] is :mark(:leaf) { fail EditRefusal.covers_leaf }
  if tile is :mark(:beetle | :leaf) and tiles.find(tile) is some(left) {
    tiles[left] = :mark(:stone)
  }

  tiles[place] = tile
}

fn new_flower(tiles: [DraftTile]) -> DraftBud {
  name = design.letters.first_where(letter => not tiles.any(tile => tile.is_flower(letter)))
    else fail EditRefusal.flaw(:too_many_flowers)
  DraftBud {
    name,
    paper: :thin,
    creases: [DraftCrease { side: :east, turns: Paper.thin.quickest }],
  }
}

fn refold(edit bud: DraftBud, chosen: Size, refolding: Refolding) {
  is_new = chosen >= bud.creases.size
  match refolding {
    :change_paper => {
      paper = if bud.paper is :thin { Paper.thick } else { Paper.thin }
      bud.paper = paper
      for edit crease in bud.creases {
        crease.turns = crease.turns.clamp(paper.quickest, paper.slowest)
      }
    }
    :set_side(side) if is_new => bud.creases.push(DraftCrease { side, turns: bud.paper.quickest })
    :set_turns(_) | :remove_crease if is_new => fail EditRefusal.no_crease
    :set_side(side) => bud.creases[chosen].side = side
    :set_turns(turns) => bud.creases[chosen].turns = turns
    :remove_crease => _ = bud.creases.remove(chosen)
  }
}
