// A basin as a player makes it, and the rules that it keeps, in the workshop or in a file.
import ./basins
import ./flower { Paper }
import ./grid { Side }

// There are at most four flowers, since each has a letter of its own.
pub const letters = ['A', 'B', 'C', 'D']
pub const max_creases = 5

pub data Fold { side: Side, turns: Int }

// A flower, with its creases from the top down.
pub data Folding { name: Char, paper: Paper, folds: List<Fold> }

// The beetle's square is a stone, and a flower's is its saucer.
pub type Tile = water | stone | reeds | leaf | beetle | flower(Folding)

// A rule that's broken. A flower is given by its letter.
pub type Flaw =
  | beetle_count
  | leaf_count
  | too_many_flowers
  | letter_twice(Char)
  | crease_count(Char)
  | wrong_turns(Char, Paper)
  | folded_earlier(Char, Side)

// The tiles go row by row, from the top left.
pub type Design { pub readonly tiles: List<Tile> }
  claim keeps_rules(@tiles)

// The workshop's rules, with their own numbers, so that they share nothing with the checks below.
spec fn keeps_rules(tiles: [Tile]) -> Bool {
  tiles.size == 77
    and tiles.count(tile => tile is :beetle) == 1
    and tiles.count(tile => tile is :leaf) == 1
    and every index in 0..tiles.size { is_sound_at(tiles, index) }
}

spec fn is_sound_at(tiles: [Tile], index: Int) -> Bool {
  :flower(folding) = tiles[index] else return true
  folding.name is 'A' | 'B' | 'C' | 'D' and is_well_folded(folding) and every earlier in 0..index {
    not (tiles[earlier] is :flower(other) and other.name == folding.name)
  }
}

spec fn is_well_folded(folding: Folding) -> Bool {
  1 <= folding.folds.size <= 5 and every index, fold in folding.folds {
    (if folding.paper is :thin { 1 <= fold.turns <= 2 } else { 3 <= fold.turns <= 5 })
      and every earlier in 0..index {
        if folding.folds[earlier].side == fold.side { folding.folds[index - 1].side == fold.side }
      }
  }
}

pub fn Design.of(take tiles: List<Tile>) -> Design {
  require tiles.size == basins.width * basins.height
  claim succeeds == keeps_rules(tiles)
  claim if succeeds { result.tiles == tiles }

  if tiles.count(tile => tile is :beetle) != 1 { fail Flaw.beetle_count }
  if tiles.count(tile => tile is :leaf) != 1 { fail Flaw.leaf_count }
  for index, tile in tiles {
    :flower(folding) = tile else continue
    if not letters.has(folding.name) { fail Flaw.too_many_flowers }
    if tiles[..index].any(other => other.is_flower(folding.name)) {
      fail Flaw.letter_twice(folding.name)
    }

    folding.check()
  }

  Design { tiles }
}

pub fn Tile.is_flower(self, name: Char) -> Bool {
  self is :flower(folding) and folding.name == name
}

fn Folding.check(self) {
  claim succeeds == is_well_folded(self)

  if not 1 <= @folds.size <= max_creases { fail Flaw.crease_count(@name) }
  for index, fold in @folds {
    if not @paper.quickest <= fold.turns <= @paper.slowest { fail Flaw.wrong_turns(@name, @paper) }
    is_repeat = @folds[..index].any(earlier => earlier.side == fold.side)
    if is_repeat and @folds[index - 1].side != fold.side {
      fail Flaw.folded_earlier(@name, fold.side)
    }
  }
}

// Returns the flowers in the order of their letters.
pub fn Design.flowers(self) -> List<Folding> {
  @tiles
    .filter_map(tile => if tile is :flower(folding) { some(folding) } else { none })
    .sorted_by(folding => folding.name)
}
