// A basin as a player makes it, and the rules that it keeps, in the workshop or in a file.
import ./draft { DraftBud, DraftTile }
import ./flower { Paper }
import ./grid { Side }
import ./pond { Pond }

// Every map has this size.
pub const width = 11
pub const height = 7

// There are at most four flowers, since each has a letter of its own.
pub const letters = ['A', 'B', 'C', 'D']
pub const max_creases = 5

// A rule that's broken. A flower is given by its letter.
pub type Flaw =
  | beetle_count
  | leaf_count
  | too_many_flowers
  | letter_twice(Char)
  | crease_count(Char)
  | wrong_turns(Char, Paper)
  | folded_earlier(Char, Side)

// The tiles go row by row, from the top left.
pub type Design { pub readonly tiles: List<DraftTile> }
  claim keeps_rules(@tiles)

// The workshop's rules, with their own numbers, so that they share nothing with the checks below.
spec fn keeps_rules(tiles: [DraftTile]) -> Bool {
  tiles.size == 77
    and tiles.count(tile => tile is :mark(:beetle)) == 1
    and tiles.count(tile => tile is :mark(:leaf)) == 1
    and every index in 0..tiles.size { is_sound_at(tiles, index) }
}

spec fn is_sound_at(tiles: [DraftTile], index: Int) -> Bool {
  :flower(bud) = tiles[index] else return true
  bud.name is 'A' | 'B' | 'C' | 'D' and is_well_folded(bud) and every earlier in 0..index {
    not (tiles[earlier] is :flower(other) and other.name == bud.name)
  }
}

spec fn is_well_folded(bud: DraftBud) -> Bool {
  1 <= bud.creases.size <= 5 and every index, crease in bud.creases {
    (if bud.paper is :thin { 1 <= crease.turns <= 2 } else { 3 <= crease.turns <= 5 })
      and every earlier in 0..index {
        if bud.creases[earlier].side == crease.side { bud.creases[index - 1].side == crease.side }
      }
  }
}

pub fn Design.of(take tiles: List<DraftTile>) -> Design {
  require tiles.size == width * height
  claim succeeds == keeps_rules(tiles)
  claim if succeeds { result.tiles == tiles }

  if tiles.count(tile => tile is :mark(:beetle)) != 1 { fail Flaw.beetle_count }
  if tiles.count(tile => tile is :mark(:leaf)) != 1 { fail Flaw.leaf_count }
  for index, tile in tiles {
    :flower(bud) = tile else continue
    if not letters.has(bud.name) { fail Flaw.too_many_flowers }
    if tiles[..index].any(other => other.is_flower(bud.name)) { fail Flaw.letter_twice(bud.name) }
    check_folding(bud)
  }

  Design { tiles }
}

fn check_folding(bud: DraftBud) {
  claim succeeds == is_well_folded(bud)

  if not 1 <= bud.creases.size <= max_creases { fail Flaw.crease_count(bud.name) }
  for index, crease in bud.creases {
    if not bud.paper.quickest <= crease.turns <= bud.paper.slowest {
      fail Flaw.wrong_turns(bud.name, bud.paper)
    }

    is_repeat = bud.creases[..index].any(earlier => earlier.side == crease.side)
    if is_repeat and bud.creases[index - 1].side != crease.side {
      fail Flaw.folded_earlier(bud.name, crease.side)
    }
  }
}

// Returns the flowers in the order of their letters.
pub fn Design.flowers(self) -> List<DraftBud> {
  @tiles
    .filter_map(tile => if tile is :flower(bud) { some(bud) } else { none })
    .sorted_by(bud => bud.name)
}

pub fn Design.lay_out(self) -> Pond { draft.lay_out(@tiles, width) }
