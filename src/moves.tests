// Lets tests write a small pond as a plan, and its moves as letters: N, E, S or W to walk, and a
// dot to wait.
import ./draft
import ./grid { Side }
import ./plan
import ./pond { Move, Pond }

pub fn parse(letters: Str) -> List<Move> {
  letters.char_list().map(letter => if letter == '.' {
    Move.wait
  } else {
    Move.walk(Side.from_letter(letter) else panic("{letter} isn't a move"))
  })
}

// The plan may be of any size, and needn't keep the workshop's rules.
pub fn start(basin: Str) -> Pond {
  map = basin.cut_text("\n\n").0.lines()
  tiles = plan.read_tiles(basin, map[0].size, map.size) catch _ { panic("it isn't a plan") }
  draft.lay_out(tiles, map[0].size)
}

pub fn after(basin: Str, letters: Str) -> Pond {
  var pond = start(basin)
  for move in parse(letters) { _ = pond.play(move) }
  pond
}
