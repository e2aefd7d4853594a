// Lets tests write moves as letters: N, E, S or W to walk, and a dot to wait.
import ./plan
import ./pond { Move, Pond }

pub fn parse(letters: Str) -> List<Move> {
  letters.bytes.map(letter => if letter == '.' {
    Move.wait
  } else {
    Move.walk(plan.parse_side(letter))
  })
}

pub fn after(basin: Str, letters: Str) -> Pond {
  var pond = plan.parse(basin)
  for move in parse(letters) { _ = pond.play(move) }
  pond
}
