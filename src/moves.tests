// Lets tests write moves as letters: N, E, S or W to walk, and a dot to wait.
import ./grid { Side }
import ./plan
import ./pond { Move, Pond }

pub fn parse(letters: Str) -> List<Move> {
  letters.char_list().map(letter => if letter == '.' {
    Move.wait
  } else {
    Move.walk(Side.from_letter(letter) else panic("{letter} isn't a move"))
  })
}

pub fn after(basin: Str, letters: Str) -> Pond {
  var pond = plan.parse(basin)
  for move in parse(letters) { _ = pond.play(move) }
  pond
}
