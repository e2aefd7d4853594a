// Tells a player who's stuck what to do next.
import ./attempt { Attempt }
import ./pond { Move, Pond }
import ./solver

pub type Hint = play(Move, turns_to_go: Size) | undo(turns: Size) | too_hard

// Returns none once the beetle is across. The limit is for the whole hint, however far back it
// looks.
pub fn for_attempt(attempt: Attempt, limit: Size = solver.max_positions) -> Hint? {
  look_back(attempt, limit) catch solver.TooHard {} { Hint.too_hard }
}

fn look_back(attempt: Attempt, limit: Size) -> Hint? {
  var hopeless = Set<Pond>()
  if solver.search(attempt.pond, edit hopeless, limit) is some(route) {
    return :play(try route.first(), route.size)
  }

  for index, turn in reverse attempt.turns {
    if solver.search(turn.before, edit hopeless, limit) is not none {
      return :undo(attempt.turns.size - index)
    }
  }

  panic("the basin can't be crossed")
}
