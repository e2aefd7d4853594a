// Tells a player who's stuck what to do next.
import ./attempt { Attempt }
import ./pond { Move, Pond }
import ./solver

pub type Hint = play(Move, turns_to_go: Size) | undo(turns: Size) | too_hard

// Says whether a hint gives the real distance to the leaf, or the fewest turns that are worth
// undoing.
spec fn is_true_of(given: Hint, attempt: Attempt) -> Bool {
  match given {
    :play(_, turns) => solver.is_par(attempt.pond, turns)
    :undo(turns) => {
      back_to = attempt.turns.size - turns
      0 <= back_to < attempt.turns.size
        and not solver.is_hopeless(attempt.turns[back_to].before)
        and solver.is_hopeless(attempt.pond)
        and every later in back_to + 1..attempt.turns.size {
          solver.is_hopeless(attempt.turns[later].before)
        }
    }
    :too_hard => true
  }
}

// Returns none once the beetle is across. The limit is for the whole hint, however far back it
// looks.
pub fn for_attempt(attempt: Attempt, limit: Size = solver.max_positions) -> Hint? {
  claim if result is some(given) { is_true_of(given, attempt) }

  look_back(attempt, limit) catch solver.TooHard {} { Hint.too_hard }
}

fn look_back(attempt: Attempt, limit: Size) -> Hint? {
  claim if succeeds and result is some(given) { is_true_of(given, attempt) }

  var hopeless = Set<Pond>()
  if solver.search(attempt.pond, edit hopeless, limit) is some(route) {
    return :play(try route.first(), route.size)
  }

  for index, turn in reverse attempt.turns {
    if solver.search(turn.before, edit hopeless, limit) is some(route) {
      spec par = solver.Turns { count: route.size }
      prove solver.can_cross(turn.before, par.count)
      return :undo(attempt.turns.size - index)
    }
  }

  panic("the basin can't be crossed")
}
