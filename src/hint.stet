// Tells a player who's stuck what to do next.
import ./attempt { Attempt }
import ./pond { Move }
import ./solver

pub type Hint = play(Move, turns_to_go: Size) | undo(turns: Size)

// Returns none once the beetle is across.
pub fn for_attempt(attempt: Attempt) -> Hint? {
  if solver.shortest_route(attempt.pond) is some(route) {
    return :play(try route.first(), route.size)
  }

  // Once the leaf is out of reach it stays so, which lets this search by halves.
  hopeful = attempt.turns.partition_point(turn => solver.shortest_route(turn.before) is not none)
  if hopeful == 0 { panic("the basin can't be crossed") }
  :undo(attempt.turns.size - hopeful + 1)
}
