// A crossing along with the turns that led to it, so that any of them can be taken back.
import ./pond { Move, Pond }
import ./water { Event }

// `before` is the pond as it was when the turn began.
pub data Turn { before: Pond, events: List<Event> }

pub type Attempt { pub readonly pond: Pond, pub readonly turns: List<Turn> }

pub fn Attempt.new(take pond: Pond) -> Attempt { Attempt { pond, turns: [] } }

// Says whether this has the turns of `earlier`, and then just one more, which began at its pond.
pub spec fn Attempt.goes_on_from(self, earlier: Attempt) -> Bool {
  last = @turns.last() else return false
  last.before == earlier.pond and @turns == earlier.turns + [last]
}

pub fn Attempt.play(edit self, move: Move) {
  claim succeeds == (old @pond).allows(move)
  claim if succeeds {
    @pond.follows_move(old @pond, move) and @goes_on_from(old self)
  }

  claim if fails { self == old self }

  var next = @pond
  events = next.play(move)
  @turns.push(Turn { before: replace(edit @pond, next), events })
}

// Takes back the last turn, if there is one.
pub fn Attempt.undo(edit self) {
  if @turns.pop() is some(turn) { @pond = turn.before }
}

// Returns what happened in the last turn.
pub fn Attempt.events(self) -> List<Event> { @turns.last()?.events else [] }

spec fn play_and_undo(attempt: Attempt, move: Move) -> Attempt {
  var changed = attempt
  changed.play(move) catch _ { return attempt }
  changed.undo()
  changed
}

// Taking back a move puts everything as it was.
pub proof fn undo_restores(attempt: Attempt, move: Move) {
  claim play_and_undo(attempt, move) == attempt
}
