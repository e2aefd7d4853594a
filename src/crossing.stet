// The play in one basin: its turns, its restarts and its hints. It knows nothing of bests.
import ./attempt { Attempt }
import ./basin { Basin }
import ./hint { Hint }
import ./pond { Move, MoveRefusal }

// The answer to the player's last key, if that didn't change the pond.
pub type Reply = refused(MoveRefusal) | hint(Hint)

// The large parts are frozen, since the App is copied at every key.
pub type Crossing {
  pub readonly basin: Frozen<Basin>,
  pub readonly attempt: Attempt,
  // The attempts that restarts have thrown away in this basin, oldest first.
  pub readonly discarded: List<Frozen<Attempt>> = [],
  pub readonly reply: Reply? = none,
}

pub fn Crossing.new(take basin: Frozen<Basin>) -> Crossing {
  Crossing { attempt: Attempt.new(basin.value.start()), basin }
}

pub fn Crossing.is_across(self) -> Bool { @attempt.pond.outcome() is :crossed }

// The player's move is one turn by the pond's rules, or else changes nothing in the basin.
pub spec fn Crossing.follows_move(self, earlier: Crossing, move: Move) -> Bool {
  was = earlier.attempt
  @basin == earlier.basin
    and @discarded == earlier.discarded
    and if was.pond.allows(move) {
      @attempt.pond.follows_move(was.pond, move) and @attempt.goes_on_from(was)
    } else {
      @attempt == was
    }
}

// Returns true if this move reached the leaf.
pub fn Crossing.play(edit self, move: Move) -> ignorable Bool {
  claim @follows_move(old self, move)
  claim result == ((old @attempt.pond).allows(move) and @attempt.pond.outcome() is :crossed)

  @reply = none
  @attempt.play(move) catch refusal {
    @reply = :refused(refusal)
    return false
  }

  @is_across()
}

pub fn Crossing.undo(edit self) {
  // It takes back the last move and no other, or at turn 0 the last restart.
  claim if not (old @attempt).turns.is_empty() {
    (old @attempt).goes_on_from(@attempt) and @discarded == old @discarded
  } else if (old @discarded).last() is some(last) {
    @attempt == last.value and @discarded + [last] == old @discarded
  } else {
    @attempt == old @attempt and @discarded.is_empty()
  }

  if not @attempt.turns.is_empty() {
    @attempt.undo()
  } else if @discarded.pop() is some(last) {
    @attempt = last.value
  }

  @reply = none
}

pub fn Crossing.ask_for_hint(edit self) {
  claim @attempt == old @attempt and @discarded == old @discarded

  // A search can take a second, so a key that's held down mustn't repeat it.
  if @reply is some(:hint(_)) { return }
  if hint.for_attempt(@attempt) is some(found) { @reply = :hint(found) }
}

// Starting the current basin is a restart, which can be undone.
pub fn Crossing.start(edit self, take basin: Frozen<Basin>) {
  claim @basin == basin and @attempt.turns.is_empty()
  claim @attempt.pond == basin.value.start()
  claim if basin != old @basin {
    @discarded.is_empty()
  } else if (old @attempt).turns.is_empty() {
    @discarded == old @discarded
  } else {
    @discarded == old @discarded + [Frozen.of(old @attempt)]
  }

  left = replace(edit @attempt, Attempt.new(basin.value.start()))
  if basin != @basin {
    @discarded.clear()
  } else if not left.turns.is_empty() {
    @discarded.push(Frozen.of(left))
  }

  @basin = basin
  @reply = none
}

pub fn Crossing.restart(edit self) { @start(@basin) }

fn restart_and_undo(take crossing: Crossing) -> Crossing {
  crossing.restart()
  crossing.undo()
  crossing
}

// Taking back a restart loses nothing: not a turn, and not an earlier restart.
pub proof fn undo_restores_crossing(crossing: Crossing) {
  require not crossing.attempt.turns.is_empty()
  claim if restart_and_undo(crossing) returns after {
    after.attempt == crossing.attempt and after.discarded == crossing.discarded
  }
}
