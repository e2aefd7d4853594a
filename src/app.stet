// The state of the whole game, and what the player can do to it. It knows nothing of the screen.
import ./attempt { Attempt }
import ./basins { Basin }
import ./hint { Hint }
import ./pond { Move, Refusal }

// The answer to the player's last key, if that didn't change the pond.
pub type Notice = refused(Refusal) | hint(Hint)
pub type Dialog = basins(selected: Size) | rules

pub type App {
  pub readonly basin_index: Size,
  pub readonly attempt: Attempt,
  // The fewest turns in which the player has crossed each basin, by its index.
  pub readonly best: Map<Size, Size> = Map(),
  pub readonly notice: Notice? = none,
  pub dialog: Dialog? = none,
}

pub fn App.new() -> App {
  App { basin_index: 0, attempt: Attempt.new(basins.all[0].start()) }
}

pub fn App.basin(self) -> Basin { basins.all[@basin_index] }

pub fn App.play(edit self, move: Move) {
  // The player's move is one turn by the pond's rules, or else changes nothing in the basin.
  claim if (old @attempt.pond).allows(move) {
    @attempt.pond.follows_move(old @attempt.pond, move) and @attempt.goes_on_from(old @attempt)
  } else {
    @attempt == old @attempt
  }

  @notice = none
  @attempt.play(move) catch refusal { @notice = :refused(refusal) }
  if @attempt.pond.outcome() is :crossed {
    turns = @attempt.turns.size
    @best[@basin_index] = min(turns, @best.get(@basin_index) else turns)
  }
}

pub fn App.undo(edit self) {
  // It takes back the last move and no other.
  claim if (old @attempt).turns.is_empty() {
    @attempt == old @attempt
  } else {
    (old @attempt).goes_on_from(@attempt)
  }

  @attempt.undo()
  @notice = none
}

pub fn App.ask_for_hint(edit self) {
  claim @attempt == old @attempt

  if hint.for_attempt(@attempt) is some(found) { @notice = :hint(found) }
}

pub fn App.start_basin(edit self, index: Size) {
  require index < basins.all.size

  @basin_index = index
  @attempt = Attempt.new(@basin().start())
  @notice = none
  @dialog = none
}

pub fn App.restart(edit self) { @start_basin(@basin_index) }

pub fn App.list_basins(edit self) { @dialog = :basins(@basin_index) }

pub fn App.is_on_last_basin(self) -> Bool { @basin_index + 1 == basins.all.size }

// Goes on from a basin that's been crossed, to the next one or else to the list of scores.
pub fn App.go_on(edit self) {
  if @attempt.pond.outcome() is not :crossed { return }
  if @is_on_last_basin() { @list_basins() } else { @start_basin(@basin_index + 1) }
}
