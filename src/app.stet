// The state of the whole game, and what the player can do to it. It knows nothing of the screen.
import ./attempt { Attempt }
import ./basins { Basin }
import ./pond { Move, Refusal }

pub type App {
  pub readonly basin_index: Size,
  pub readonly attempt: Attempt,
  // Why the last move was refused, if it was.
  pub readonly refusal: Refusal? = none,
}

pub fn App.new() -> App {
  App { basin_index: 0, attempt: Attempt.new(basins.all[0].start()) }
}

pub fn App.basin(self) -> Basin { basins.all[@basin_index] }

pub fn App.play(edit self, move: Move) {
  @refusal = none
  @attempt.play(move) catch refusal { @refusal = refusal }
}

pub fn App.undo(edit self) {
  @attempt.undo()
  @refusal = none
}

pub fn App.restart(edit self) {
  @attempt = Attempt.new(@basin().start())
  @refusal = none
}
