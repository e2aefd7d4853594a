import ./moves
import ./samples { bridge }

test "undo goes back through every turn, even from a dunking" {
  letters = "E.EEE...."
  var attempt = Attempt.new(moves.start(bridge))
  for move in moves.parse(letters) { attempt.play(move) }
  expect attempt.pond.outcome() == :dunked
  for count in reverse 0..letters.size {
    attempt.undo()
    expect attempt.pond == moves.after(bridge, letters[..count]) and attempt.turns.size == count
  }

  attempt.undo()
  expect attempt == Attempt.new(moves.start(bridge))
}

test "a move that's refused isn't a turn" {
  var attempt = Attempt.new(moves.start(bridge))
  expect attempt.play(:walk(:north)) fails :no_footing
  expect attempt.turns.is_empty()
}
