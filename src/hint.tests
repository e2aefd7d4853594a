import ./basin { Basin }
import ./fifteen
import ./moves
import ./samples { bridge }

fn hint_after(letters: Str, limit: Size = solver.max_positions) -> Hint? {
  var attempt = Attempt.new(moves.start(bridge))
  for move in moves.parse(letters) { attempt.play(move) }
  for_attempt(attempt, limit)
}

test "a hint gives the next move of a shortest route" {
  expect hint_after("") == :play(:walk(:east), 6)
  expect hint_after("E") == :play(:wait, 5)
  expect hint_after("E.EEEE") is none
}

test "when the leaf is out of reach, a hint gives the fewest turns to undo" {
  expect hint_after("E.....") == :undo(1)
  expect hint_after("E.......") == :undo(3)
  expect hint_after("E.EEE....") == :undo(1)
  expect hint_after(".".repeat(20) + "E" + ".".repeat(30)) == :undo(26)
}

test "a hint that outgrows its search says so, and never guesses" {
  letters = each("", "E", "E.....", "E.......", "E.EEE....", "E" + ".".repeat(30))
  expect hint_after(letters, 0) == :too_hard and hint_after(letters, 60) == hint_after(letters)
  for limit in 1..60 {
    given = hint_after(letters, limit)
    expect given == :too_hard or given == hint_after(letters)
  }
}

test "hints lead across any basin, from wherever the player has wandered" (
  wandering: List<Move>,
  choice: u8,
) {
  set_time_limit(120s)
  var attempt = Attempt.new(Basin.built_in(Int(choice) % fifteen.all.size).start())
  for move in wandering {
    attempt.play(move) catch _ {}
  }

  if for_attempt(attempt) is some(:undo(turns)) {
    for _ in 0..turns {
      // No fewer would have done.
      expect solver.shortest_route(attempt.pond) is none
      attempt.undo()
    }
  }

  for move in solver.shortest_route(attempt.pond) else panic("the undo wasn't enough") {
    attempt.play(move)
  }

  expect attempt.pond.outcome() == :crossed
}
