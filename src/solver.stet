// Finds the shortest way across, by trying every move from every position, nearest first.
import ./pond { Move, Pond }

// Waiting comes first, so that a route doesn't pace about when it could stand still.
pub const every_move: List<Move> = [:wait, :walk(:north), :walk(:east), :walk(:south), :walk(:west)]

// The size of a search. It counts positions and not seconds, so that every machine gives the same
// answers.
pub const max_positions = 400_000

// The search was full before it had an answer.
pub data TooHard {}

// Returns the fewest moves that reach the leaf, or none if it's out of reach.
pub fn shortest_route(start: Pond) -> List<Move>? {
  var seen = Set<Pond>()
  search(start, edit seen, max_positions)
}

// Like `shortest_route`, but skips the positions in `seen`, which have to be hopeless, and adds
// those that it meets. They're hopeless too if it returns none, so searches can share the one
// limit.
pub fn search(start: Pond, edit seen: Set<Pond>, limit: Size) -> List<Move>? {
  if start.outcome() is :crossed { return [] }
  var queue = Deque<(Pond, List<Move>)>()
  if seen.add(start) { queue.push_back((start, [])) }
  while queue.pop_front() is some((pond, route)) {
    if seen.size > limit { fail TooHard {} }
    for move in every_move {
      var next = pond
      _ = next.play(move) catch _ { continue }
      match next.outcome() {
        :crossed => return route + [move]
        :crossing => if seen.add(next) { queue.push_back((next, route + [move])) }
        :dunked => {}
      }
    }
  }

  none
}
