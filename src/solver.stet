// Finds the shortest way across, by trying every move from every position, nearest first. The
// search always ends, since flowers only ever get wetter.
import ./pond { Move, Pond }

// Waiting comes first, so that a route doesn't pace about when it could stand still.
pub const every_move: List<Move> = [:wait, :walk(:north), :walk(:east), :walk(:south), :walk(:west)]

// Returns the fewest moves that reach the leaf, or none if it's out of reach.
pub fn shortest_route(start: Pond) -> List<Move>? {
  if start.outcome() is :crossed { return [] }
  var seen = Set.of([start]), queue = Deque<(Pond, List<Move>)>()
  queue.push_back((start, []))
  while queue.pop_front() is some((pond, route)) {
    for move in every_move {
      var next = pond
      _ = next.play(move) catch _ { continue }
      match next.outcome() {
        :crossed => return route + [move]
        :crossing => if seen.add(next) { queue.push_back((next, route + [move])) }
        :dunked => {}
      }
    }
  }

  none
}
