// Finds the shortest way across, by trying every move from every position, nearest first.
part solver_proofs

import ./pond { Move, Outcome, Pond }

// Waiting comes first, so that a route doesn't pace about when it could stand still.
pub const every_move: List<Move> = [:wait, :walk(:north), :walk(:east), :walk(:south), :walk(:west)]

// The size of a search. It counts positions and not seconds, so that every machine gives the same
// answers.
pub const max_positions = 400_000

// The search was full before it had an answer.
pub data TooHard {}

// Returns the pond after a move, or none if that's refused.
fn moved(pond: Pond, move: Move) -> Pond? {
  var next = pond
  _ = next.play(move) catch _ { return none }
  next
}

spec fn leads_to(pond: Pond, move: Move, next: Pond) -> Bool {
  opaque
  moved(pond, move) == next
}

// Says whether there are moves that reach the leaf in this many turns or fewer.
pub spec fn can_cross(pond: Pond, turns: Int) -> Bool {
  decreases turns

  if turns < 0 { return false }
  pond.outcome() is :crossed
    or (turns > 0
      and pond.outcome() is :crossing
      and any move: Move, next: Pond { leads_to(pond, move, next) and can_cross(next, turns - 1) })
}

pub spec fn is_par(pond: Pond, turns: Int) -> Bool {
  can_cross(pond, turns) and not can_cross(pond, turns - 1)
}

// A number of turns with no limit, for claims about every such number.
pub spec data Turns { count: Int }

pub spec fn is_hopeless(pond: Pond) -> Bool {
  every turns: Turns { not can_cross(pond, turns.count) }
}

// Returns the fewest moves that reach the leaf, or none if it's out of reach.
pub fn shortest_route(start: Pond) -> List<Move>? {
  claim if succeeds {
    if result is some(route) { is_par(start, route.size) } else { is_hopeless(start) }
  }

  var seen = Set<Pond>()
  search(start, edit seen, max_positions)
}

data Reached { pond: Pond, route: List<Move> }

// Like `shortest_route`, but skips the positions in `seen`, and adds those that it meets. They're
// hopeless too if it returns none, so searches can share the one limit.
pub fn search(start: Pond, edit seen: Set<Pond>, limit: Size) -> List<Move>? {
  proved require every pond in seen { is_hopeless(pond) }
  claim if succeeds {
    if result is some(route) {
      is_par(start, route.size)
    } else {
      is_hopeless(start) and every pond in seen { is_hopeless(pond) }
    }
  }

  if start.outcome() is :crossed { return [] }
  if start.outcome() is :dunked or not seen.add(start) { return none }
  var layer: List<Reached> = [Reached { pond: start, route: [] }]
  spec var depth = 0
  while not layer.is_empty() {
    invariant depth >= 0 and not can_cross(start, depth) and is_layer(layer, depth, start)

    // What has been seen is no further off than this layer, so it can't be on a shortest way later.
    invariant every pond in seen { is_within(pond, depth, start) }

    // A shortest way across, if there is one, goes through this layer.
    invariant has_every_par(layer, [], start)

    var further = List<Reached>()
    for index, reached in layer {
      invariant is_layer(further, depth + 1, start)
      invariant every pond in seen { is_within(pond, depth, start) or holds(further, pond) }
      invariant has_every_par(layer[index..], further, start)

      if seen.size > limit { fail TooHard {} }
      spec earlier = further
      if try_moves(reached, edit seen, edit further) is some(last) {
        proof one_from_the_leaf(reached.pond, depth, start)
        return reached.route + [last]
      }

      proof layer_grows(reached, earlier, further, depth, start)
      prove every pond: Pond {
        if holds(earlier, pond) { holds(further, pond) }
      }

      prove every pond in seen { is_within(pond, depth, start) or holds(further, pond) }
      proof par_moves_on(layer[index..], earlier, further, depth, start)
    }

    prove every pond in seen { is_within(pond, depth + 1, start) } by {
      within_one_more(pond, depth, start)
    }

    layer = further
    spec depth += 1
  }

  proof no_par_is_hopeless(start)
  none
}

// Returns a move that reaches the leaf, or else adds the new positions that are a move further on.
fn try_moves(reached: Reached, edit seen: Set<Pond>, edit further: List<Reached>) -> Move? {
  claim if result is some(move) {
    any next: Pond {
      leads_to(reached.pond, move, next) and next.outcome() is :crossed
    }
  }

  claim if result is none {
    every move: Move, next: Pond {
      if leads_to(reached.pond, move, next) {
        stage(next) is :dunked or (stage(next) is :crossing and seen.has(next))
      }
    }
  }

  claim grows_from(further, old further, reached)
  claim every pond in seen { (old seen).has(pond) or holds(further, pond) }

  for index, move in every_move {
    // Each position that has been added is one move on from `reached`.
    invariant grows_from(further, old further, reached)
    invariant every tried in every_move[..index], next: Pond {
      if leads_to(reached.pond, tried, next) {
        stage(next) is :dunked or (stage(next) is :crossing and seen.has(next))
      }
    }

    next = moved(reached.pond, move) else continue
    match next.outcome() {
      :crossed => return move
      :crossing => if seen.add(next) {
        further.push(Reached { pond: next, route: reached.route + [move] })
      }
      :dunked => {}
    }
  }

  none
}
