// Why the search is right. Each layer has positions that are `depth` turns from the start, and a
// shortest way across, if there is one, goes through one of them.
part of solver

// A lemma that called `outcome` itself would have to show that the call returns.
spec fn stage(pond: Pond) -> Outcome { pond.outcome() }

// Says whether any way across from `pond` gives one from `start` that's at most `depth` longer.
spec fn is_within(pond: Pond, depth: Int, start: Pond) -> Bool {
  opaque
  every turns: Turns {
    if can_cross(pond, turns.count) { can_cross(start, turns.count + depth) }
  }
}

spec fn holds(layer: [Reached], pond: Pond) -> Bool {
  any reached in layer { reached.pond == pond }
}

spec fn is_at_depth(reached: Reached, depth: Int, start: Pond) -> Bool {
  reached.route.size == depth
    and stage(reached.pond) is :crossing
    and is_within(reached.pond, depth, start)
}

spec fn is_layer(layer: [Reached], depth: Int, start: Pond) -> Bool {
  every reached in layer { is_at_depth(reached, depth, start) }
}

// Says whether one of these is on a way across that takes `total` turns in all.
spec fn has_way(layer: [Reached], total: Int) -> Bool {
  any reached in layer { can_cross(reached.pond, total - reached.route.size) }
}

spec fn has_every_par(rest: [Reached], further: [Reached], start: Pond) -> Bool {
  opaque
  every par: Turns {
    if is_par(start, par.count) { has_way(rest, par.count) or has_way(further, par.count) }
  }
}

// Says whether `further` is `earlier`, and then positions that are a move on from `reached`.
spec fn grows_from(further: [Reached], earlier: [Reached], reached: Reached) -> Bool {
  earlier.is_prefix_of(further) and every index in earlier.size..further.size {
    further[index].route.size == reached.route.size + 1
      and stage(further[index].pond) is :crossing
      and any move: Move { leads_to(reached.pond, move, further[index].pond) }
  }
}

proof fn a_turn_to_spare(pond: Pond, turns: Int) {
  require can_cross(pond, turns)
  claim can_cross(pond, turns + 1)
  decreases turns

  if turns > 0 {
    prove every next: Pond {
      if can_cross(next, turns - 1) { can_cross(next, turns) }
    } by {
      a_turn_to_spare(next, turns - 1)
    }
  }
}

proof fn within_one_more(pond: Pond, depth: Int, start: Pond) {
  claim if is_within(pond, depth, start) { is_within(pond, depth + 1, start) }

  prove every turns: Turns {
    if can_cross(start, turns.count + depth) { can_cross(start, turns.count + depth + 1) }
  } by {
    a_turn_to_spare(start, turns.count + depth)
  }
}

proof fn one_from_the_leaf(pond: Pond, depth: Int, start: Pond) {
  require is_within(pond, depth, start), stage(pond) is :crossing
  require any move: Move, next: Pond { leads_to(pond, move, next) and stage(next) is :crossed }
  claim can_cross(start, depth + 1)
}

proof fn layer_grows(
  reached: Reached,
  earlier: [Reached],
  further: [Reached],
  depth: Int,
  start: Pond,
) {
  require is_at_depth(reached, depth, start)
  require is_layer(earlier, depth + 1, start), grows_from(further, earlier, reached)
  claim is_layer(further, depth + 1, start)
}

// A shortest way can't go on to a position that was met in an earlier layer.
proof fn par_moves_on(
  rest: [Reached],
  earlier: [Reached],
  further: [Reached],
  depth: Int,
  start: Pond,
) {
  require rest.size > 0, is_at_depth(rest[0], depth, start)
  require has_every_par(rest, earlier, start),
    earlier.is_prefix_of(further),
    is_layer(further, depth + 1, start)
  require every move: Move, next: Pond {
    if leads_to(rest[0].pond, move, next) {
      stage(next) is :dunked or is_within(next, depth, start) or holds(further, next)
    }
  }

  claim has_every_par(rest[1..], further, start)
}

proof fn no_par_is_hopeless(start: Pond) {
  require has_every_par([], [], start)
  claim is_hopeless(start)

  prove every turns: Turns { not can_cross(start, turns.count) } by { no_way_in(start, turns) }
}

proof fn no_way_in(start: Pond, turns: Turns) {
  require has_every_par([], [], start)
  claim not can_cross(start, turns.count)
  decreases turns.count

  if turns.count >= 0 { no_way_in(start, Turns { count: turns.count - 1 }) }
}
