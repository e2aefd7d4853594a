import ./fifteen
import ./moves
import ./samples { bridge }

test "it finds the shortest route from any point in a crossing" {
  expect shortest_route(moves.after(bridge, "")) == moves.parse("E.EEEE")
  expect shortest_route(moves.after(bridge, "EW")) == moves.parse("EEEEE")
  expect shortest_route(moves.after(bridge, "E.EEEE")) == moves.parse("")
}

test "it finds none once the flower can't last, or has sunk" {
  expect shortest_route(moves.after(bridge, "E....")) == moves.parse("EEEE")
  expect shortest_route(moves.after(bridge, each("E.....", "E.EEE...."))) is none
}

test "a search that's too small says so, and any other gives the full answer" {
  start = moves.after(bridge, each("", "EW", "E....", "E....."))
  var all_seen = Set<Pond>()
  answer = search(start, edit all_seen, max_positions)
  var refusals = 0
  for limit in 0..=all_seen.size {
    var seen = Set<Pond>()
    found = search(start, edit seen, limit) catch TooHard {} {
      refusals += 1
      continue
    }

    expect found == answer
  }

  expect 0 < refusals <= all_seen.size
}

// With no leaf to find, a search visits every position that there is.
test "the search has room for every position of any of the fifteen, ten times over" {
  start = moves.after(fifteen.all[each(0..fifteen.all.size)].plan.replace(">", "#"), "")
  var seen = Set<Pond>()
  expect search(start, edit seen, max_positions / 10) is none
}
