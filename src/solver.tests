import ./moves

const bridge = "@A...>\n\nA thin W2 E2"

test "it finds the shortest route from any point in a crossing" {
  expect shortest_route(moves.after(bridge, "")) == moves.parse("E.EEEE")
  expect shortest_route(moves.after(bridge, "EW")) == moves.parse("EEEEE")
  expect shortest_route(moves.after(bridge, "E.EEEE")) == moves.parse("")
}

test "it finds none once the flower can't last, or has sunk" {
  expect shortest_route(moves.after(bridge, "E....")) == moves.parse("EEEE")
  expect shortest_route(moves.after(bridge, each("E.....", "E.EEE...."))) is none
}
