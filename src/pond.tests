import ./moves { after }
import ./samples { bridge }

test "the beetle tips a flower, waits for its petals and walks across" {
  tipped = after(bridge, "E")
  expect tipped.dry.is_empty() and tipped.water.flowers[0].heart == Square { x: 3, y: 0 }
  expect after(bridge, "E.EEE").outcome() == :crossing
  expect after(bridge, "E.EEEE").outcome() == :crossed
}

test "a flower stays dry however long the beetle waits" {
  expect after(bridge, ".".repeat(30)) == after(bridge, "")
}

test "the beetle won't walk into water, reeds or the rim, or onto a petal that's still folded" {
  expect after(bridge, "EE") fails MoveRefusal.no_footing
  expect after(bridge, "W") fails MoveRefusal.no_footing
  expect after("@%>", "E") fails MoveRefusal.no_footing
}

test "a flower is tipped the way that the beetle walks" {
  pond = after("@#..\n#A..\n....\n....\n\nA thin W2", "ES")
  expect pond.water.flowers[0].heart == Square { x: 1, y: 3 }
}

test "a flower needs two squares of clear water to land" {
  map = each("@A#..", "@A.%.", "@A.")
  expect after("{map}\n\nA thin W2", "E") fails MoveRefusal.no_room_to_land('A')
}

test "a flower can't land on another" {
  basin = "#######\n@A...B#\n\nA thin N2\nB thin N2"
  expect after(basin, "ENEEEEESW") fails MoveRefusal.no_room_to_land('B')
}

test "the beetle is dunked if it stays on a sinking flower, but can step off on its last turn" {
  expect after(bridge, "E.EEE...").outcome() == :crossing
  expect after(bridge, "E.EEE....").outcome() == :dunked
  expect after(bridge, "E.EEE...E").outcome() == :crossed
}

test "nothing moves once the crossing is over" {
  expect after(bridge, each("E.EEEE.", "E.EEE....E")) fails MoveRefusal.is_over
}
