import ./flower { Crease, Paper }
import ./terrain { Ground }

const ashore = Square { x: -1, y: -1 }

// Returns a single row of water, with the rim at each end.
fn channel(length: Size) -> Water {
  Water.new(Frozen.of(Terrain { rows: [List.filled(length, Ground.water)] }))
}

// Floats a flower whose petals are each one square long.
fn Water.float(edit self, name: Char, x: Int, paper: Paper, petals: [(Side, Int)]) {
  heart = Square { x, y: 0 }
  creases = petals.map(((side, turns)) => Crease { side, reach: 1, turns })
  if not @is_clear(heart) { panic("there's no room for {name}") }
  @launch(Frozen.of(Bud { name, paper, creases }), heart)
}

fn Water.row(self) -> Text {
  var row = ""
  for x in 0..@terrain.rows[0].size {
    row.push_char(@flower_at(Square { x, y: 0 }).map(index => @flowers[index].name()) else '.')
  }

  row
}

fn Water.wait(edit self, turns: Int = 1) -> List<Event> {
  var rider = ashore, events = List<Event>()
  for _ in 0..turns { events = @pass_turn(edit rider) }
  events
}

test "a petal shoves the flower in its way, along with its rider" {
  var water = channel(5), rider = Square { x: 2, y: 0 }
  water.float('A', 1, :thin, [(:east, 1)])
  water.float('B', 2, :thick, [])
  expect water.pass_turn(edit rider) == [:shoved('A', 'B', :east)]
  expect water.row() == ".AAB." and rider.x == 3
}

test "a petal waits if its neighbor is against the rim, and so do those under it" {
  var water = channel(3)
  water.float('A', 1, :thin, [(:east, 1), (:west, 1)])
  water.float('B', 2, :thick, [])
  expect water.wait(4) == [:waited('A', :east)]
  expect water.row() == ".AB"
}

test "a petal can't push two flowers, and opens the turn after the far one sinks" {
  var water = channel(5)
  water.float('C', 2, :thin, [])
  water.float('B', 1, :thick, [])
  water.float('A', 0, :thick, [(:east, 3)])
  expect water.wait(9) == [:waited('A', :east), :sank('C', Square { x: 2, y: 0 })]
  expect water.row() == "AB..."
  expect water.wait() == [:shoved('A', 'B', :east)]
  expect water.row() == "AAB.."
}

test "a petal that waits at the rim never pushes its own flower" {
  var water = channel(3)
  water.float('A', 0, :thin, [(:west, 1)])
  expect water.wait(3) == [:waited('A', :west)]
  expect water.row() == "A.."
}

test "when two petals want one square, the older flower opens first and is shoved by the other" {
  var water = channel(5)
  water.float('B', 3, :thin, [(:west, 1)])
  water.float('A', 1, :thin, [(:east, 1)])
  expect water.wait() == [:opened('B', :west), :shoved('A', 'B', :east)]
  expect water.row() == ".AABB"
}

test "thin paper sinks on its ninth turn, and thick paper on its twentieth" {
  (paper, life) = each((Paper.thin, 9), (Paper.thick, 20))
  var water = channel(1)
  water.float('A', 0, paper, [])
  _ = water.wait(life - 1)
  expect water.row() == "A"
  _ = water.wait()
  expect water.row() == "."
}
