const heart = Square { x: 5, y: 3 }

// It has a short petal to the west, on top of a long one to the east.
fn lily() -> Flower {
  creases: List<Crease> = [
    Crease { side: :west, reach: 1, turns: 2 },
    Crease { side: :east, reach: 1, turns: 1 },
    Crease { side: :east, reach: 2, turns: 2 },
  ]

  Flower.new(Frozen.of(Bud { name: 'A', paper: :thin, creases }), heart)
}

fn Flower.columns(self) -> List<Int> {
  var columns = List<Int>()
  for x in 0..11 {
    if @covers(Square { x, y: heart.y }) { columns.push(x) }
  }

  columns
}

test "a flower opens from the top down, and each crease takes its turns" {
  var flower = lily(), seen = List<List<Int>>()
  for _ in 0..6 {
    flower.soak()
    if flower.is_ready() { flower.open_top_crease() }
    seen.push(flower.columns())
  }

  expect seen == [[5], [4, 5], [4, 5, 6], [4, 5, 6], [4, 5, 6, 7], [4, 5, 6, 7]]
  expect flower.turns_left == 3
}

test "only the top crease counts down, and it stops at 0" {
  var flower = lily()
  for needed in [1, 0, 0] {
    flower.soak()
    expect flower.turns_needed(0) == needed
    expect flower.turns_needed(1) == 1 and flower.turns_needed(2) == 2
  }
}

test "open petals drift with the heart" {
  var flower = lily()
  flower.soak()
  flower.soak()
  if flower.is_ready() { flower.open_top_crease() }
  flower.drift(:east)
  expect flower.columns() == [5, 6]
}

// Such a petal could push a flower onto the very square that it opens on.
test "a petal can't have a gap in it" {
  base = Crease { side: :east, reach: 1, turns: 1 }
  tip = Crease { side: :east, reach: 2, turns: 1 }
  expect unrolls_outward([base, tip])
  expect not unrolls_outward([tip]) and not unrolls_outward([tip, base])
}
