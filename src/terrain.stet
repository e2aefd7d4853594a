// The parts of a basin that never move.
import ./grid { Square }

pub table Ground | is_firm: Bool {
  water          | false
  stone          | true
  saucer         | true
  leaf           | true
  reeds          | false
  rim            | false
}

pub data Terrain { rows: List<List<Ground>> }

pub spec fn Terrain.has_water(self, x: Int, y: Int) -> Bool {
  0 <= y < @rows.size and 0 <= x < @rows[y].size and @rows[y][x] is :water
}

// Everything beyond the rows is rim.
pub fn Terrain.at(self, square: Square) -> Ground {
  claim (result is :water) == @has_water(square.x, square.y)
  claim if 0 <= square.y < @rows.size and 0 <= square.x < @rows[square.y].size {
    result == @rows[square.y][square.x]
  } else {
    result is :rim
  }

  row = @rows.get(square.y) else return :rim
  row.get(square.x) else :rim
}

test "the rim is all around" {
  terrain = Terrain { rows: [[:water, :stone]] }
  expect terrain.at(Square { x: 1, y: 0 }) == :stone
  (x, y) = each((-1, 0), (2, 0), (0, -1), (0, 1))
  expect terrain.at(Square { x, y }) == :rim
}
