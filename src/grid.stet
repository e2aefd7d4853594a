// Squares and the four ways between them. The top left square is (0, 0).

pub data Square { x: Int, y: Int }

pub table Side | dx: Int | dy: Int | arrow: Str | letter: Char {
  north        | 0       | -1      | "↑"        | 'N'
  east         | 1       | 0       | "→"        | 'E'
  south        | 0       | 1       | "↓"        | 'S'
  west         | -1      | 0       | "←"        | 'W'
}

pub fn Side.from_letter(letter: Char) -> Side? {
  Side.all.first_where(side => side.letter == letter)
}

pub fn Square.next(self, side: Side) -> Square { Square { x: @x + side.dx, y: @y + side.dy } }

pub fn Square.toward(self, side: Side, distance: Int) -> Square {
  match side {
    :north => Square { x: @x, y: @y - distance }
    :east => Square { x: @x + distance, y: @y }
    :south => Square { x: @x, y: @y + distance }
    :west => Square { x: @x - distance, y: @y }
  }
}

pub spec fn Square.is_beyond(self, start: Square, side: Side, distance: Int) -> Bool {
  @x == start.x + distance * side.dx and @y == start.y + distance * side.dy
}

test "going one square toward a side reaches the next square" {
  side = each(Side.all)
  start = Square { x: 4, y: 3 }
  expect start.toward(side, 1) == start.next(side)
  expect start.toward(side, 2) == start.next(side).next(side)
}
