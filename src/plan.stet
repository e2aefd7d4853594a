// Reads the plan of a basin. Plans are part of the program, or were written by src/sheet.stet, so a
// mistake in one is a panic.
//
// A plan starts with a map, in which `.` is water, `#` a stone, `%` reeds, `>` the leaf, `@` the
// beetle on a stone, and a capital letter a flower on its saucer. After a blank line, each flower
// has a line such as `A thin W2 E1 E1`, which gives the side and the wet turns of each crease, from
// the top down. A side that's repeated makes a longer petal.
import ./flower { Bud, Crease, Paper }
import ./grid { Side, Square }
import ./pond { DryFlower, Pond }
import ./terrain { Ground, Terrain }
import ./water { Water }

pub fn parse(plan: Str) -> Pond {
  (map, folds) = plan.cut_text("\n\n")
  rows = map.lines().map(line => line.bytes.map(symbol => parse_ground(symbol)))
  dry = (folds else "").lines().map(line => {
    bud = parse_bud(line)
    DryFlower { saucer: locate(map, bud.name), bud: Frozen.of(bud) }
  })

  Pond.new(Water.new(Frozen.of(Terrain { rows })), dry, locate(map, '@'))
}

fn parse_ground(symbol: u8) -> Ground {
  match symbol {
    '.' => :water
    '#' | '@' => :stone
    '%' => :reeds
    '>' => :leaf
    'A'..='Z' => :saucer
    else => panic("a map has an unknown symbol")
  }
}

fn parse_bud(line: Str) -> Bud {
  words = line.words().list()
  paper = Paper.from_name(words[1]) else panic("paper has to be thin or thick")
  var creases = List<Crease>()
  for word in words[2..] {
    side = Side.from_letter(Char(word[0])) else panic("a side has to be N, E, S or W")
    reach = creases.count(crease => crease.side == side) + 1
    creases.push(Crease {
      side,
      reach,
      turns: word[1..].to_int() else panic("a crease needs turns"),
    })
  }

  Bud { name: Char(line[0]), paper, creases }
}

fn locate(map: Str, symbol: Char) -> Square {
  for y, line in map.lines() {
    if line.char_list().find(symbol) is some(x) { return Square { x, y } }
  }

  panic("{symbol} isn't on the map")
}

test "a plan gives the ground, the beetle and each flower's folds" {
  pond = parse("..%>\n@A.#\n\nA thick W3 E4 E5")
  expect pond.water.terrain.rows
    == [[:water, :water, :reeds, :leaf], [:stone, :saucer, :water, :stone]]
  expect pond.beetle == Square { x: 0, y: 1 } and pond.dry[0].saucer == Square { x: 1, y: 1 }
  expect pond.dry[0].bud.paper == :thick
  expect pond.dry[0].bud.creases.map(crease => (crease.side, crease.reach, crease.turns))
    == [(:west, 1, 3), (:east, 1, 4), (:east, 2, 5)]
}
