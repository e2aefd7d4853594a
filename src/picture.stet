// Draws a pond. Each square is a tile of five columns by three rows.
import extra/tui { Frame, Style }
import ./attempt { Attempt }
import ./flower { Bud, Crease, Flower, Paper }
import ./forecast { Forecast }
import ./grid { Side, Square }
import ./palette { Tint }
import ./pond { Pond }
import ./terrain { Ground }
import ./water { Event }

pub const tile_columns = 5
pub const tile_rows = 3

// A space in a sprite leaves what's under it.
type Sprite = [Str; 3]

const slab: Sprite = ["▟███▙", "█████", "▜███▛"]

table petal_sprite(side: Side, is_tip: Bool) -> Sprite {
  :north | true  => [" ▗█▖ ", "▟███▙", "▜███▛"]
  :south | true  => ["▟███▙", "▜███▛", " ▝█▘ "]
  :east  | true  => ["▟█▄▖ ", "█████", "▜█▀▘ "]
  :west  | true  => [" ▗▄█▙", "█████", " ▝▀█▛"]
  _      | false => slab
}

// Thick paper has a double line down the middle of each petal.
table rib_sprite(side: Side, paper: Paper) -> Sprite {
  :north | :thin  => ["", "  │", "  │"]
  :north | :thick => ["", "  ║", "  ║"]
  :south | :thin  => ["  │", "  │", ""]
  :south | :thick => ["  ║", "  ║", ""]
  :east  | :thin  => ["", "────", ""]
  :east  | :thick => ["", "════", ""]
  :west  | :thin  => ["", " ────", ""]
  :west  | :thick => ["", " ════", ""]
}

// Marks a side of a bud that still has a petal to open.
table fold_sprite(side: Side) -> Sprite {
  :north => ["  ▴", "", ""]
  :east  => ["", "   ▸", ""]
  :south => ["", "", "  ▾"]
  :west  => ["", " ◂", ""]
}

fn stamp(edit frame: Frame, square: Square, sprite: Sprite, style: Style) {
  for row, line in sprite {
    for column, char in line.char_list() {
      if char != ' ' {
        frame.put(square.x * tile_columns + column, square.y * tile_rows + row, "{char}", style)
      }
    }
  }
}

pub fn draw(attempt: Attempt) -> Frame {
  draw_pond(attempt.pond, attempt.turns.size, attempt.events())
}

// The cursor takes only the corners of its tile, which no label uses.
pub fn draw_with_cursor(start: Pond, cursor: Square) -> Frame {
  var frame = draw_pond(start, turn: 0, events: [])
  stamp(edit frame, cursor, ["┏   ┓", "", "┗   ┛"], palette.ink.on(palette.pollen, bold: true))
  frame
}

// `events` are what happened in the last turn.
fn draw_pond(pond: Pond, turn: Size, events: [Event]) -> Frame {
  rows = pond.water.terrain.rows
  var frame = Frame.new((rows[0].size * tile_columns, rows.size * tile_rows))
  for row in 0..frame.rows {
    frame.put(0, row, " ".repeat(frame.columns), palette.ripple.on(palette.water))
  }

  for y, row in rows {
    for x, ground in row { draw_ground(edit frame, Square { x, y }, ground, turn) }
  }

  forecasts = forecast.all(pond)
  for expected in forecasts {
    if pond.water.is_clear(expected.square) { draw_shadow(edit frame, expected) }
  }

  for event in events {
    if event is :sank(_, heart) {
      stamp(edit frame, heart, [" ∘ ° ", "( ○ )", " ° ∘ "], palette.foam.on(palette.water))
    }
  }

  for flower in pond.dry { draw_dry_flower(edit frame, flower.saucer, flower.bud.value) }
  for flower in pond.water.flowers { draw_flower(edit frame, flower) }
  draw_beetle(edit frame, pond)
  for expected in forecasts { draw_label(edit frame, expected) }
  frame
}

// Stones differ a little, so that a path reads as separate squares.
fn stone_tint(square: Square) -> Tint {
  palette.stone.mixed_with(palette.water, (square.x + square.y * 2).floor_mod(3) * 12)
}

fn draw_ground(edit frame: Frame, square: Square, ground: Ground, turn: Int) {
  match ground {
    :water => {
      // The ripples move on with each turn, so even a wait shows.
      ripples: [Sprite; 3] = [[" ~", "", ""], ["", "  ~~", ""], ["", "", "   ~"]]
      phase = (square.x * square.x * 3 + square.y * 7 + square.x * square.y + turn) % 8
      if ripples.get(phase) is some(sprite) {
        stamp(edit frame, square, sprite, palette.ripple.on(palette.water))
      }
    }
    :stone => stamp(edit frame, square, slab, stone_tint(square).on(palette.water))
    :saucer => {
      stamp(edit frame, square, slab, palette.saucer.on(palette.water))
      stamp(edit frame, square, ["", "( ◦ )", ""], palette.cream.on(palette.saucer))
    }
    :leaf => {
      stamp(edit frame, square, [" ▄███", "▟███▛", "███▀ "], palette.leaf.on(palette.water))
      stamp(edit frame, square, ["   /", "  ★", " /"], palette.water.on(palette.leaf))
    }
    :reeds => {
      sprite: Sprite = if (square.x + square.y) % 2 == 0 {
        [" ╿ ╷ ", `\│╿│/`, ` \│/ `]
      } else {
        ["╷ ╿  ", "│╷│╿/", `\││/ `]
      }

      stamp(edit frame, square, sprite, palette.reed.on(palette.water))
    }
    :rim => {}
  }
}

fn draw_folds(edit frame: Frame, square: Square, name: Char, folded: [Crease], tint: Tint) {
  for crease in folded {
    stamp(edit frame, square, fold_sprite(crease.side), palette.ink.on(tint))
  }

  stamp(edit frame, square, ["", "  {name}", ""], palette.ink.on(tint, bold: true))
}

fn draw_dry_flower(edit frame: Frame, saucer: Square, bud: Bud) {
  tint = palette.paper(bud)
  stamp(edit frame, saucer, [" ▄█▄", "▐███▌", " ▀█▀"], tint.on(palette.saucer))
  draw_folds(edit frame, saucer, bud.name, bud.creases, tint)
}

// Paper takes on the water's color in its last few turns.
fn wet_tint(flower: Flower) -> Tint {
  share = match flower.turns_left {
    1 => 50
    2 => 35
    3 => 20
    else => 0
  }

  palette.paper(flower.bud.value).mixed_with(palette.water, share)
}

fn draw_flower(edit frame: Frame, flower: Flower) {
  tint = wet_tint(flower)
  for crease in flower.bud.creases[..flower.opened] {
    square = crease.square(flower.heart)
    is_tip = not flower.covers(square.next(crease.side))
    stamp(edit frame, square, petal_sprite(crease.side, is_tip), tint.on(palette.water))
    stamp(edit frame, square, rib_sprite(crease.side, flower.bud.paper), palette.ink.on(tint))
  }

  stamp(edit frame, flower.heart, slab, tint.on(palette.water))
  draw_folds(edit frame, flower.heart, flower.name(), flower.bud.creases[flower.opened..], tint)
  if flower.top_crease() is none {
    stamp(edit frame, flower.heart, [" ▄▄▄", "", " ▀▀▀"], palette.pollen.on(tint))
    stamp(edit frame, flower.heart, ["", " ·{flower.name()}·", ""], palette.ink.on(palette.pollen))
  }
}

fn surface_tint(pond: Pond, square: Square) -> Tint {
  if pond.water.flower_at(square) is some(index) { return wet_tint(pond.water.flowers[index]) }
  match pond.water.terrain.at(square) {
    :stone => stone_tint(square)
    :saucer => palette.saucer
    :leaf => palette.leaf
    :water | :reeds | :rim => palette.water
  }
}

fn draw_beetle(edit frame: Frame, pond: Pond) {
  under = surface_tint(pond, pond.beetle)
  if pond.outcome() is :dunked {
    stamp(edit frame, pond.beetle, [`°\│/°`, "(   )", " ~~~ "], palette.foam.on(under))
  } else {
    stamp(edit frame, pond.beetle, [` \▄/ `, "", ` / \ `], palette.ink.on(under))
    stamp(edit frame, pond.beetle, ["", "", "  ▀"], palette.shell.on(under))
  }

  stamp(edit frame, pond.beetle, ["", " •┃• ", ""], palette.ink.on(palette.shell))
}

// A shadow is only a background, so that it can't be taken for footing on a screen with no colors.
fn draw_shadow(edit frame: Frame, expected: Forecast) {
  left = expected.square.x * tile_columns
  top = expected.square.y * tile_rows
  style = expected.tint.on(palette.shadow)
  for row in top..top + tile_rows { frame.put(left, row, " ".repeat(tile_columns), style) }
}

// A crease's label is on the edge that its petal comes from, so petals that meet don't hide each
// other's labels, or the middle of the beetle.
fn draw_label(edit frame: Frame, expected: Forecast) {
  quiet = expected.tint.on(palette.shadow)
  match expected.part {
    :heart(name) => stamp(edit frame, expected.square, ["", " ({name})", ""], quiet)
    :crease(side, turns, is_soaking) => {
      sprite: Sprite = match side {
        :north => ["", "", "  {side.arrow}{turns}"]
        :east => ["", "{side.arrow}{turns}", ""]
        :south => ["  {side.arrow}{turns}", "", ""]
        :west => ["", "   {side.arrow}{turns}", ""]
      }

      stamp(
        edit frame,
        expected.square,
        sprite,
        if is_soaking { palette.soaking(expected.tint) } else { quiet },
      )
    }
  }
}
