// Checks crowded water, and whole crossings, against the plain model.
import random
import ./flower { Bud, Crease, Paper }
import ./grid { Side, Square }
import ./moves
import ./plain { Game, Model, Sketch, Spot }
import ./pond { Pond }
import ./terrain { Ground, Terrain }
import ./water { Water }

const size = 6

// Returns one random flower in both forms.
fn fold_flower(edit rng: random.Rng, name: Char, heart: Spot) -> (Bud, Sketch) {
  is_thick = rng.below(2) == 0
  var ways: List<(Side, Spot)> = [
    (:north, (0, -1)),
    (:east, (1, 0)),
    (:south, (0, 1)),
    (:west, (-1, 0)),
  ]
  var creases = List<Crease>(), folds = List<(Spot, Int)>()
  rng.shuffle(edit ways)
  for (side, step) in ways {
    for reach in 1..=rng.below(3) {
      turns = if is_thick { 3 + rng.below(3) } else { 1 + rng.below(2) }
      creases.push(Crease { side, reach, turns })
      folds.push(((step.0 * reach, step.1 * reach), turns))
    }
  }

  paper = if is_thick { Paper.thick } else { Paper.thin }
  (Bud { name, paper, creases }, Sketch { name, heart, folds, life: if is_thick { 20 } else { 9 } })
}

fn expect_same(water: Water, model: Model) {
  for y in -1..=water.terrain.rows.size {
    for x in -1..=water.terrain.rows[0].size {
      name = water.flower_at(Square { x, y }).map(index => water.flowers[index].name())
      expect name == model.paint.get((x, y))
    }
  }

  expect water.flowers.size == model.sketches.size
  for i, flower in water.flowers {
    var displayed = List<Int>()
    for index in flower.opened..flower.bud.creases.size {
      displayed.push(flower.turns_needed(index))
    }

    expect displayed == model.sketches[i].folds.map(fold => fold.1)
    expect flower.turns_left == model.sketches[i].life
    expect flower.name() == model.sketches[i].name
    expect (flower.heart.x, flower.heart.y) == model.sketches[i].heart
  }
}

test "crowded water behaves as the model does" {
  var shoves = 0, waits = 0, rides = 0
  for seed in 0..150 {
    var rng = random.new(u64(seed))
    var model = Model { free: Set(), paint: Map(), sketches: [], rider: (0, 0) }
    var rows = List.filled(size, List.filled(size, Ground.stone))
    for y in 0..size {
      for x in 0..size {
        if rng.below(12) > 0 {
          rows[y][x] = :water
          model.free.add((x, y))
        }
      }
    }

    var water = Water.new(Frozen.of(Terrain { rows }))
    for name in "ABCDEFGHIJKLMNOPQRSTUVWXYZ".chars {
      x = rng.below(size)
      y = rng.below(size)
      if rng.below(2) == 0 and water.is_clear(Square { x, y }) {
        (bud, sketch) = fold_flower(edit rng, name, (x, y))
        water.launch(Frozen.of(bud), Square { x, y })
        model.paint[(x, y)] = name
        model.sketches.push(sketch)
      }

      var rider = Square { x, y }
      model.rider = (x, y)
      events = water.pass_turn(edit rider)
      model.pass_turn()
      expect_same(water, model)
      expect (rider.x, rider.y) == model.rider
      shoves += events.count(event => event is :shoved(_, _, _))
      waits += events.count(event => event is :waited(_, _))
      if model.rider != (x, y) { rides += 1 }
    }
  }

  // The runs have to reach the hard cases.
  expect shoves > 100 and waits > 100 and rides > 10
}

fn expect_same_crossing(pond: Pond, game: Game) {
  expect_same(pond.water, game.model)
  expect (pond.beetle.x, pond.beetle.y) == game.model.rider
  expect pond.dry.map(flower => (flower.bud.name, (flower.saucer.x, flower.saucer.y)))
    == game.dry.map(sketch => (sketch.name, sketch.heart))
  expect (pond.outcome() is :crossed) == game.is_across()
  expect (pond.outcome() is :dunked) == game.is_dunked()
}

test "a crossing of a random basin goes as the model's does" {
  set_time_limit(120s)
  var shoves = 0, rides = 0, dunkings = 0, bad_tips = 0, tips = Set<u8>()
  for seed in 0..1500 {
    var rng = random.new(u64(seed))
    basin = plain.random_basin(edit rng)
    var pond = moves.start(basin), game = Game(basin)
    for _ in 0..60 {
      letter = game.restless_move(edit rng)
      before = game
      refusal = game.play(letter)
      var was_refused = false
      events = pond.play(moves.parse("{Char(letter)}")[0]) catch reason {
        was_refused = true
        if reason is :no_room_to_land(_) { bad_tips += 1 }
        []
      }

      expect was_refused == (refusal is not none)
      expect_same_crossing(pond, game)
      if was_refused { continue }
      shoves += events.count(event => event is :shoved(_, _, _))
      if game.dry.size < before.dry.size { tips.add(letter) }
      if game.model.rider != plain.plus(before.model.rider, plain.step_for(letter)) { rides += 1 }
      if game.is_dunked() { dunkings += 1 }
    }
  }

  // The runs have to reach the hard cases.
  expect shoves > 100 and rides > 10 and dunkings > 10 and bad_tips > 10 and tips.size == 4
}
