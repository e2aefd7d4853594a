// Checks crowded water against a plain model, which paints each flower's name on a map and crosses
// its creases off a list.
import random
import ./flower { Bud, Crease, Paper }
import ./grid { Side, Square }
import ./terrain { Ground, Terrain }
import ./water { Water }

const size = 6

type Spot = (Int, Int)

// Each fold is the offset of its square from the heart, and the wet turns that it has left.
data Sketch { name: Char, heart: Spot, folds: List<(Spot, Int)>, life: Int }
data Model { free: Set<Spot>, paint: Map<Spot, Char>, sketches: List<Sketch>, rider: Spot }

fn plus(a: Spot, b: Spot) -> Spot { (a.0 + b.0, a.1 + b.1) }

fn Model.push(edit self, name: Char, step: Spot) -> Bool {
  spots = @paint.keys().filter(spot => @paint.get(spot) == name)
  moved = spots.map(spot => plus(spot, step))
  if not moved.all(spot => @free.has(spot) and (spots.has(spot) or not @paint.has(spot))) {
    return false
  }

  @paint.retain((_, owner) => owner != name)
  for spot in moved { @paint[spot] = name }
  if spots.has(@rider) { @rider = plus(@rider, step) }
  for edit sketch in @sketches {
    if sketch.name == name { sketch.heart = plus(sketch.heart, step) }
  }

  true
}

fn Model.pass_turn(edit self) {
  for i in 0..@sketches.size {
    @sketches[i].life -= 1
    if @sketches[i].folds.is_empty() { continue }
    (offset, turns) = @sketches[i].folds[0]
    @sketches[i].folds[0].1 = max(turns - 1, 0)
    spot = plus(@sketches[i].heart, offset)
    if turns > 1 or not @free.has(spot) { continue }
    if @paint.get(spot) is some(other) and not @push(other, (offset.0.sign(), offset.1.sign())) {
      continue
    }

    @paint[spot] = @sketches[i].name
    _ = @sketches[i].folds.remove(0)
  }

  @sketches.retain(sketch => sketch.life > 0)
  @paint.retain((_, owner) => @sketches.any(sketch => sketch.name == owner))
}

// Returns one random flower in both forms.
fn fold_flower(edit rng: random.Rng, name: Char, heart: Spot) -> (Bud, Sketch) {
  is_thick = rng.below(2) == 0
  var ways: List<(Side, Spot)> = [
    (:north, (0, -1)),
    (:east, (1, 0)),
    (:south, (0, 1)),
    (:west, (-1, 0)),
  ]
  var creases = List<Crease>(), folds = List<(Spot, Int)>()
  rng.shuffle(edit ways)
  for (side, step) in ways {
    for reach in 1..=rng.below(3) {
      turns = if is_thick { 3 + rng.below(3) } else { 1 + rng.below(2) }
      creases.push(Crease { side, reach, turns })
      folds.push(((step.0 * reach, step.1 * reach), turns))
    }
  }

  paper = if is_thick { Paper.thick } else { Paper.thin }
  (Bud { name, paper, creases }, Sketch { name, heart, folds, life: if is_thick { 20 } else { 9 } })
}

fn expect_same(water: Water, model: Model) {
  for y in -1..=size {
    for x in -1..=size {
      name = water.flower_at(Square { x, y }).map(index => water.flowers[index].name())
      expect name == model.paint.get((x, y))
    }
  }

  expect water.flowers.size == model.sketches.size
  for i, flower in water.flowers {
    var displayed = List<Int>()
    for index in flower.opened..flower.bud.creases.size {
      displayed.push(flower.turns_needed(index))
    }

    expect displayed == model.sketches[i].folds.map(fold => fold.1)
    expect flower.turns_left == model.sketches[i].life
  }
}

test "crowded water behaves as the model does" {
  var shoves = 0, waits = 0, rides = 0
  for seed in 0..150 {
    var rng = random.new(u64(seed))
    var model = Model { free: Set(), paint: Map(), sketches: [], rider: (0, 0) }
    var rows = List.filled(size, List.filled(size, Ground.stone))
    for y in 0..size {
      for x in 0..size {
        if rng.below(12) > 0 {
          rows[y][x] = :water
          model.free.add((x, y))
        }
      }
    }

    var water = Water.new(Frozen.of(Terrain { rows }))
    for name in "ABCDEFGHIJKLMNOPQRSTUVWXYZ".chars {
      x = rng.below(size)
      y = rng.below(size)
      if rng.below(2) == 0 and water.is_clear(Square { x, y }) {
        (bud, sketch) = fold_flower(edit rng, name, (x, y))
        water.launch(Frozen.of(bud), Square { x, y })
        model.paint[(x, y)] = name
        model.sketches.push(sketch)
      }

      var rider = Square { x, y }
      model.rider = (x, y)
      events = water.pass_turn(edit rider)
      model.pass_turn()
      expect_same(water, model)
      expect (rider.x, rider.y) == model.rider
      shoves += events.count(event => event is :shoved(_, _, _))
      waits += events.count(event => event is :waited(_, _))
      if model.rider != (x, y) { rides += 1 }
    }
  }

  // The runs have to reach the hard cases.
  expect shoves > 100 and waits > 100 and rides > 10
}
