// A plain model of the game, for tests to compare with. It paints each flower's name on a map and
// crosses its creases off a list. It shares no code with the game, and even reads plans for itself.
import random

pub type Spot = (Int, Int)

// Each fold is the offset of its square from the heart, and the wet turns that it has left.
pub data Sketch { name: Char, heart: Spot, folds: List<(Spot, Int)>, life: Int }

// `news` says what happened in the last turn, and `rings` are the hearts of the flowers that sank.
pub data Model {
  free: Set<Spot>,
  paint: Map<Spot, Char>,
  sketches: List<Sketch>,
  rider: Spot,
  news: List<Text> = [],
  rings: List<Spot> = [],
}

const compass: List<(u8, Spot)> = [('N', (0, -1)), ('E', (1, 0)), ('S', (0, 1)), ('W', (-1, 0))]

// A dot, which is a wait, goes nowhere.
pub fn step_for(letter: u8) -> Spot { compass.first_where(way => way.0 == letter)?.1 else (0, 0) }

pub fn plus(a: Spot, b: Spot) -> Spot { (a.0 + b.0, a.1 + b.1) }

fn Model.push(edit self, name: Char, step: Spot) -> Bool {
  spots = @paint.keys().filter(spot => @paint.get(spot) == name)
  moved = spots.map(spot => plus(spot, step))
  if not moved.all(spot => @free.has(spot) and (spots.has(spot) or not @paint.has(spot))) {
    return false
  }

  @paint.retain((_, owner) => owner != name)
  for spot in moved { @paint[spot] = name }
  if spots.has(@rider) { @rider = plus(@rider, step) }
  for edit sketch in @sketches {
    if sketch.name == name { sketch.heart = plus(sketch.heart, step) }
  }

  true
}

fn word_for(offset: Spot) -> Str {
  if offset.1 < 0 { return "north" }
  if offset.1 > 0 { return "south" }
  if offset.0 > 0 { "east" } else { "west" }
}

pub fn Model.pass_turn(edit self) {
  @news = []
  for i in 0..@sketches.size {
    @sketches[i].life -= 1
    if @sketches[i].folds.is_empty() { continue }
    (offset, turns) = @sketches[i].folds[0]
    @sketches[i].folds[0].1 = max(turns - 1, 0)
    if turns > 1 { continue }
    name = @sketches[i].name
    spot = plus(@sketches[i].heart, offset)
    neighbor = @paint.get(spot)
    if not @free.has(spot)
        or (neighbor is some(other) and not @push(other, (offset.0.sign(), offset.1.sign()))) {
      @news.push("{name} waits for room to the {word_for(offset)}.")
      continue
    }

    deed = if neighbor is some(other) { "shoves {other}" } else { "opens" }
    @news.push("{name} {deed} {word_for(offset)}.")
    @paint[spot] = name
    _ = @sketches[i].folds.remove(0)
  }

  sunk = @sketches.filter(sketch => sketch.life == 0)
  @news += sunk.map(sketch => "{sketch.name} sinks.")
  @rings = sunk.map(sketch => sketch.heart)
  @sketches.retain(sketch => sketch.life > 0)
  @paint.retain((_, owner) => @sketches.any(sketch => sketch.name == owner))
}

// A whole crossing. The model's rider is the beetle, and a dry flower's heart is on its saucer.
pub data Game { map: Map<Spot, Char>, dry: List<Sketch>, model: Model }

pub fn Game.new(plan: Str) -> Game {
  lines = plan.lines()
  blank = lines.find_where(line => line.is_empty()) else panic("the plan has no flowers")
  var map = Map<Spot, Char>(), places = Map<Char, Spot>()
  for y, line in lines[..blank] {
    for x, symbol in line.char_list() {
      map[(x, y)] = symbol
      places[symbol] = (x, y)
    }
  }

  free = Set.of(map.keys().filter(spot => map.get(spot) == '.'))
  rider = places.get('@') else panic("the plan has no beetle")
  dry = lines[blank + 1..].map(line => read_flower(line, places))
  Game { map, dry, model: Model { free, paint: Map(), sketches: [], rider } }
}

fn read_flower(line: Str, places: Map<Char, Spot>) -> Sketch {
  words = line.words().list()
  var folds = List<(Spot, Int)>(), tips = Map<u8, Spot>()
  for word in words[2..] {
    tip = plus(tips.get(word[0]) else (0, 0), step_for(word[0]))
    tips[word[0]] = tip
    folds.push((tip, Int(word[1] - '0')))
  }

  name = Char(line[0])
  heart = places.get(name) else panic("{name} has no saucer")
  Sketch { name, heart, folds, life: if words[1] == "thick" { 20 } else { 9 } }
}

fn Game.bears(self, spot: Spot) -> Bool {
  @model.paint.has(spot) or @map.get(spot) is some('#' | '@' | '>' | 'A'..='Z')
}

pub fn Game.flower_on(self, spot: Spot) -> Sketch? {
  @model.sketches.first_where(sketch => @model.paint.get(spot) == sketch.name)
}

pub fn Game.is_across(self) -> Bool { @map.get(@model.rider) == '>' }

pub fn Game.is_dunked(self) -> Bool { not @bears(@model.rider) }

// Returns where a dry flower would land if the beetle tipped it with this step.
pub fn Game.landing(self, sketch: Sketch, step: Spot) -> Spot? {
  near = plus(sketch.heart, step)
  far = plus(near, step)
  if [near, far].all(spot => @model.free.has(spot) and not @model.paint.has(spot)) {
    far
  } else {
    none
  }
}

// Plays N, E, S, W or a dot. If that's refused, it returns what the player should be told.
pub fn Game.play(edit self, letter: u8) -> Text? {
  if @is_across() or @is_dunked() { return "The crossing is over." }
  step = step_for(letter)
  target = plus(@model.rider, step)
  if not @bears(target) { return "There's nothing to stand on there." }
  if @dry.find_where(sketch => sketch.heart == target) is some(index) {
    name = @dry[index].name
    heart = @landing(@dry[index], step)
      else return "{name} needs two squares of clear water beyond its saucer."
    @model.sketches.push(Sketch { ..@dry.remove(index), heart })
    @model.paint[heart] = name
  }

  @model.rider = target
  @model.pass_turn()
  none
}

// Picks any move now and then, but mostly one that crowds the water or keeps to the crowd.
pub fn Game.restless_move(self, edit rng: random.Rng) -> u8 {
  var letters = copy "NESW.".bytes
  rng.shuffle(edit letters)
  if rng.below(5) == 0 { return letters[0] }
  letters.max_by(letter => @appeal(step_for(letter))) else '.'
}

fn Game.appeal(self, step: Spot) -> Int {
  target = plus(@model.rider, step)
  if @dry.any(sketch => sketch.heart == target and @landing(sketch, step) is not none) { return 3 }
  if @model.sketches.count(sketch => not sketch.folds.is_empty()) > 1 {
    if @model.paint.has(target) { return 2 }
    if @model.paint.has(plus(target, step)) and @bears(target) { return 1 }
    if step == (0, 0) and @map.get(target) != '#' { return 1 }
  }

  if step != (0, 0) and @map.get(target) == '#' { 0 } else { -1 }
}

// Returns the plan of a small pool, with saucers all around it and a path behind them.
pub fn random_basin(edit rng: random.Rng) -> Text {
  reeds = if rng.below(3) == 0 { "%" } else { "." }
  var plan = """
    #########
    @#ABCDE##
    #F.....I#
    #G..{reeds}..J#
    #H.....K#
    ##LMNOP##
    ########>

    """
  for name in "ABCDEFGHIJKLMNOP".chars { plan.add("\n{name} {random_folds(edit rng)}") }
  plan
}

fn random_folds(edit rng: random.Rng) -> Text {
  is_thick = rng.below(2) == 0
  var folds = if is_thick { "thick" } else { "thin" }, sides = "NESW".char_list()
  rng.shuffle(edit sides)
  for side in sides {
    for _ in 0..rng.below(3) {
      folds.add(" {side}{if is_thick { 3 + rng.below(3) } else { 1 + rng.below(2) }}")
    }
  }

  folds
}

// Searches the plain model a turn at a time, and so doesn't depend on the solver.
pub fn fewest_turns(start: Game) -> Int? {
  var reached: List<Game> = [start], seen = Set<Text>(), turns = 0
  while not reached.is_empty() {
    turns += 1
    for game in replace(edit reached, []) {
      for letter in "NESW.".bytes {
        var next = game
        if next.play(letter) is not none { continue }
        if next.is_across() { return turns }
        if seen.add(
          "{next.model.rider} {next.model.sketches} {next.dry.map(sketch => sketch.name)}"
        ) {
          reached.push(next)
        }
      }
    }
  }

  none
}
