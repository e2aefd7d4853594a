// Plays each basin by its keys, and after every key reads the screen back and compares it with the
// plain model.
import random
import system { FakeDisk }
import extra/tui { Frame, Style }
import ./app { App }
import ./attempt { Attempt }
import ./basin { Basin }
import ./fifteen
import ./moves
import ./palette { Tint }
import ./picture
import ./places { basin_file, home_env }
import ./plain { Game, Sketch, Spot }
import ./pond { Pond }
import ./samples
import ./solver
import ./window { Window, news_row }

// The bests are saved on a disk in memory.
with Env = home_env(), Fs, Disk, FileInfo, FileControl = FakeDisk.new()

data Cell { char: Char, style: Style }
type Cells = List<List<Cell>>

// A window and the plain model, which are given the same moves. `history` has the model after each
// turn, and starts with the basin as it was laid out.
type Pair { window: Window, history: List<Game> }

fn Pair.new(basin: Size) -> Pair {
  var app = App.new()
  app.start_basin(basin)
  Pair { window: Window.showing(app), history: [Game(fifteen.all[basin].plan)] }
}

fn Pair.game(self) -> read Game { @history[@history.size - 1] }

table key_for(letter: u8) -> Str {
  'N'  => "w"
  'E'  => "d"
  'S'  => "s"
  'W'  => "a"
  else => " "
}

fn Pair.play(edit self, letter: u8) {
  var game = copy @game()
  refusal = game.play(letter)
  if refusal is none { @history.push(game) }
  @press_and_compare(key_for(letter), refusal)
}

fn Pair.undo(edit self) {
  if @history.size > 1 { _ = @history.pop() }
  @press_and_compare("u")
}

fn Pair.press_and_compare(edit self, key: Str, refusal: Text? = none) {
  frame = @window.frame_after(key)
  expect frame.text()
    .lines()[0]
    .contains("Turn {@history.size - 1} · Par {@window.app.crossing.basin.par}")
  cells = read_cells(frame)
  @expect_picture(cells)
  @expect_cards(cells)
  @expect_news(cells[news_row], refusal)
}

fn read_cells(frame: Frame) -> Cells {
  frame.runs().map(row => row.flat_map(run => run.text.char_list()
    .map(char => Cell { char, style: run.style })))
}

fn cell_at(cells: Cells, spot: Spot, column: Int, row: Int) -> Cell {
  cells[1 + spot.1 * 3 + row][1 + spot.0 * 5 + column]
}

// `label` is where a folded petal's arrow is in the tile that it will lie on, and `mark` is where
// its marker is in the tile of its heart.
data Way { step: Spot, arrow: Char, label: Spot, marker: Char, mark: Spot }

const ways = [
  Way { step: (0, -1), arrow: '↑', label: (2, 2), marker: '▴', mark: (2, 0) },
  Way { step: (1, 0), arrow: '→', label: (0, 1), marker: '▸', mark: (3, 1) },
  Way { step: (0, 1), arrow: '↓', label: (2, 0), marker: '▾', mark: (2, 2) },
  Way { step: (-1, 0), arrow: '←', label: (3, 1), marker: '◂', mark: (1, 1) },
]

fn way_to(offset: Spot) -> Way {
  ways.first_where(way => way.step == (offset.0.sign(), offset.1.sign())) else panic("it's a heart")
}

fn Pair.dye(self, name: Char) -> Tint {
  dry = @window.app.crossing.attempt.turns.first()?.before.dry
    else @window.app.crossing.attempt.pond.dry
  palette.paper(
    dry.first_where(flower => flower.bud.name == name)?.bud.value else panic("{name} isn't here")
  )
}

// Returns each flower that the beetle's next step could tip, as it would lie once it had landed.
fn previews(game: Game) -> List<Sketch> {
  ways.filter_map(way => {
    sketch = try game.dry.first_where(dry => dry.heart == plain.plus(game.model.rider, way.step))
    Sketch { ..sketch, heart: try game.landing(sketch, way.step) }
  })
}

fn Pair.expect_picture(self, cells: Cells) {
  labels = @labels()
  for spot, _ in @game().map {
    expect (spot, read_middle(cells, spot)) == (spot, @middle_of(spot))
    @expect_dye(cells, spot)
    for way in ways {
      expect (spot, way.arrow, read_label(cells, spot, way))
        == (spot, way.arrow, labels.get((spot, way.step)))

      // A mark shares its cell with the label of a petal that comes the other way.
      is_hidden = spot == @game().model.rider or labels.has((spot, (-way.step.0, -way.step.1)))
      is_marked = cell_at(cells, spot, way.mark.0, way.mark.1).char == way.marker
      expect (spot, way.marker, is_marked)
        == (spot, way.marker, @has_fold(spot, way) and not is_hidden)
    }
  }
}

// Reads ripples as plain water, and reeds as they're written in a plan.
fn read_middle(cells: Cells, spot: Spot) -> Char {
  middle = cell_at(cells, spot, 2, 1)
  if middle.style == palette.reed.on(palette.water) { return '%' }
  if middle.char == '~' { ' ' } else { middle.char }
}

fn read_label(cells: Cells, spot: Spot, way: Way) -> Label? {
  if cell_at(cells, spot, way.label.0, way.label.1).char != way.arrow { return none }
  number = cell_at(cells, spot, way.label.0 + 1, way.label.1)
  Label { turns: "{number.char}", style: number.style }
}

fn Pair.has_fold(self, heart: Spot, way: Way) -> Bool {
  (@game().dry + @game().model.sketches).any(
    sketch => sketch.heart == heart and sketch.folds.any(fold => way_to(fold.0) == way)
  )
}

// Paper has its own flower's dye, even under the beetle, and fades in its last three turns.
fn Pair.expect_dye(self, cells: Cells, spot: Spot) {
  owner = @game().flower_on(spot) else return
  tint = @dye(owner.name).mixed_with(palette.water, [0, 50, 35, 20].get(owner.life) else 0)
  has_beetle = spot == @game().model.rider
  has_pollen = spot == owner.heart and owner.folds.is_empty() and not has_beetle
  cell = if has_beetle { cell_at(cells, spot, 1, 0) } else { cell_at(cells, spot, 2, 1) }
  expect cell.style.background
    == palette.ink.on(if has_pollen { palette.pollen } else { tint }).background
}

data Label { turns: Text, style: Style }

// Gives the label for each square and way. Where two flowers share one, it's a soaking crease's,
// or else the younger flower's.
fn Pair.labels(self) -> Map<(Spot, Spot), Label> {
  game = @game()
  var labels = Map<(Spot, Spot), Label>(), soaking = Set<(Spot, Spot)>()
  for sketch in previews(game) + game.model.sketches {
    dye = @dye(sketch.name)
    for index, (offset, turns) in sketch.folds {
      is_soaking = index == 0 and game.model.sketches.has(sketch)
      place = (plain.plus(sketch.heart, offset), way_to(offset).step)
      if is_soaking {
        labels[place] = Label { turns: "{turns}", style: palette.soaking(dye) }
        soaking.add(place)
      } else if not soaking.has(place) {
        labels[place] = Label { turns: "{turns}", style: dye.on(palette.shadow) }
      }
    }
  }

  labels
}

// Returns what belongs in the very middle of a square's tile, which no label covers.
fn Pair.middle_of(self, spot: Spot) -> Char {
  game = @game()
  if spot == game.model.rider { return '┃' }
  for sketch in game.dry + game.model.sketches + previews(game) {
    if sketch.heart == spot { return sketch.name }
  }

  if game.flower_on(spot) is some(owner) {
    is_thick = @history[0].dry.any(dry => dry.name == owner.name and dry.life == 20)
    if spot.0 == owner.heart.0 {
      return if is_thick { '║' } else { '│' }
    }

    return if is_thick { '═' } else { '─' }
  }

  match game.map.get(spot) {
    some('#' | '@') => '█'
    some('A'..='Z') => '◦'
    some('>') => '★'
    some('%') => '%'
    else => if game.model.rings.has(spot) { '○' } else { ' ' }
  }
}

fn text_of(cells: [Cell]) -> Text { cells.map(cell => "{cell.char}").join("").trim() }

fn Pair.expect_cards(self, cells: Cells) {
  for index, written in @history[0].dry {
    afloat = @game().model.sketches.first_where(sketch => sketch.name == written.name)
    (state, folded) = if @game().dry.has(written) {
      ("lasts {written.life}", written.folds)
    } else if afloat is some(sketch) {
      ("sinks in {sketch.life}", sketch.folds)
    } else {
      ("sunk", [])
    }

    spent = written.folds[..written.folds.size - folded.size].map(fold => "{way_to(fold.0).arrow}·")
    to_come = folded.map(fold => "{way_to(fold.0).arrow}{fold.1}")
    paper = if written.life == 20 { "thick" } else { "thin " }
    heading = cells[2 + index * 3][57..]
    folds = cells[3 + index * 3][57..]
    expect text_of(heading) == "{written.name}  {paper} {state}"
    expect heading[2].style.background == palette.ink.on(@dye(written.name)).background
    expect text_of(folds) == (spent + to_come).join(" ")

    // Only the crease that's soaking is picked out.
    picked = folds.filter(cell => cell.style == palette.soaking(@dye(written.name)))
    expect text_of(picked) == if afloat is none { "" } else { to_come.first() else "" }
  }
}

fn warnings(game: Game) -> List<Text> {
  underfoot = game.flower_on(game.model.rider) else return []
  if underfoot.life == 1 { return ["Step off {underfoot.name} now!"] }
  if underfoot.life <= 3 { ["{underfoot.name} sinks in {underfoot.life} turns."] } else { [] }
}

fn Pair.expect_news(self, line: [Cell], refusal: Text?) {
  game = @game()
  if game.is_across() or game.is_dunked() {
    expect text_of(line).starts_with(
      if game.is_across() { "Across in {@history.size - 1} turns!" } else { "Splash!" }
    )
    return
  }

  expect line[1].style.bold == not warnings(game).is_empty()
  expect text_of(line)
    == if refusal is some(reason) {
      (warnings(game) + [reason]).join(" ")
    } else {
      news_that_fits(game, 78)
    }
}

fn news_that_fits(game: Game, room: Int) -> Text {
  var sentences = warnings(game)
  sentences += game.model.news.filter(sentence => sentence.contains("shoves"))
  sentences += game.model.news.filter(sentence => not sentence.contains("shoves"))
  for word in ["waits", "opens", "shoves"] {
    for index in reverse 0..sentences.size {
      if sentences.join(" ").size > room and sentences[index].contains(word) {
        _ = sentences.remove(index)
      }
    }
  }

  sentences.join(" ")
}

fn route_across(basin: Size) -> List<u8> {
  route = solver.shortest_route(Basin.built_in(basin).start()) else panic("it can't be crossed")
  route.map(move => if move is :walk(side) { side.name.upper_ascii()[0] } else { '.' })
}

test "the screen shows what the model does, all the way across and back by undo" {
  set_time_limit(120s)
  basin = each(0..fifteen.all.size)
  route = route_across(basin)
  var pair = Pair(basin)
  pair.press_and_compare("")
  for letter in route { pair.play(letter) }
  expect pair.game().is_across()
  for _ in route { pair.undo() }
}

// The route gets flowers afloat and the beetle onto them, which random keys would seldom do.
test "the screen shows what the model does when the player strays at any point of the route" {
  set_time_limit(120s)
  basin = each(0..fifteen.all.size)
  var pair = Pair(basin), rng = random.new(u64(basin))
  for letter in route_across(basin) {
    turns = pair.history.size
    for _ in 0..8 { pair.play(pair.game().restless_move(edit rng)) }
    while pair.history.size > turns { pair.undo() }
    pair.play(letter)
  }
}

// This knows nothing of which label goes on top.
fn expect_countdowns(attempt: Attempt, game: Game) {
  rows = picture.draw(attempt).text().lines().map(row => row.char_list())
  for sketch in game.model.sketches {
    (offset, turns) = sketch.folds.first() else continue
    spot = plain.plus(sketch.heart, offset)
    if not game.map.has(spot) { continue }
    way = way_to(offset)
    label = rows[spot.1 * 3 + way.label.1][spot.0 * 5 + way.label.0..]
    expect (spot, "{label[0]}{label[1]}") == (spot, "{way.arrow}{turns}")
  }
}

test "in every position that a player can reach, the map shows each crease that's counting down" {
  set_time_limit(120s)
  index = each(0..fifteen.all.size)
  start = Basin.built_in(index).start()
  var seen = Set.of([start])
  var pending: List<(Pond, Game)> = [(start, Game(fifteen.all[index].plan))]
  while pending.pop() is some((pond, game)) {
    expect_countdowns(Attempt.new(pond), game)
    for letter in "NESW.".bytes {
      var next_pond = pond, next_game = game
      if next_game.play(letter) is not none { continue }
      _ = next_pond.play(moves.parse("{Char(letter)}")[0])
      if seen.add(next_pond) { pending.push((next_pond, next_game)) }
    }
  }
}

// Plays every turn that can be played from here, and calls `check` after each that leaves the
// crossing going on.
fn each_turn(edit app: App, game: Game, edit seen: Set<Pond>, check: fn(App, Game)) {
  for letter in "NESW.".bytes {
    var next = game
    if next.play(letter) is not none or next.is_across() or next.is_dunked() { continue }
    app.play(moves.parse("{Char(letter)}")[0])
    check(app, next)
    if seen.add(app.crossing.attempt.pond) { each_turn(edit app, next, edit seen, check) }
    app.undo()
  }
}

test "on every turn that a player can play, the news gives each shove, sinking and warning" {
  set_time_limit(120s)
  var pair = Pair(each(0..fifteen.all.size)), seen = Set<Pond>(), heard = Set<List<Text>>()
  each_turn(edit pair.window.app, pair.history[0], edit seen, (app, game) => {
    // Most turns have the same to tell as an earlier one, and drawing them all would be slow.
    if not heard.add(warnings(game) + game.model.news) { return }
    vital = game.model.news.filter(told => told.contains("shoves") or told.contains("sinks"))
    for (columns, room) in [(80, 78), (81, 79), (120, 78)] {
      line = Window.showing(app, (columns, 24)).news()
      for sentence in warnings(game) + vital { expect line.contains(sentence) }
      expect line == news_that_fits(game, room)
    }
  })
}

test "on every turn in a busy basin, the news gives each sinking and warning" {
  set_time_limit(120s)
  Fs.write_file(basin_file("Busy"), samples.busy)
  var app = App.new(), seen = Set<Pond>(), heard = Set<List<Text>>(), shortened = 0
  app.pick_own("Busy")
  each_turn(edit app, Game(samples.busy.trim_end()), edit seen, (played, game) => {
    if not heard.add(warnings(game) + game.model.news) { return }
    line = Window.showing(played).news()
    expect line == news_that_fits(game, 78)
    for sentence in warnings(game) + game.model.news.filter(told => told.contains("sinks")) {
      expect line.contains(sentence)
    }

    if game.model.news.any(told => told.contains("shoves") and not line.contains(told)) {
      shortened += 1
    }
  })

  // The turns have to reach the hard case.
  expect shortened >= 3
}
