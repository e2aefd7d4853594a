// One paper flower: how it's folded, and how it opens once it's wet.
import ./grid { Side, Square }

// `life` is how many wet turns a flower floats for. Each crease takes from `quickest` to `slowest`.
pub table Paper | life: Int | quickest: Int | slowest: Int {
  thin          | 9         | 1             | 2
  thick         | 20        | 3             | 5
}

// Thick paper opens slowly and lasts, while thin paper is quick and soon sinks.
claim Paper.thick.quickest > Paper.thin.slowest and Paper.thick.life > Paper.thin.life

// A fold that lays one square of paper on the water, `reach` squares from the flower's heart, after
// `turns` wet turns. A long petal has several creases on the same side.
pub data Crease { side: Side, reach: Int, turns: Int }

pub fn Crease.square(self, heart: Square) -> Square { heart.toward(@side, @reach) }

// A flower as it was folded. Its creases are listed from the top of the bud down.
pub data Bud { name: Char, paper: Paper, creases: List<Crease> }

// A flower in the water.
pub type Flower {
  pub readonly bud: Frozen<Bud>,
  pub readonly heart: Square,
  // How many creases are open. They're always the first ones, so none is under a folded one.
  pub readonly opened: Int,
  // How many turns the top folded crease has been wet for.
  pub readonly soaked: Int,
  pub readonly turns_left: Int,
}
  claim 0 <= @opened <= @bud.creases.size

pub fn Flower.new(take bud: Frozen<Bud>, heart: Square) -> Flower {
  turns_left = bud.paper.life
  Flower { bud, heart, opened: 0, soaked: 0, turns_left }
}

pub fn Flower.name(self) -> Char { @bud.name }

// Returns the only crease that water can reach, or none if the flower is fully open.
pub fn Flower.top_crease(self) -> Crease? {
  if @opened < @bud.creases.size { @bud.creases[@opened] } else { none }
}

// Returns the number to display on a crease, which is how many more wet turns it needs.
pub fn Flower.turns_needed(self, index: Int) -> Int {
  require @opened <= index < @bud.creases.size

  @bud.creases[index].turns - if index == @opened { @soaked } else { 0 }
}

// Returns whether the top crease is soaked through, so that it opens as soon as it has room.
pub fn Flower.is_ready(self) -> Bool { @top_crease() is some(top) and @soaked >= top.turns }

pub fn Flower.covers(self, square: Square) -> Bool {
  square == @heart or @bud.creases[..@opened].any(crease => crease.square(@heart) == square)
}

// Gives the flower one wet turn.
pub fn Flower.soak(edit self) {
  @turns_left -= 1
  if @top_crease() is not none and not @is_ready() { @soaked += 1 }
}

pub fn Flower.open_top_crease(edit self) {
  // No crease opens before it has had all of its wet turns.
  proved require @is_ready()

  @opened += 1
  @soaked = 0
}

pub fn Flower.drift(edit self, side: Side) { @heart = @heart.next(side) }
