// One paper flower: how it's folded, and how it opens once it's wet.
import ./grid { Side, Square }

// `life` is how many wet turns a flower floats for. Each crease takes from `quickest` to `slowest`.
pub table Paper | life: Int | quickest: Int | slowest: Int {
  thin          | 9         | 1             | 2
  thick         | 20        | 3             | 5
}

// Thick paper opens slowly and lasts, while thin paper is quick and soon sinks.
claim Paper.thick.quickest > Paper.thin.slowest and Paper.thick.life > Paper.thin.life

// A fold that lays one square of paper on the water, `reach` squares from the flower's heart, after
// `turns` wet turns. A long petal has several creases on the same side.
pub data Crease { side: Side, reach: Int, turns: Int }

pub spec fn Crease.lands_on(self, heart: Square, x: Int, y: Int) -> Bool {
  match @side {
    :north => x == heart.x and y == heart.y - @reach
    :east => x == heart.x + @reach and y == heart.y
    :south => x == heart.x and y == heart.y + @reach
    :west => x == heart.x - @reach and y == heart.y
  }
}

pub fn Crease.square(self, heart: Square) -> Square { heart.toward(@side, @reach) }

fn suits(paper: Paper, creases: [Crease]) -> Bool {
  creases.all(crease => paper.quickest <= crease.turns <= paper.slowest)
}

// Returns whether each petal starts beside the heart, and goes on from there with no gaps.
fn unrolls_outward(creases: [Crease]) -> Bool {
  every i, crease in creases {
    crease.reach == 1
      or (i > 0
        and crease.reach > 1
        and creases[i - 1].side == crease.side
        and creases[i - 1].reach == crease.reach - 1)
  }
}

fn has_no_repeats(creases: [Crease]) -> Bool {
  every i in 0..creases.size, j in 0..i {
    creases[i].side != creases[j].side or creases[i].reach != creases[j].reach
  }
}

// A flower as it was folded. Its creases are listed from the top of the bud down.
pub data Bud { name: Char, paper: Paper, creases: List<Crease> }
  where suits(paper, creases) and unrolls_outward(creases) and has_no_repeats(creases)

// Every crease takes time, and any in thick paper takes longer than any in thin.
pub proof fn thick_opens_slower(thick: Bud, thin: Bud) {
  require thick.paper is :thick and thin.paper is :thin

  claim every slow in thick.creases, quick in thin.creases { slow.turns > quick.turns > 0 }
}

// A flower in the water.
pub type Flower {
  pub readonly bud: Frozen<Bud>,
  pub readonly heart: Square,
  // How many creases are open. They're always the first ones, so none is under a folded one.
  pub readonly opened: Int,
  // How many turns the top folded crease has been wet for.
  pub readonly soaked: Int,
  pub readonly turns_left: Int,
}
  claim 0 <= @opened <= @bud.creases.size
  claim 0 <= @soaked <= if @opened < @bud.creases.size { @bud.creases[@opened].turns } else { 0 }

pub fn Flower.new(take bud: Frozen<Bud>, heart: Square) -> Flower {
  turns_left = bud.paper.life
  Flower { bud, heart, opened: 0, soaked: 0, turns_left }
}

pub fn Flower.name(self) -> Char { @bud.name }

// Returns the only crease that water can reach, or none if the flower is fully open.
pub fn Flower.top_crease(self) -> Crease? {
  // It opens onto a new square, which is next to one that the flower is already on.
  claim if result is some(top) {
    every x: Int, y: Int {
      if top.lands_on(@heart, x, y) {
        not @lies_on(x, y) and @lies_on(x - top.side.dx, y - top.side.dy)
      }
    }
  }

  if @opened < @bud.creases.size { @bud.creases[@opened] } else { none }
}

// Returns the number to display on a crease, which is how many more wet turns it needs.
pub fn Flower.turns_needed(self, index: Int) -> Int {
  require @opened <= index < @bud.creases.size
  claim never panics

  // A crease shows all of its turns until it's on top, and shows 0 just when it's soaked through.
  claim 0 <= result <= @bud.creases[index].turns
  claim if index > @opened or @soaked == 0 { result == @bud.creases[index].turns }
  claim (result == 0) == (index == @opened and @is_ready())

  @bud.creases[index].turns - if index == @opened { @soaked } else { 0 }
}

// Returns whether the top crease is soaked through, so that it opens as soon as it has room.
pub fn Flower.is_ready(self) -> Bool {
  @opened < @bud.creases.size and @soaked >= @bud.creases[@opened].turns
}

// Says whether the flower's heart or one of its open petals is on this square.
pub spec fn Flower.lies_on(self, x: Int, y: Int) -> Bool {
  (x == @heart.x and y == @heart.y)
    or any i in 0..@opened { @bud.creases[i].lands_on(@heart, x, y) }
}

pub fn Flower.covers(self, square: Square) -> Bool {
  claim result == @lies_on(square.x, square.y)

  square == @heart or @bud.creases[..@opened].any(crease => crease.square(@heart) == square)
}

// Returns whether `test` holds for every square that the flower covers.
pub fn Flower.all_squares(self, test: fn(Square) -> Bool) -> Bool {
  test(@heart) and @bud.creases[..@opened].all(crease => test(crease.square(@heart)))
}

// Gives the flower one wet turn.
pub fn Flower.soak(edit self) {
  @turns_left -= 1
  if @opened < @bud.creases.size and not @is_ready() { @soaked += 1 }
}

pub fn Flower.open_top_crease(edit self) {
  // No crease opens before it has had all of its wet turns.
  proved require @is_ready()
  claim every x: Int, y: Int {
    @lies_on(x, y) == ((old self).lies_on(x, y) or @bud.creases[old @opened].lands_on(@heart, x, y))
  }

  @opened += 1
  @soaked = 0
}

pub fn Flower.drift(edit self, side: Side) {
  claim every x: Int, y: Int {
    @lies_on(x, y) == (old self).lies_on(x - side.dx, y - side.dy)
  }

  @heart = @heart.next(side)
}

// Says whether this could be `before` a turn later, wherever it has been pushed to. Either its top
// crease needed at most one more turn and has opened, or that crease is one turn wetter.
pub spec fn Flower.is_a_turn_after(self, before: Flower) -> Bool {
  if @bud != before.bud or @turns_left != before.turns_left - 1 { return false }
  if before.opened >= @bud.creases.size {
    return @opened == before.opened and @soaked == before.soaked
  }

  needed = @bud.creases[before.opened].turns - before.soaked
  (@opened == before.opened + 1 and needed <= 1 and @soaked == 0)
    or (@opened == before.opened and @soaked == before.soaked + if needed > 0 { 1 } else { 0 })
}

// Says whether the top crease shows 1 or 0, so that it's due to open in the coming turn.
pub spec fn Flower.is_due(self) -> Bool {
  @opened < @bud.creases.size and @turns_needed(@opened) <= 1
}

// A turn takes one off the number that the top crease shows, as far as 0, and leaves the numbers
// under it alone. Only a crease that was due opens.
pub proof fn numbers_count_down(before: Flower, after: Flower) {
  require after.is_a_turn_after(before)

  claim after.opened == before.opened or (after.opened == before.opened + 1 and before.is_due())
  claim every index in after.opened..after.bud.creases.size {
    shown = before.turns_needed(index)
    after.turns_needed(index) == if index == before.opened { max(shown - 1, 0) } else { shown }
  }
}

// Says whether the flower has had exactly one wet turn since it was dry.
pub spec fn Flower.is_on_first_turn(self) -> Bool {
  @turns_left == @bud.paper.life - 1
    and ((@opened == 0 and @soaked <= 1)
      or (@opened == 1 and @bud.creases[0].turns <= 1 and @soaked == 0))
}
