import ./plan
import ./samples { side_step }

// The beetle is at (0, 2), A at (2, 2), B at (6, 3) and the leaf at (6, 6).
fn bench_at(x: Int, y: Int, text: Str = side_step) -> Bench {
  Bench { made: plan.read(text), place: y * design.width + x }
}

fn Bench.plan(self) -> Text { plan.write(@made) }

test "the cursor starts on the beetle, and stops at the rim" {
  (side, x, y) =
    each<(Side, Int, Int)>((:north, 0, 0), (:east, 10, 2), (:south, 0, 6), (:west, 0, 2))
  var bench = Bench(plan.read(side_step))
  for _ in 0..12 { bench.move_cursor(side) }
  expect bench.cursor() == Square { x, y } and bench.plan() == side_step
}

test "painting changes just the square at the cursor" {
  (mark, row) = each<(Mark, Str)>((:water, "@.A"), (:stone, "@#A"), (:reeds, "@%A"))
  expect bench_at(1, 2).edited(:paint(mark)).plan() == side_step.replace("@#A", row)
}

test "the beetle and the leaf leave a stone behind, and can't be painted over" {
  expect bench_at(3, 2).edited(:paint(:beetle)).plan() == side_step.replace("@#A.", "##A@")
  expect bench_at(3, 2).edited(:paint(:leaf)).plan()
    == side_step.replace(">", "#").replace("A.", "A>")
  change = each(Mark.all.map(mark => Edit.paint(mark)) + [Edit.add_flower])
  if change is :paint(:beetle) {
    expect bench_at(0, 2).edited(change).plan() == side_step
  } else {
    expect bench_at(0, 2).edited(change) fails :covers_beetle
  }

  if change is :paint(:leaf) {
    expect bench_at(6, 6).edited(change).plan() == side_step
  } else {
    expect bench_at(6, 6).edited(change) fails :covers_leaf
  }
}

test "a new flower takes the first free letter, and there's none for a fifth" {
  var bench = bench_at(2, 2).edited(:paint(:water))
  expect bench.plan() == side_step.replace("A thin W1 E1\n", "").replace("A", ".")
  for name in ['A', 'C', 'D'] {
    bench = bench.edited(:add_flower)
    expect bench.flower()
      == DraftBud { name, paper: :thin, creases: [DraftCrease { side: :east, turns: 1 }] }
    expect bench.edited(:add_flower) == bench
    bench.move_cursor(:east)
  }

  expect bench.edited(:add_flower) fails :flaw(:too_many_flowers)
}

test "changing paper moves each number to the nearest that's allowed" {
  text = side_step.replace("W1 E1", "W1 E2").replace("N3 S3", "N3 S4 S5")
  expect bench_at(2, 2, text).edited(:refold(:change_paper)).plan().contains("A thick W3 E3\n")
  expect bench_at(6, 3, text).edited(:refold(:change_paper)).plan().contains("B thin N2 S2 S2\n")
}

test "creases are changed, added at the bottom and removed" {
  var bench = bench_at(6, 3)
  bench.choose_next_crease()
  bench = bench.edited(:refold(:set_side(:north))).edited(:refold(:set_turns(5)))
  expect bench.plan().ends_with("B thick N3 N5\n")
  bench.choose_new_crease()
  expect bench.edited(:refold(each<Refolding>(:set_turns(3), :remove_crease))) fails :no_crease
  bench = bench.edited(:refold(:set_side(:west)))
  expect bench.plan().ends_with("B thick N3 N5 W3\n")
  expect bench
    .edited(:refold(:remove_crease))
    .edited(:refold(:remove_crease))
    .plan()
    .ends_with("B thick N3\n")
  bench.choose_next_crease()
  expect bench.edited(:refold(:remove_crease)).plan().ends_with("B thick N5 W3\n")
}

test "a crease that would break a rule is refused" {
  var bench = bench_at(2, 2, side_step.replace("W1 E1", "W1 E1 N1"))
  expect bench.edited(:refold(:set_turns(3))) fails :flaw(:wrong_turns('A', :thin))
  expect bench.edited(:refold(:set_side(:north))) fails :flaw(:folded_earlier('A', :north))
  for _ in 0..2 { bench = bench.edited(:refold(:remove_crease)) }
  expect bench.edited(:refold(:remove_crease)) fails :flaw(:crease_count('A'))
  expect bench_at(1, 2).edited(:refold(:change_paper)) fails :no_flower
}
