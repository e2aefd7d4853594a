import random
import ./attempt { Attempt }
import ./bench { Bench, Edit }
import ./draft { Mark }
import ./grid { Side }
import ./hint
import ./picture
import ./plain { Game }

// Returns one of the fifteen, after some random work on it.
fn random_design(edit rng: random.Rng) -> Design {
  var bench = Bench(plan.read(fifteen.all[rng.below(10)].plan) catch _ { panic("it's unsound") })
  for _ in 0..rng.below(120) {
    side = Side.all[rng.below(4)]
    change: Edit = match rng.below(12) {
      0 => if Mark.all.get(rng.below(Mark.all.size + 1)) is some(mark) {
        :paint(mark)
      } else {
        :add_flower
      }
      1 => :refold(:change_paper)
      2 => :refold(:set_side(side))
      3 => :refold(:set_turns(1 + rng.below(5)))
      else => {
        bench.move_cursor(side)
        continue
      }
    }

    bench = bench.edited(change) catch _ { continue }
  }

  bench.made
}

test "a player's basin has the plain model's par, or no way across, and its hints keep to that" {
  set_time_limit(120s)
  var rng = random.new(7), crossed = 0, hopeless = 0
  for _ in 0..120 {
    made = random_design(edit rng)
    expected = plain.fewest_turns(Game(plan.write(made)))
    basin = Basin.rate("Mine", made) catch trouble {
      expect trouble == :no_way_across and expected is none
      hopeless += 1
      continue
    }

    expect expected == basin.par and basin.design == made
    expect basin.id is :own(text) and plan.read(text) == made
    var attempt = Attempt.new(basin.start())
    while hint.for_attempt(attempt) is some(:play(move, _)) {
      attempt.play(move)
      _ = picture.draw(attempt)
    }

    expect attempt.pond.outcome() == :crossed and attempt.turns.size == expected
    crossed += 1
  }

  expect crossed > 20 and hopeless > 20
}
