import settings
import sim
import system { FakeDisk }
import tasks
import ./places { bests_file, home_env }
import ./samples { one_step, scored, side_step }

with Env = home_env(), Fs, Disk, FileInfo, FileControl = FakeDisk.new()

test "with nothing saved there are no bests, and looking makes no folder" {
  expect load() == scored([]) and Fs.changes_tried == 0
}

test "the bests are under XDG_DATA_HOME, or under the home folder if that's unset or empty" {
  (data_home, path) = each<(Text?, Text)>(
    (none, bests_file),
    (some(""), bests_file),
    (some("/d"), "/d/paper-lily/bests.json"),
  )
  if data_home is some(value) { Env.vars["XDG_DATA_HOME"] = value }
  _ = save(scored([(0, 11)]))
  expect Fs.files.keys() == [path] and load() == scored([(0, 11)])
}

test "with no home at all, nothing is read or written" {
  Env.vars.clear()
  expect load() fails settings.Invalid { .. }
  expect save(scored([(0, 11)])) fails settings.Invalid { .. }
  expect Fs.changes_tried == 0
}

test "the file has the fifteen's bests by index, and those in players' basins by plan" {
  contents = `{"turns_by_basin":[[0,13]],"turns_by_plan":{"@>\n":2}}`
  var ours = scored([(0, 13)])
  ours.record(:own("@>\n"), 2)
  _ = save(ours)
  expect Fs.files.get(bests_file) == contents.bytes and load() == ours
}

test "a file from before the workshop, which has no plans in it, can be read" {
  Fs.write_file(bests_file, `{"turns_by_basin":[[0,13],[14,25]]}`)
  expect load() == scored([(0, 13), (14, 25)])
}

test "each basin keeps the fewest turns that were ever saved for it" (saves: List<(u8, u8)>) {
  var scores = List<(Size, Size)>()
  for (basin, extra) in saves {
    index = Int(basin) % fifteen.all.size
    scores.push((index, fifteen.all[index].par + extra))
    kept = save(scored(scores.last_items(1)))
    expect kept == load()
    for other in 0..fifteen.all.size {
      expect kept.get(:built_in(other))
        == scores.filter(score => score.0 == other).map(score => score.1).min()
    }
  }
}

test "each plan keeps its own fewest turns, beside the bests that an earlier game saved" {
  Fs.write_file(bests_file, `{"turns_by_basin":[[0,13]]}`)
  first_fold = fifteen.all[0].plan
  for (plan, turns) in [(side_step, 14), (first_fold, 11), (side_step, 12), (side_step, 13)] {
    var ours = Bests.new()
    ours.record(:own(plan), turns)
    _ = save(ours)
  }

  kept = load()
  expect kept.get(:own(side_step)) == 12 and kept.get(:own(first_fold)) == 11
  expect kept.get(:own(one_step)) is none and kept.turns_by_basin == Map.of_pairs([(0, 13)])
}

test "only a better crossing is unsaved, and only until a save works" {
  _ = save(scored([(0, 13), (1, 19)]))
  var scores = Scores(load())
  scores.add_crossing(:built_in(1), each(19, 20))
  expect scores == Scores(load())
  scores.add_crossing(:built_in(0), 12)
  Fs.free_bytes = 0
  scores.try_to_save()
  expect scores.unsaved.keys() == [:built_in(0)] and scores.bests == scored([(0, 12), (1, 19)])
  Fs.free_bytes = 1_000_000
  scores.try_to_save()
  expect scores == Scores(load()) and load() == scored([(0, 12), (1, 19)])
}

test "what can't be read is never written over" {
  contents = each(
    "rubbish",
    "",
    "\{}",
    `{"turns_by_basin":[[0,11]`,
    `{"turns_by_basin":[[0,10]]}`,
    `{"turns_by_basin":[[0,-11]]}`,
    `{"turns_by_basin":[[15,30]]}`,
    `{"turns_by_basin":[[0,11],[0,13]]}`,
    `{"turns_by_basin":[],"turns_by_plan":{"@>":0}}`,
    `{"turns_by_basin":[[0,11]],"from_a_later_game":1}`,
  )
  Fs.write_file(bests_file, contents)
  expect load() fails Unreadable {}
  expect save(scored([(1, 19)])) fails Unreadable {}
  expect Fs.files.get(bests_file) == contents.bytes
}

test "a file that's denied isn't taken for a missing one" {
  _ = save(scored([(0, 11)]))
  Fs.denied = [bests_file]
  expect load() fails io.Error { reason: :denied, .. }
  expect save(scored([(1, 19)])) fails io.Error { reason: :denied, .. }
  Fs.denied = []
  expect load() == scored([(0, 11)])
}

test "a power cut at any point of a save keeps the old bests, and the new one if it was saved" {
  _ = save(scored([(0, 11)]))
  Disk.power_loss_after = each(0..16)
  is_saved = save(scored([(1, 19)])).turns_by_basin.has(1) catch _ { false }
  Disk.restart(each(0..10))
  expect load() == scored([(0, 11), (1, 19)]) or (not is_saved and load() == scored([(0, 11)]))
}

test "windows that save at once lose nothing that they saved, whatever fails" {
  scores: List<(Size, Size)> = [(0, 11), (0, 13), (7, 11), (1, 19)]
  var saved = List<Bool>()
  simulate(() => {
    saved = tasks.map(scores, score => save(scored([score])).turns_by_basin.has(score.0) catch _ {
      false
    })
  })

  kept = load()
  for at, (index, turns) in scores {
    if saved[at] {
      expect kept.get(:built_in(index)) is some(best) and best <= turns
    }
  }

  for index, turns in kept.turns_by_basin { expect scores.has((index, turns)) }
}

// A signal cancels the task that the game runs in.
test "a save is finished even if its task has been canceled" {
  tasks.cancel_when(
    () => {
      expect tasks.sleep(1m) == :canceled
      _ = save(scored([(0, 11)]))
    },
    () => {},
  )
  expect load() == scored([(0, 11)])
}

test "a save waits its turn, however slow another window's is" {
  _ = save(scored([(0, 13)]))
  _ = tasks.all(
    () => io.update(bests_file, _ => {
      _ = tasks.sleep(1m)
      copy `{"turns_by_basin":[[0,13],[7,11]]}`.bytes
    }),
    () => {
      _ = tasks.sleep(1s)
      save(scored([(0, 11)]))
    },
  )
  expect load() == scored([(0, 11), (7, 11)])
}
