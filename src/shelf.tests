import sim
import system { FakeDisk }
import tasks
import ./places { basin_file, basins_folder, home_env }
import ./samples { one_step, side_step, walled_in }

with Env = home_env(), Fs, Disk, FileInfo, FileControl = FakeDisk.new()

fn shelved() -> List<(Text, Text?)> { list().map(listed => (listed.title, listed.plan)) }

fn version(title: Str, contents: Str) -> Version {
  Version { title, contents: :read(contents.bytes) }
}

test "a title has 1 to 17 English letters, digits, hyphens and inner spaces" {
  expect ["a", "-", "Side Step", "Z-9  to 0", "x".repeat(17)].all(text => is_title(text))
  text = each("", " ", " a", "a ", "x".repeat(18), "a_b", "a.b", "../a", "é", "a\tb", "a\n")
  expect not is_title(text)
}

test "with nothing kept there are no basins, and looking makes no folder" {
  expect list().is_empty() and namesake("Mine") is none and Fs.changes_tried == 0
}

test "a kept basin is a text file, and comes back as it was" {
  keep("Side Step", plan.read(side_step), none)
  expect Fs.files.keys() == [basin_file("Side Step")]
  expect Fs.files.get(basin_file("Side Step")) == side_step.bytes
  expect load("Side Step") == plan.read(side_step)
}

test "the list is in the order of the titles, ignoring case, and leaves out other endings" {
  for name in ["b.txt", "C.txt", "a b.txt", "a.txt", "B.txt", "d.TXT", "e.txt.bak", "txt"] {
    Fs.write_file("{basins_folder}/{name}", side_step)
  }

  expect list().map(listed => listed.title) == ["a", "a b", "B", "b", "C"]
}

test "a file that's wrong is listed with no plan, and doesn't hide the others" {
  Fs.write_file(basin_file("a"), "rubbish")
  Fs.write_file("{basins_folder}/b.txt/inner.txt", side_step)
  Fs.write_file(basin_file("c"), side_step + "\n".repeat(65_537 - side_step.size))
  Fs.write_file(basin_file("d"), side_step + "\n".repeat(65_536 - side_step.size))
  expect shelved() == [("a", none), ("b", none), ("c", none), ("d", side_step)]
}

test "a basin is replaced only once that's agreed, and takes the new spelling" {
  Fs.ignores_case = each(false, true)
  title: Title = each("Quick", "quick")
  keep("Quick", plan.read(side_step), none)
  quick = version("Quick", side_step)
  expect namesake(title) == quick
  other = each<Version?>(none, version("Other", side_step), version("Quick", walled_in))
  expect keep(title, plan.read(one_step), other) fails Taken { by: quick }
  expect shelved() == [("Quick", side_step)]
  keep(title, plan.read(one_step), quick)
  expect shelved() == [(title, one_step)]
}

test "of two files with one title, only the one that was agreed is replaced" {
  for name in ["QUICK", "quick"] { Fs.write_file(basin_file(name), side_step) }
  (upper, lower) = (version("QUICK", side_step), version("quick", side_step))
  expect namesake("Quick") == upper and namesake("quick") == lower
  expect keep("quick", plan.read(one_step), upper) fails Taken { by: lower }
  keep("quick", plan.read(one_step), lower)
  expect shelved() == [("QUICK", side_step), ("quick", one_step)]
}

test "a full disk leaves the old basin just as it was" {
  keep("Quick", plan.read(side_step), none)
  Fs.free_bytes = 0
  expect keep("quick", plan.read(walled_in), version("Quick", side_step)) fails io.Error {
    reason: :full,
    ..,
  }

  expect shelved() == [("Quick", side_step)]
}

test "a power cut at any point of a replacement leaves one whole basin, the new one if it was kept" {
  keep("Quick", plan.read(side_step), none)
  Disk.power_loss_after = each(0..20)
  var is_kept = true
  keep("quick", plan.read(one_step), version("Quick", side_step)) catch _ { is_kept = false }
  Disk.restart(each(0..10))
  expect shelved() == [("quick", one_step)]
    or (not is_kept and (shelved() == [("Quick", side_step)] or shelved() == [("Quick", one_step)]))
}

test "of windows that keep one title at once, at most one gets it, whatever fails" {
  tries: List<(Title, Text)> = [("Mine", side_step), ("mine", one_step), ("Mine", walled_in)]
  var kept = List<Bool>()
  simulate(() => {
    kept = tasks.map(tries, ((title, text)) => {
      keep(title, plan.read(text), none) catch _ { return false }
      true
    })
  })

  expect list().size <= 1
  for at, (title, text) in tries {
    if kept[at] { expect shelved() == [(title, text)] }
  }
}

test "of windows that agree to replace one version at once, at most one does, whatever fails" {
  keep("Mine", plan.read(side_step), none)
  tries: List<(Title, Text)> = [("Mine", one_step), ("Mine", walled_in)]
  var kept = List<Bool>()
  simulate(() => {
    kept = tasks.map(tries, ((title, text)) => {
      keep(title, plan.read(text), version("Mine", side_step)) catch _ { return false }
      true
    })
  })

  for at, (title, text) in tries {
    if kept[at] { expect shelved() == [(title, text)] }
  }
}

// A signal cancels the task that the game runs in.
test "a basin is kept even if its task has been canceled" {
  tasks.cancel_when(
    () => {
      expect tasks.sleep(1m) == :canceled
      keep("Mine", plan.read(side_step), none)
    },
    () => {},
  )
  expect shelved() == [("Mine", side_step)]
}
