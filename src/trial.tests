// Tries basins from the workshop, by its keys.
import system { FakeDisk }
import ./fifteen
import ./places { basin_file, bests_file, home_env }
import ./samples { nearly_too_hard, wall_in_keys }
import ./window { Window, escape }

with Env = home_env(), Fs, Disk, FileInfo, FileControl = FakeDisk.new()

fn trial_at(turn: Int, par: Int) -> Text { "Paper Lily Crossing · Trial Turn {turn} · Par {par}" }

test "t tries the basin as it stands, and Enter at the leaf goes back to its edits" {
  var window = Window()
  workshop = window.press("edd1")
  window.press("t")
  expect window.heading() == trial_at(0, 10) and window.card(0) == "←1 ↑1 ↓1 →1"
  window.press("dd ddddddd")
  expect window.news() == "Across in 10 turns! That can't be beaten. Press Enter for the workshop."
  expect window.press("\r") == workshop and window.heading().ends_with("Workshop 1 edit")
  expect window.news() == "A's crease 1 of 4 is chosen."
  window.press("u")
  expect window.card(0) == "←2 ↑1 ↓1 →1" and Fs.changes_tried == 0
}

test "the leaf can take a flower's place for a trial, and undo brings the flower back" {
  var window = Window()
  expect not window.press("edd>").contains("lasts 9") and window.card(0) == ""
  window.press("t")
  expect window.heading() == trial_at(0, 2)
  window.press("dd")
  expect window.news() == "Across in 2 turns! That can't be beaten. Press Enter for the workshop."
  expect window.press("\ru").contains("A  thin  lasts 9") and window.card(0) == "←2 ↑1 ↓1 →1"
}

test "the crossing waits behind a trial of its own basin, and gets no best from it" {
  var window = Window()
  window.press("dd et")
  expect window.heading() == trial_at(0, 11)
  window.press(" dd  ddddddd")
  expect window.news() == "Across in 12 turns! It can be done in 11. Press Enter for the workshop."
  window.press("\r")
  expect not window.press(escape).contains("lose your edits?")
  expect window.heading().ends_with("First Fold Turn 3 · Par 11")
  expect window.press("u").contains("Turn 2 ·")
  list = window.press("b")
  expect list.contains("0 of 15 crossed") and not list.contains("best")
}

test "a trial has restarts and hints but no list, and the next one has nothing to undo" {
  var window = Window()
  expect window.press("eddpt").contains("Turn 0 · Par 18")
  expect window.press("dd r").contains("Turn 0 ·")
  restored = window.press("u")
  expect window.heading() == trial_at(3, 18) and window.press("b") == restored
  window.press(each("", "r"))
  window.press(escape)
  expect window.press("t").contains("Turn 0 ·") and window.press("u").contains("Turn 0 ·")
  expect window.press("h").contains("The leaf is 18 turns away.")
}

test "Escape or e brings the workshop back as it stood, at any turn" {
  var window = Window()
  workshop = window.press("edd\t\t2")
  expect window.press("t").contains("Turn 0 · Par 12")
  window.press(each("dd", "", "ddh", "dd  ddd   ", "dd   ddddddd"))
  expect window.press(each("e", escape)) == workshop and window.heading().ends_with("1 edit")
  expect window.news() == "A's crease 3 of 4 is chosen."
  expect workshop.contains("lasts 9") and window.card(0) == "←2 ↑1 ↓2 →1"
}

test "q in a trial asks before losing edits, even over the rules, and declining goes on" {
  var window = Window()
  trial = window.press("edd1td")
  ask = each("q", "?q")
  expect window.press(ask).contains("Quit, and lose your edits?") and not window.session.has_quit()
  window.press("due\r")
  expect window.press(each("n", escape)) == trial and window.heading() == trial_at(1, 10)
  window.press(ask + "y")
  expect window.session.has_quit() and Fs.changes_tried == 0
}

test "q in a trial doesn't ask if there are no edits" {
  var window = Window()
  window.press(each("etd", "edd1utd") + each("q", "?q"))
  expect window.session.has_quit()
}

test "a basin that's kept after a trial has no best until it's crossed" {
  var window = Window()
  window.press("edd1tdd ddddddd\r")
  window.press("\rLittle\r")
  expect window.own_rows() == ["Little par 10"]
  window.press("dd ddddddd")
  expect window.own_rows() == ["Little par 10 best 10 ★"]
}

test "the workshop shows t, and a trial shows the way back in the place of b" {
  var window = Window()
  keys = copy window.press("").lines()[23]
  expect window.press("e").lines()[23].trim().ends_with("t try  Enter keep  Esc leave  q quit")
  expect keys.contains("b basins")
  expect window.press("t").lines()[23] == keys.replace("b basins", "Esc back")
}

test "a basin with no way across can't be tried until it's mended" {
  var window = Window()
  window.press("edd\t\t\txt")
  expect window.news() == "There's no way across. The basin can't be tried."
  expect window.heading().ends_with("Workshop 1 edit")
  window.press(each("ut", "+Et"))
  expect window.heading() == trial_at(0, 11)
}

test "a basin that's too hard to tell can't be tried, and holding t down searches only once" {
  set_time_limit(120s)
  Fs.write_file(basin_file("Hard"), nearly_too_hard)
  var window = Window()
  window.pick(16)
  window.press(wall_in_keys + "t".repeat(1000))
  expect window.news()
    == "It's too hard to tell whether this can be crossed. The basin can't be tried."
}

test "a trial's screen is the kept basin's, key for key, even if that's titled Trial" (
  choices: List<u8>,
) {
  set_time_limit(120s)
  strokes = ["d", "ddd", "w", "a", "s", " ", "u", "\x7f", "r", "h", "?", "rdd ddddddd"]
  var tried = Window(), kept = Window()
  Fs.write_file(basin_file("Trial"), fifteen.all[0].plan.replace("W2", "W1"))
  tried.press("edd1t")
  kept.pick(16)
  for choice in choices {
    keys = strokes[Int(choice) % strokes.size]
    expected =
      kept.press(keys).replace("b basins", "Esc back").replace("your scores", "the workshop")
    expect tried.press(keys) == expected
    if keys == "?" {
      kept.press(escape)
      tried.press(escape)
    }
  }

  kept.press("rdd ddddddd")
  expect kept.own_rows() == ["Trial par 10 best 10 ★"]
}

test "whatever keys are pressed in a trial, all else is as it was afterwards" (choices: List<u8>) {
  set_time_limit(120s)
  keys = "wasddd  uurhb.#%>@fpx\t+NESW12345ty\r"
  var window = Window()
  window.press("drdd hew#udd1sf\t+W\t")
  before = window.app
  window.press("t")
  for choice in choices {
    at = Int(choice) % (keys.size + 1)
    if keys.get(at) == '\r' and window.news().starts_with("Across") { break }
    window.press(if at < keys.size { keys[at..at + 1] } else { "rdd ddddddd" })
    expect window.heading().contains("Trial")
  }

  window.press("e")
  expect window.app == before and Fs.changes_tried == 0
}

test "a trial neither saves nor mentions a best that's still unsaved" {
  var window = Window()
  Fs.free_bytes = 0
  crossing = window.press("  dd  ddddddd")
  expect crossing.contains("Across in 13 turns! Your best wasn't saved.")
  Fs.free_bytes = 1_000_000
  changes = Fs.changes_tried
  expect window.press("et\r").contains("Trial")
  window.press("dd  ddddddd")
  expect window.news() == "Across in 11 turns! That can't be beaten. Press Enter for the workshop."
  window.press("\r")
  expect window.press(escape) == crossing and Fs.changes_tried == changes
  expect window.press("b").contains("best 13")
}

test "the warning about unreadable bests waits behind a trial, until the crossing goes on" {
  warning = "Couldn't read the saved bests, so they're left as they are."
  Fs.write_file(bests_file, "rubbish")
  var window = Window()
  expect window.news() == warning
  window.press("et")
  expect window.heading() == trial_at(0, 11) and window.news() == ""
  window.press(each("", "d", "u", "r", "h") + "e")
  window.press(escape)
  expect window.news() == warning
  window.press("u")
  expect window.news() == ""
}

test "a trial doesn't give its par to the same basin in the list" {
  Fs.write_file(basin_file("Quick"), fifteen.all[0].plan.replace("W2", "W1"))
  var window = Window()
  window.press("edd1teu")
  window.press(escape)
  expect window.own_rows() == ["Quick"]
}

test "Escape closes the rules, and the trial goes on" {
  var window = Window()
  trial = window.press("edd1td")
  expect window.press("?ed").contains("How to play") and window.press(escape) == trial
}

test "in a window that's too small, a trial waits, and q still asks" {
  var window = Window()
  trial = window.press("edd1td")
  window.press(each("", "?"))
  window.session.resize((79, 24))
  expect window.press("deq").contains("Quit, and lose") and not window.session.has_quit()
  window.press("n")
  window.session.resize((80, 24))
  expect window.press("") == trial
}
