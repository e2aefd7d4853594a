// Keeps basins from the workshop, by its keys.
import random
import system { FakeDisk }
import tasks
import ./fifteen
import ./places { basin_file, home_env }
import ./samples { nearly_too_hard, one_step, side_step, wall_in_keys }
import ./window { Window, escape, own_rows_on }

with Env = home_env(), Fs, Disk, FileInfo, FileControl = FakeDisk.new()

fn file(title: Str) -> Text? {
  Fs.files.get(basin_file(title)).map(bytes => bytes.utf8_lossy())
}

fn cross_quick() -> Window {
  var window = Window()
  window.press("edd1\rQuick\r")
  expect window.heading() == "Paper Lily Crossing · Quick Turn 0 · Par 10"
  expect window.press("dd ddddddd").contains("Across in 10 turns!")
  window
}

test "a kept basin is started, and is there in the next sitting, after the fifteen" {
  _ = cross_quick()
  expect file("Quick") == fifteen.all[0].plan.replace("W2", "W1") + "\n"
  var window = Window()
  expect window.heading().contains("1. First Fold") and window.card(0) == "←2 ↑1 ↓1 →1"
  expect window.press("b").contains("0 of 15 crossed")
  window.press(escape)
  expect window.own_rows() == ["Quick best 10"]
  window.pick(16)
  expect window.own_rows() == ["Quick par 10 best 10 ★"]
}

test "a changed basin is another basin, and changing it back brings its best back" {
  var window = cross_quick()
  window.press("eddp")
  expect window.card(0) == "←3 ↑3 ↓3 →3"
  expect window.press("\rquick\r").contains("Replace your basin “Quick”?")
  window.press("y")
  expect window.heading() == "Paper Lily Crossing · quick Turn 0 · Par 18"
  expect window.own_rows() == ["quick par 18"]
  window.press("eddp")
  expect window.card(0) == "←2 ↑2 ↓2 →2"
  window.press("1\t1\t1\t1\rAgain\r")
  expect window.own_rows() == ["Again par 10 best 10 ★", "quick par 18"]
}

test "a basin with no way across isn't kept, and the workshop stays as it was" {
  var window = Window()
  window.press("edd\t\t\tx")
  bench = window.app.workshop?.bench
  window.press("\rShort\r")
  expect window.news() == "There's no way across. The basin wasn't kept."
  expect Fs.changes_tried == 0 and window.app.workshop?.bench == bench
  window.press("u")
  expect window.card(0) == "←2 ↑1 ↓1 →1"
  window.press("\rShort\r")
  expect window.heading() == "Paper Lily Crossing · Short Turn 0 · Par 11"
}

test "a basin that's too hard to tell isn't kept, even in place of one that was agreed" {
  set_time_limit(120s)
  Fs.write_file(basin_file("Hard"), nearly_too_hard)
  var window = Window()
  window.pick(16)
  window.press(wall_in_keys + "\rHard\ry")
  expect window.news()
    == "It's too hard to tell whether this can be crossed. The basin wasn't kept."
  expect Fs.changes_tried == 0 and file("Hard") == nearly_too_hard
}

test "if saving fails, the game says so, and the basin can be kept later" {
  var window = Window()
  Fs.free_bytes = 0
  window.press("edd1\rQuick\r")
  expect window.news() == "The basin couldn't be saved." and window.card(0) == "←1 ↑1 ↓1 →1"
  expect Fs.files.is_empty()
  Fs.free_bytes = 1_000_000
  expect window.press("\rQuick\r").contains("Turn 0 · Par 10")
}

test "a title that breaks the rule is refused, and Escape goes back to the workshop" {
  var window = Window()
  edited = window.press("edd1")
  title = each("", " a", "a ", "x".repeat(18), "../bests", "é")
  expect window.press("\r{title}\r").contains("A title has 1 to 17 English letters")
  expect window.press(escape) == edited and Fs.changes_tried == 0
}

test "a title may have the workshop's keys in it, or be one of the fifteen's" {
  title = each("qu yx-1 NESW fade", "First Fold")
  var window = Window()
  window.press("edd1\r{title}\r")
  expect window.heading() == "Paper Lily Crossing · {title} Turn 0 · Par 10"
  window.pick(1)
  expect window.heading() == "Paper Lily Crossing · 1. First Fold Turn 0 · Par 11"
}

test "only y replaces a basin, or even a file that isn't one" {
  contents = each(side_step, "rubbish")
  Fs.write_file(basin_file("Mine"), contents)
  var window = Window()
  expect window.press("edd1\rMINE\r\r\r ").contains("Replace")
  expect window.press(each("n", escape)).contains("What's its title?")
  expect file("Mine") == contents and Fs.changes_tried == 0
}

test "q asks to quit in place of the question about replacing, and n goes back to the workshop" {
  var window = Window()
  window.press("edd1\rMine\r")
  workshop = window.press("eddp")
  expect window.press("\rMine\r").contains("Replace your basin “Mine”?")
  expect window.press("q").contains("Quit, and lose your edits?")
  expect window.press("n") == workshop and window.heading().ends_with("Workshop 1 edit")
  expect file("Mine") is some(text) and text.contains("A thin W1 N1 S1 E1")
}

test "a title waits unchanged while the window is too small" {
  var window = Window()
  asking = window.press("edd1\rMy")
  window.session.resize((70, 20))
  expect window.press("x").contains("Enlarge")
  window.session.resize((80, 24))
  expect window.press("") == asking and asking.contains("What's its title?")
  window.press("\r")
  expect window.heading() == "Paper Lily Crossing · My Turn 0 · Par 10"
}

test "a crossing outlives its file, and the list then opens at the first of the fifteen" {
  var window = Window()
  window.press("edd1\rMine\rdd")
  _ = Fs.files.swap_remove(basin_file("Mine"))
  window.press(" ddddddd")
  expect window.news() == "Across in 10 turns! That can't be beaten. Press Enter for your scores."
  expect own_rows_on(window.press("\r")).is_empty()
  window.press("\r")
  expect window.heading() == "Paper Lily Crossing · 1. First Fold Turn 0 · Par 11"
}

test "keeping the current basin again is a restart, and keeping another forgets the crossing" {
  Fs.write_file(basin_file("Mine"), one_step)
  var window = Window()
  window.pick(16)
  (keys, turn) = each(("\rMine\ry", 2), ("s#\rMine\ry", 0), ("\rOther\r", 0))
  expect window.press("  e{keys}").contains("Turn 0 ·")
    and window.press("u").contains("Turn {turn} ·")
}

test "two windows don't replace each other's basins unasked, and both list them" {
  var first = Window(), second = Window()
  first.press("e")
  second.pick(8)
  second.press("e\rMine")
  first.press("\rMine\r")
  expect second.press("\r").contains("Replace your basin “Mine”?")
  second.press("nYours\r")
  expect first.own_rows() == ["Mine par 11", "Yours"]
    and second.own_rows() == ["Mine", "Yours par 11"]
  expect file("Mine") == fifteen.all[0].plan + "\n" and file("Yours") == fifteen.all[7].plan + "\n"
  first.pick(17)
  second.pick(16)
  expect first.heading().ends_with("Yours Turn 0 · Par 11")
  expect second.heading().ends_with("Mine Turn 0 · Par 11")
}

const has_changed = "“Mine” has changed. Replace it?"

// Returns a window that's asking whether to replace Mine with a basin of par 10.
fn ask_about_mine() -> Window {
  var window = Window()
  window.press("e\rMine\r")
  expect window.press("edd1\rMine\r").contains("Replace your basin “Mine”?")
  window
}

// Has another window replace Mine with a basin of par 18, and returns the file.
fn thicken_mine() -> Text {
  var window = Window()
  expect window.press("eddp\rMine\ry").contains("Turn 0 · Par 18")
  thick = file("Mine") else panic("it's gone")
  expect thick.contains("A thick W3 N3 S3 E3")
  thick
}

test "y asks again if another window has replaced the basin since the question" {
  var window = ask_about_mine()
  thick = thicken_mine()
  expect window.press("y").contains(has_changed) and file("Mine") == thick
  window.press("y")
  expect window.heading() == "Paper Lily Crossing · Mine Turn 0 · Par 10"
  expect file("Mine") is some(text) and text.contains("A thin W1 N1 S1 E1")
}

test "declining to replace a basin that has changed asks for another title" {
  var window = ask_about_mine()
  _ = thicken_mine()
  expect window.press("y\r ").contains(has_changed)
  expect window.press(each("n", escape)).contains("What's its title?")
  window.press("Yours\r")
  expect window.heading() == "Paper Lily Crossing · Yours Turn 0 · Par 10"
  window.pick(16)
  expect window.heading() == "Paper Lily Crossing · Mine Turn 0 · Par 18"
}

test "one y is enough if the file has gone, or was damaged before the question" {
  var window = ask_about_mine()
  _ = Fs.files.swap_remove(basin_file("Mine"))
  window.press("y")
  expect window.heading() == "Paper Lily Crossing · Mine Turn 0 · Par 10"
  kept = file("Mine")
  Fs.write_file(basin_file("Mine"), "rubbish")
  expect not window.press("e\rMine\ry").contains("Replace")
  expect file("Mine") == kept and kept is not none
}

// Makes Mine's file hold something, under either spelling, and returns its title and contents.
fn write_rival(edit rng: random.Rng) -> (Text, Text) {
  // One that's too large to be read differs from the others only in its last bytes.
  too_large = "\n".repeat(70_000) + rng.below(1_000_000_000).zero_pad(9)
  rivals: List<Text> = [
    side_step,
    side_step.replace("\n", "\r\n"),
    one_step,
    "rubbish",
    "Rubbish",
    "",
    too_large,
  ]
  contents = rivals[rng.below(rivals.size)]
  title = if rng.below(4) == 0 { "MINE" } else { "Mine" }
  _ = tasks.sleep(1s)
  Fs.files.retain((path, _) => path == basin_file(title))
  Fs.write_file(basin_file(title), contents)
  (title, contents)
}

test "whatever happens to the file, y replaces just what it held when the question appeared" {
  set_time_limit(120s)
  var rng = random.new(2), changes = 0, rewrites = 0, deletions = 0
  for _ in 0..150 {
    var asked_about = write_rival(edit rng), window = Window()
    expect window.press("edd1\rMine\r").contains("Replace your basin “{asked_about.0}”?")
    loop {
      var held = some(asked_about)
      writes = rng.below(4)
      for _ in 0..writes { held = write_rival(edit rng) }
      if rng.below(8) == 0 {
        Fs.files.clear()
        held = none
        deletions += 1
      }

      screen = window.press("y")
      if held == asked_about and writes > 0 { rewrites += 1 }
      if held == asked_about { break }
      asked_about = held else break
      expect Fs.files.size == 1 and file(asked_about.0) == asked_about.1
      expect screen.contains("“{asked_about.0}” has changed. Replace it?")
      changes += 1
    }

    expect window.heading() == "Paper Lily Crossing · Mine Turn 0 · Par 10"
    expect Fs.files.size == 1 and file("Mine") == fifteen.all[0].plan.replace("W2", "W1") + "\n"
  }

  // The runs have to reach the hard cases.
  expect changes > 100 and rewrites > 10 and deletions > 10
}
