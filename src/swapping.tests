// Copies files into the folder of basins, and plays them from the list.
import system { FakeDisk }
import ./fifteen
import ./places { basin_file, basins_folder, home_env }
import ./samples { busy, hard_after_a_slip, one_step, side_step, walled_in }
import ./window { Window, escape }

with Env = home_env(), Fs, Disk, FileInfo, FileControl = FakeDisk.new()

fn copy_in(title: Str, contents: [u8]) { Fs.write_file(basin_file(title), contents) }

test "a file that's copied in while the game is open can be picked and crossed" {
  var window = Window()
  expect window.own_rows().is_empty()
  copy_in("Side Step", each(side_step, side_step.replace("\n", "\r\n") + "\r\n\r\n"))
  expect window.own_rows() == ["Side Step"]
  window.pick(16)
  expect window.heading() == "Paper Lily Crossing · Side Step Turn 0 · Par 12"
  window.press("dddddds__sss".replace("_", " "))
  expect window.news() == "Across in 12 turns! That can't be beaten. Press Enter for your scores."
  screen = window.press("\r")
  expect screen.contains("0 of 15 crossed")
    and screen.contains("Side Step         par 12  best 12 ★")
  window.press("\r")
  expect window.heading() == "Paper Lily Crossing · Side Step Turn 0 · Par 12"
}

test "a file that's wrong is refused with its own reason, and the crossing goes on" {
  set_time_limit(120s)
  (contents, reason) = each<(Text, Str)>(
    (side_step.replace("%%\n%.........%", "%%\n%........%"), "Row 2 needs 11 squares, but has 10."),
    (side_step.replace("@#", "@@"), "There has to be just one beetle, @."),
    (side_step.replace("B thick N3 S3\n", ""), "B is on the map, but its line is missing."),
    (side_step.replace("W1 E1", "W3 E1"), "A is thin, so a crease takes 1 or 2 turns."),
    (
      side_step.replace("W1 E1", "W1 E1 W1"),
      "A's west would repeat, but not straight after itself.",
    ),
    ("rubbish", "The map needs 7 rows and then a blank line, but has 1."),
    ("\n".repeat(100_000), "Its file is over 64 KB, which is too large for a basin."),
    (side_step.replace("W1 E1", "W1"), "There's no way across."),
    (walled_in, "It's too hard to tell whether this can be crossed."),
  )
  copy_in("Side Step", contents)
  var window = Window()
  window.press("drdd ")
  before = window.app
  window.pick(16)
  expect window.news() == "Side Step: {reason}"
  expect window.app.crossing.attempt == before.crossing.attempt
    and window.app.crossing.discarded == before.crossing.discarded
  expect Fs.changes_tried == 0 and Fs.files.get(basin_file("Side Step")) == contents.bytes
  expect window.press(" ddddddd").contains("Across in 11 turns!")
}

fn side_step_with(part: Str, changed: Str) -> List<u8> {
  side_step.replace(part, changed).into_bytes()
}

test "the news names the square, the letter or the line that's wrong in a file" {
  (contents, reason) = each<(List<u8>, Str)>(
    (side_step_with("@#A", "@xA"), "Row 3 has a square that isn't . # % > @ or A to D."),
    (side_step_with("@#A", "@AA"), "A is on the map more than once."),
    (side_step_with(">", "#"), "There has to be just one leaf, >."),
    (side_step_with(".B.", "..."), "B has a line, but isn't on the map."),
    (side_step_with("A thin W1 E1", "A"), "Line 9 should be a flower, such as A thin W2 E1."),
    (side_step_with("B thick", "A thick"), "A has more than one line."),
    ([0xff, 0xfe], "Its file isn't UTF-8 text."),
  )
  copy_in("Side Step", contents)
  var window = Window()
  window.pick(16)
  expect window.news() == "Side Step: {reason}"
}

test "a file whose name isn't a title is listed harmlessly, and refused" {
  copy_in(each("a_b", "x".repeat(200), " a", "\x1b[2J\n\u{202e}", "蓮"), side_step)
  var window = Window()
  screen = window.press("b")
  expect screen.lines().size == 24
    and not screen.contains("\x1b")
    and not screen.contains("\u{202e}")
  window.press("\x1b[F\r")
  expect window.news() == "A title has 1 to 17 English letters, digits, hyphens and inner spaces."
  expect window.heading().contains("1. First Fold")
}

test "a file is read again as it's picked, and a refusal shows even after a crossing has ended" {
  copy_in("Mine", side_step)
  var window = Window()
  window.press("dd  dddddddb\x1b[F")
  _ = Fs.files.swap_remove(basin_file("Mine"))
  window.press("\r")
  expect window.news() == "Mine: Its file is gone."
}

test "with no home folder, a basin's file counts as gone" {
  copy_in("Mine", side_step)
  var window = Window()
  window.press("b\x1b[F")
  Env.vars.clear()
  window.press("\r")
  expect window.news() == "Mine: Its file is gone."
}

test "a refusal takes a hint's place, and stays until the crossing has something else to say" {
  copy_in("Mine", "rubbish")
  refusal = "Mine: The map needs 7 rows and then a blank line, but has 1."
  (first, next, expected) = each<(Str, Str, Str)>(
    ("ddh", "", refusal),
    ("ddh", "h", "Hint: wait  (The leaf is 9 turns away.)"),
    ("ddh", " ", "A opens west."),
    ("ddh", "w", "There's nothing to stand on there."),
    ("ddh", "u", ""),
    ("ddh", "r", ""),
    ("ddh", "b\r", ""),
    ("ddh", "\r", refusal),
    ("dd  ddddddd", "h", refusal),
    ("dd  ddddddd", "\r", ""),
  )
  var window = Window()
  window.press(first)
  window.pick(16)
  window.press(next)
  expect window.news() == expected
}

test "the fifteen can still be picked if the folder of basins can't be read" {
  Fs.write_file(basins_folder, "not a folder")
  var window = Window()
  expect window.press("b").contains("Couldn't read the folder of your basins.")
  expect window.press("\x1b[B\r").contains("2. Which Way?")
}

test "a list of 200 basins scrolls, and opens at the current one" {
  for number in 0..200 { copy_in("Basin {number.zero_pad(3)}", side_step) }
  var window = Window()
  screen = window.press("b")
  expect screen.contains("1. First Fold")
    and screen.contains("Basin 003")
    and screen.contains("start")
  expect not screen.contains("Basin 199") and window.press("\x1b[F").contains("Basin 199")
  window.press("\x1b[A\r")
  expect window.heading().contains("Basin 198")
  window.press("b\x1b[A\r")
  expect window.heading().contains("Basin 197")
}

test "the list opens at a player's basin even if it has the title of one of the fifteen" {
  copy_in("First Fold", side_step)
  var window = Window()
  window.pick(16)
  window.press("b\r")
  expect window.heading() == "Paper Lily Crossing · First Fold Turn 0 · Par 12"
}

test "undo, restarts and hints work in a player's basin, whatever happens to its file" {
  copy_in("Mine", side_step)
  var window = Window()
  window.pick(16)
  window.press("ddb\ru")
  expect window.heading().ends_with("Turn 2 · Par 12")
  copy_in("Mine", one_step)
  window.press("rh")
  expect window.news() == "Hint: walk east →  (The leaf is 12 turns away.)"
  window.press("u" + " ".repeat(12) + "h")
  expect window.news() == "Hint: there's no way across from here. Undo 8 turns."

  // The changed file is another basin, so going to it can't be undone.
  window.press("b\ru")
  expect window.heading().ends_with("Turn 0 · Par 1")
  expect window.press("d").contains("Across in 1 turn! That can't be beaten.")
}

test "a best belongs to the map and the flowers, and not to the title or the file" {
  copy_in("Mine", side_step)
  var window = Window()
  window.pick(16)
  window.press("dddddds  sss")
  copy_in(
    "Mine",
    each(side_step.replace("N3", "N4"), side_step.replace("%%....>", "%#....>"), "rubbish"),
  )
  copy_in("Theirs", side_step.replace("A thin W1 E1\n", "") + "A thin W1 E1\r\n")
  expect window.own_rows() == ["Mine", "Theirs par 12 best 12 ★"]
  copy_in("Mine", side_step)
  window = Window()
  expect window.own_rows() == ["Mine best 12", "Theirs best 12"]
}

test "a copy of one of the fifteen has its own best, and doesn't count as crossed" {
  copy_in("Copy", fifteen.all[0].plan)
  var window = Window()
  window.pick(16)
  window.press("dd  ddddddd")
  window = Window()
  expect window.heading().contains("1. First Fold")
    and window.press("b").contains("0 of 15 crossed")
  window.press(escape)
  expect window.press("  dd  dddddddb").contains("First Fold        par 11  best 13")
  window.press(escape)
  expect window.own_rows() == ["Copy best 11"]
}

test "two windows keep each other's bests in players' basins" {
  copy_in("One", one_step)
  copy_in("Side", side_step)
  var first = Window(), second = Window()
  first.pick(16)
  second.pick(16)
  first.press("d")
  second.press("  d")
  second.pick(17)
  second.press("dddddds  sss")
  expect second.own_rows() == ["One par 1 best 1 ★", "Side par 12 best 12 ★"]
  first = Window()
  expect first.own_rows() == ["One best 1", "Side best 12"]
}

test "a hint says when it's too hard to tell, and the crossing goes on" {
  set_time_limit(120s)
  copy_in("Hard", hard_after_a_slip)
  var window = Window()
  window.pick(16)
  window.press("dsh")
  expect window.news() == "Hint: it's too hard to tell from here."
  expect window.press("uh").contains("turns away.)")
}

test "a busy turn's news leaves out shoves, and not a sinking" {
  set_time_limit(120s)
  (keys, expected) = each(
    ("dasdaadwa_____", "C shoves D south. D shoves C north. B shoves A north. B sinks."),
    ("dasdaadwa_saaw", "A sinks in 3 turns. C shoves D south. D shoves C north. B sinks."),
    (
      "d______asdaadwa_saaw",
      "A sinks in 3 turns. D shoves C north. B shoves A north. C sinks. B sinks.",
    ),
  )
  copy_in("Busy", busy)
  var window = Window()
  window.pick(16)
  window.press(keys.replace("_", " "))
  expect window.news() == expected
}
