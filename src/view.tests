import system { FakeDisk }
import ./basin { Basin }
import ./bests
import ./fifteen
import ./grid { Square }
import ./places { home_env }
import ./samples { scored }
import ./solver
import ./window { Window, escape, news_on }

// The bests are saved on a disk in memory.
with Env = home_env(), Fs, Disk, FileInfo, FileControl = FakeDisk.new()

// These ignore the saved bests, so that one run of keys doesn't change how the next begins.
fn app_after(keys: Str) -> App {
  var window = Window.showing(App.new())
  window.press(keys)
  window.app
}

fn screen_after(keys: Str) -> Text {
  var window = Window.showing(App.new())
  window.press(keys)
}

test "the arrows walk, and so do w, a, s and d" {
  (keys, x, y) = each(
    ("w", 1, 2),
    ("\x1b[A", 1, 2),
    ("s", 1, 4),
    ("\x1b[B", 1, 4),
    ("d", 2, 3),
    ("\x1b[C", 2, 3),
    ("a", 0, 3),
    ("\x1b[D", 0, 3),
  )
  expect app_after(keys).crossing.attempt.pond.beetle == Square { x, y }
}

test "Space waits, u and Backspace undo, and r restarts" {
  expect app_after("dd  ").crossing.attempt.turns.size == 4
  expect app_after(each("dd u", "dd \x7f")) == app_after("dd")
  expect app_after("dd r").crossing.attempt == App.new().crossing.attempt
    and screen_after("dd r") == screen_after("")
}

test "a card follows its flower from dry to sunk" {
  (keys, state, folds) = each(
    ("", "lasts 9", "←2 ↑1 ↓1 →1"),
    ("dd", "sinks in 8", "←1 ↑1 ↓1 →1"),
    ("dd  ", "sinks in 6", "←· ↑· ↓1 →1"),
    ("dd        ", "sunk", "←· ↑· ↓· →·"),
  )
  rows = screen_after(keys).lines()
  expect rows[2].trim_end().ends_with("A  thin  {state}") and rows[3].trim_end().ends_with(folds)
}

test "the line under the basin says what happened" {
  (keys, expected) = each(
    ("", ""),
    ("dw", "There's nothing to stand on there."),
    ("dd ", "A opens west."),
    ("h", "Hint: walk east →  (The leaf is 11 turns away.)"),
    ("ddh", "Hint: wait  (The leaf is 9 turns away.)"),
    ("ddh ", "A opens west."),
    ("dd  ddd   h", "Hint: there's no way across from here. Undo 1 turn."),
    ("dd  ddd", "A sinks in 3 turns."),
    ("dd  ddd  ", "Step off A now!"),
    ("dd  ddd   ", "Splash! Press u to take that back, or r to start again."),
    ("dd  ddddddd", "Across in 11 turns! That can't be beaten. Press Enter for the next basin."),
    ("  dd  ddddddd", "Across in 13 turns! It can be done in 11. Press Enter for the next basin."),
  )
  expect news_on(screen_after(keys)) == expected
}

test "a busy turn's news leaves out a wait, and not the sinking" {
  (basin, keys, expected) = each(
    (
      13,
      "dddswdswdddddss",
      "A waits for room to the west. C waits for room to the south. C sinks.",
    ),
    (8, "d dddsd w", "B shoves C north. A waits for room to the east. A sinks."),
  )
  var window = Window()
  window.pick(basin)
  window.press(keys)
  expect window.news() == expected
}

test "a window that's too small says so, and no move is made unseen" {
  var window = Window.showing(App.new(), each((79, 24), (80, 23)))
  expect window.press("dd").contains("Enlarge") and window.app == App.new()
  window.session.resize((120, 40))
  expect window.press("").contains("First Fold")
  window.session.resize((1, 1))
  window.press("")
  window.press("q")
  expect window.session.has_quit()
}

test "Enter goes on only from a basin that's been crossed" {
  expect app_after("dd\r") == app_after("dd")
  expect screen_after("dd  ddddddd\r").contains("2. Which Way?")
}

test "any basin can be picked from the list, and fits on the screen" {
  index = each(0..fifteen.all.size)
  var window = Window()
  screen = window.pick(index + 1)
  expect screen.contains("{index + 1}. {fifteen.all[index].title}") and not screen.contains("…")
}

test "the beetle stays put while the list is open, and Esc goes back to it" {
  var window = Window()
  window.press("ddbd u")
  window.press(escape)
  expect window.app == app_after("dd")
}

test "the list keeps the best crossing" {
  slow = "  dd  ddddddd"
  expect screen_after("{slow}b").contains("best 13")
  expect screen_after("{slow}rdd  dddddddr{slow}b").contains("best 11 ★")
}

test "a dunking is no score" {
  expect screen_after("dd  ddd   ").contains("Splash!")
    and app_after("dd  ddd   ").scores.bests == scored([])
}

test "each basin in the list has its own par and score, and only par earns a star" {
  var window = Window()
  window.press("  dd  ddddddd\r")
  route = solver.shortest_route(window.app.crossing.attempt.pond) else panic("it can't be crossed")
  for move in route { window.app.play(move) }
  rows = window.press("b")
    .lines()
    .filter_map(
      row => row.split_text("│")
        .list()
        .first_where(part => part.contains(" par "))
        .map(part => part.words().list().join(" "))
    )
  expect rows[..3] == [
    "1. First Fold par 11 best 13",
    "2. Which Way? par 19 best 19 ★",
    "3. Thick and Thin par 20",
  ]
}

test "a later basin is the one that's restarted, and that the list starts at" {
  third = "b\x1b[B\x1b[B\r"
  expect app_after(third).crossing.basin.id == :built_in(2)
    and screen_after(third).contains("Thick paper opens")
  restart = third + each("ddhr", "ddhb\r")
  expect app_after(restart).crossing.attempt == app_after(third).crossing.attempt
  expect screen_after(restart) == screen_after(third)
}

// Presses u this many times, and returns the turn that's shown after each.
fn Window.undo_times(edit self, count: Size) -> List<Int> {
  List.filled_by(count, _ => {
    heading = @press("u").lines()[0].words().list()
    heading[heading.size - 4].to_int() else panic("the turn isn't shown")
  })
}

test "undo brings back a restarted crossing, and a restart at turn 0 adds nothing to undo" {
  var window = Window()
  expect window.press("dd  r").contains("Turn 0 ·")
  screen = window.press("ru")
  expect screen.contains("Turn 4 ·") and screen.contains("A  thin  sinks in 6")
  expect news_on(screen) == "A opens north."
  expect window.undo_times(5) == [3, 2, 1, 0, 0] and window.app == App.new()
}

test "moves and restarts are undone in turn, the latest first" {
  var window = Window()
  window.press("dd rdr  ")
  expect window.undo_times(6) == [1, 0, 1, 0, 3, 2]
}

test "picking the current basin can be undone, but going to another forgets the restarts" {
  var window = Window()
  expect window.press("dd b\r").contains("Turn 0 ·") and window.undo_times(1) == [3]
  window.press(each("", "r") + "b\x1b[B\r")
  expect window.undo_times(1) == [0] and window.app.crossing.basin.id == :built_in(1)
  window.press("b\x1b[A\r")
  expect window.undo_times(1) == [0] and window.app == App.new()
}

test "a crossing that had ended comes back as it stood" {
  keys = each("dd  ddddddd", "dd  ddd   ")
  expect screen_after("{keys}ru") == screen_after(keys) and app_after("{keys}ru") == app_after(keys)
}

test "the score and the hints count only the turns since the restart" {
  keys = each("h", "dd  ddd   h", "dd  ddddddd", "dd  dddddddb")
  expect screen_after("dd r{keys}") == screen_after(keys)
}

test "undo always goes back to the screen before the last key that changed the turn" (
  choices: List<u8>,
) {
  set_time_limit(120s)
  var window = Window(), screens: List<Text> = [screen_after("")]
  for choice in choices {
    key = ["d", "d", "a", " ", "r", "b\r", "u", "u"][Int(choice) % 8]
    turns = window.app.crossing.attempt.turns.size
    screen = window.press(key)
    if key == "u" {
      if screens.size > 1 { _ = screens.pop() }
      expect screens.last() == screen
    } else if window.app.crossing.attempt.turns.size != turns {
      screens.push(screen)
    }
  }
}

test "? shows all of the rules, and q still quits" {
  var window = Window()
  screen = window.press("?")
  expect screen.contains("Walk the beetle") and screen.contains("and thick paper after 20.")
  expect screen.contains("Thin paper sinks after 9 wet turns")
  window.press("q")
  expect window.session.has_quit()
}

test "a player who follows the hints crosses every basin in its par" {
  set_time_limit(120s)
  keys = [("north", "w"), ("east", "d"), ("south", "s"), ("west", "a"), ("wait", " ")]
  var window = Window()
  for basin in fifteen.all {
    for _ in 0..basin.par {
      advice = news_on(window.press("h"))
      (_, key) =
        keys.first_where(((word, _)) => advice.contains(word)) else panic("there's no hint")
      window.press(key)
    }

    screen = window.press("")
    expect screen.contains("Across in {basin.par} turns! That can't be beaten.")
    expect screen.contains("Press Enter for your scores.") == (fifteen.all.last() == basin)
    window.press("\r")
  }

  expect window.press("").contains("15 of 15 crossed")
}

test "whatever keys are pressed, the beetle is somewhere it could be" (
  basin: u8,
  choices: List<u8>,
) {
  set_time_limit(120s)
  keys = "wwaassdddddd   urhb?\r\r\x1b"
  var window = Window()
  window.app.start_basin(Int(basin) % fifteen.all.size)
  for choice in choices {
    at = Int(choice) % keys.size
    window.press(keys[at..at + 1])
    window.session.advance(1s)
    pond = window.app.crossing.attempt.pond
    expect pond.water.terrain.at(pond.beetle) is not :reeds | :rim
    expect pond.dry.all(flower => flower.saucer != pond.beetle)
  }
}

test "a sitting opens on the first basin that has no best, or on the first if they all have one" {
  (lacking, opened) = each<(List<Int>, Int)>(([0], 0), ([3, 9], 3), ([14], 14), ([], 0))
  for index, basin in fifteen.all {
    if not lacking.has(index) { _ = bests.save(scored([(index, basin.par)])) }
  }

  var window = Window()
  expect window.app.crossing.basin.id == :built_in(opened)
    and window.app.crossing.attempt.pond == Basin.built_in(opened).start()
  expect news_on(window.press("u")) == "" and window.app == App.resume()
}

test "only a new best touches the disk" {
  var window = Window()
  window.press("dd  ddd   rdd  dddddd")
  expect Fs.changes_tried == 0
  window.press("d")
  expect bests.load() == scored([(0, 11)])
  changes = Fs.changes_tried
  window.press("dudr  dd  dddddddru")
  expect Fs.changes_tried == changes and window.app.scores.bests == bests.load()
}

test "a best that can't be saved is kept for the sitting, and saved with the next crossing" {
  warning = "Across in 11 turns! Your best wasn't saved. Press Enter for the next basin."
  var window = Window()
  Fs.free_bytes = 0
  expect news_on(window.press("dd  ddddddd")) == warning

  // A key that's held down a moment too long doesn't wipe the warning away.
  expect news_on(window.press("dd")) == warning
  expect window.press("b").contains("best 11 ★") and bests.load() == scored([])
  Fs.free_bytes = 1_000_000
  expect window.press("\r  dd  ddddddd").contains("Across in 13 turns! It can be done in 11.")
  expect bests.load() == scored([(0, 11)])
}
