import system { FakeDisk, FakeEnv }
import extra/tui { Frame }
import ./bests
import ./grid { Square }
import ./samples { scored }
import ./solver
import ./basins

// The bests are saved on a disk in memory.
with Env = FakeEnv { vars: Map.of_pairs([("HOME", "/home/ada")]) },
  Fs, Disk, FileInfo, FileControl = FakeDisk.new()

type Game { app: App = App.new(), session: ui.Session = ui.Session.new((80, 24)) }

fn Game.press(edit self, keys: Str) -> ignorable Frame {
  @session.send_keys(keys)
  @session.render((edit provider) => with ui.View = edit provider { show(edit @app) })
}

fn app_after(keys: Str) -> App {
  var game = Game {}
  game.press(keys)
  game.app
}

test "the arrows walk, and so do w, a, s and d" {
  (keys, x, y) = each(
    ("w", 1, 2),
    ("\x1b[A", 1, 2),
    ("s", 1, 4),
    ("\x1b[B", 1, 4),
    ("d", 2, 3),
    ("\x1b[C", 2, 3),
    ("a", 0, 3),
    ("\x1b[D", 0, 3),
  )
  expect app_after(keys).crossing.attempt.pond.beetle == Square { x, y }
}

test "Space waits, u and Backspace undo, and r restarts" {
  expect app_after("dd  ").crossing.attempt.turns.size == 4
  expect app_after(each("dd u", "dd \x7f")) == app_after("dd")
  expect app_after("dd r").crossing.attempt == App.new().crossing.attempt
    and screen_after("dd r") == screen_after("")
}

fn screen_after(keys: Str) -> Text {
  var game = Game {}
  game.press(keys).text()
}

test "a card follows its flower from dry to sunk" {
  (keys, state, folds) = each(
    ("", "lasts 9", "←2 ↑1 ↓1 →1"),
    ("dd", "sinks in 8", "←1 ↑1 ↓1 →1"),
    ("dd  ", "sinks in 6", "←· ↑· ↓1 →1"),
    ("dd        ", "sunk", "←· ↑· ↓· →·"),
  )
  rows = screen_after(keys).lines()
  expect rows[2].trim_end().ends_with("A  thin  {state}") and rows[3].trim_end().ends_with(folds)
}

test "the line under the basin says what happened" {
  (keys, expected) = each(
    ("", ""),
    ("dw", "There's nothing to stand on there."),
    ("dd ", "A opens west."),
    ("h", "Hint: walk east →  (The leaf is 11 turns away.)"),
    ("ddh", "Hint: wait  (The leaf is 9 turns away.)"),
    ("ddh ", "A opens west."),
    ("dd  ddd   h", "Hint: there's no way across from here. Undo 1 turn."),
    ("dd  ddd", "A sinks in 3 turns."),
    ("dd  ddd  ", "Step off A now!"),
    ("dd  ddd   ", "Splash! Press u to take that back, or r to start again."),
    ("dd  ddddddd", "Across in 11 turns! That can't be beaten. Press Enter for the next basin."),
    ("  dd  ddddddd", "Across in 13 turns! It can be done in 11. Press Enter for the next basin."),
  )
  expect screen_after(keys).lines()[22].trim() == expected
}

// Returns the keys that pick a basin from the list, when the game is on the first.
fn pick(number: Int) -> Text { "b" + "\x1b[B".repeat(number - 1) + "\r" }

test "a busy turn's news leaves out a wait, and not the sinking" {
  (basin, keys, expected) = each(
    (
      13,
      "dddswdswdddddss",
      "A waits for room to the west. C waits for room to the south. C sinks.",
    ),
    (8, "d dddsd w", "B shoves C north. A waits for room to the east. A sinks."),
  )
  expect screen_after(pick(basin) + keys).lines()[22].trim() == expected
}

test "a window that's too small says so, and no move is made unseen" {
  var game = Game { session: ui.Session.new(each((79, 24), (80, 23))) }
  expect game.press("dd").text().contains("Enlarge") and game.app == App.new()
  game.session.resize((120, 40))
  expect game.press("").text().contains("First Fold")
  game.session.resize((1, 1))
  game.press("")
  game.press("q")
  expect game.session.has_quit()
}

test "Enter goes on only from a basin that's been crossed" {
  expect app_after("dd\r") == app_after("dd")
  expect screen_after("dd  ddddddd\r").contains("2. Which Way?")
}

test "any basin can be picked from the list, and fits on the screen" {
  index = each(0..basins.all.size)
  screen = screen_after("b" + "\x1b[B".repeat(index) + "\r")
  expect screen.contains("{index + 1}. {basins.all[index].title}") and not screen.contains("…")
}

test "the beetle stays put while the list is open, and Esc goes back to it" {
  var game = Game {}
  game.press("ddbd u")
  game.session.send_event(:key(:escape, :plain))
  game.press("")
  expect game.app == app_after("dd")
}

test "the list keeps the best crossing" {
  slow = "  dd  ddddddd"
  expect screen_after("{slow}b").contains("best 13")
  expect screen_after("{slow}rdd  dddddddr{slow}b").contains("best 11 ★")
}

test "a dunking is no score" {
  expect screen_after("dd  ddd   ").contains("Splash!")
    and app_after("dd  ddd   ").best == scored([])
}

test "each basin in the list has its own par and score, and only par earns a star" {
  var game = Game {}
  game.press("  dd  ddddddd\r")
  route = solver.shortest_route(game.app.crossing.attempt.pond) else panic("it can't be crossed")
  for move in route { game.app.play(move) }
  rows = game.press("b")
    .text()
    .lines()
    .filter_map(
      row => row.split_text("│")
        .list()
        .first_where(part => part.contains(" par "))
        .map(part => part.words().list().join(" "))
    )
  expect rows[..3] == [
    "1. First Fold par 11 best 13",
    "2. Which Way? par 19 best 19 ★",
    "3. Thick and Thin par 20",
  ]
}

test "a later basin is the one that's restarted, and that the list starts at" {
  third = "b\x1b[B\x1b[B\r"
  expect app_after(third).crossing.current == :built_in(2)
    and screen_after(third).contains("Thick paper opens")
  restart = third + each("ddhr", "ddhb\r")
  expect app_after(restart).crossing.attempt == app_after(third).crossing.attempt
  expect screen_after(restart) == screen_after(third)
}

// Presses u this many times, and returns the turn that's shown after each.
fn Game.undo_times(edit self, count: Size) -> List<Int> {
  List.filled_by(count, _ => {
    heading = @press("u").text().lines()[0].words().list()
    heading[heading.size - 4].to_int() else panic("the turn isn't shown")
  })
}

test "undo brings back a restarted crossing, and a restart at turn 0 adds nothing to undo" {
  var game = Game {}
  expect game.press("dd  r").text().contains("Turn 0 ·")
  screen = game.press("ru").text()
  expect screen.contains("Turn 4 ·") and screen.contains("A  thin  sinks in 6")
  expect screen.lines()[22].trim() == "A opens north."
  expect game.undo_times(5) == [3, 2, 1, 0, 0] and game.app == App.new()
}

test "moves and restarts are undone in turn, the latest first" {
  var game = Game {}
  game.press("dd rdr  ")
  expect game.undo_times(6) == [1, 0, 1, 0, 3, 2]
}

test "picking the current basin can be undone, but going to another forgets the restarts" {
  var game = Game {}
  expect game.press("dd b\r").text().contains("Turn 0 ·") and game.undo_times(1) == [3]
  game.press(each("", "r") + "b\x1b[B\r")
  expect game.undo_times(1) == [0] and game.app.crossing.current == :built_in(1)
  game.press("b\x1b[A\r")
  expect game.undo_times(1) == [0] and game.app == App.new()
}

test "a crossing that had ended comes back as it stood" {
  keys = each("dd  ddddddd", "dd  ddd   ")
  expect screen_after("{keys}ru") == screen_after(keys) and app_after("{keys}ru") == app_after(keys)
}

test "the score and the hints count only the turns since the restart" {
  keys = each("h", "dd  ddd   h", "dd  ddddddd", "dd  dddddddb")
  expect screen_after("dd r{keys}") == screen_after(keys)
}

test "undo always goes back to the screen before the last key that changed the turn" (
  choices: List<u8>,
) {
  set_time_limit(120s)
  var game = Game {}, screens: List<Text> = [screen_after("")]
  for choice in choices {
    key = ["d", "d", "a", " ", "r", "b\r", "u", "u"][Int(choice) % 8]
    turns = game.app.crossing.attempt.turns.size
    screen = game.press(key).text()
    if key == "u" {
      if screens.size > 1 { _ = screens.pop() }
      expect screens.last() == screen
    } else if game.app.crossing.attempt.turns.size != turns {
      screens.push(screen)
    }
  }
}

test "? shows all of the rules, and q still quits" {
  var game = Game {}
  screen = game.press("?").text()
  expect screen.contains("Walk the beetle") and screen.contains("and thick paper after 20.")
  expect screen.contains("Thin paper sinks after 9 wet turns")
  game.press("q")
  expect game.session.has_quit()
}

test "a player who follows the hints crosses every basin in its par" {
  set_time_limit(120s)
  keys = [("north", "w"), ("east", "d"), ("south", "s"), ("west", "a"), ("wait", " ")]
  var game = Game {}
  for basin in basins.all {
    for _ in 0..basin.par {
      advice = game.press("h").text().lines()[22]
      (_, key) =
        keys.first_where(((word, _)) => advice.contains(word)) else panic("there's no hint")
      game.press(key)
    }

    screen = game.press("").text()
    expect screen.contains("Across in {basin.par} turns! That can't be beaten.")
    expect screen.contains("Press Enter for your scores.") == (basins.all.last() == basin)
    game.press("\r")
  }

  expect game.press("").text().contains("15 of 15 crossed")
}

test "whatever keys are pressed, the beetle is somewhere it could be" (
  basin: u8,
  choices: List<u8>,
) {
  set_time_limit(120s)
  keys = "wwaassdddddd   urhb?\r\r\x1b"
  var game = Game {}
  game.app.start_basin(Int(basin) % basins.all.size)
  for choice in choices {
    at = Int(choice) % keys.size
    game.press(keys[at..at + 1])
    game.session.advance(1s)
    pond = game.app.crossing.attempt.pond
    expect pond.water.terrain.at(pond.beetle) is not :reeds | :rim
    expect pond.dry.all(flower => flower.saucer != pond.beetle)
  }
}

test "a sitting opens on the first basin that has no best, or on the first if they all have one" {
  (lacking, opened) = each<(List<Int>, Int)>(([0], 0), ([3, 9], 3), ([14], 14), ([], 0))
  for index, basin in basins.all {
    if not lacking.has(index) { _ = bests.save(scored([(index, basin.par)])) }
  }

  var game = Game { app: App.resume() }
  expect game.app.crossing.current == :built_in(opened)
    and game.app.crossing.attempt.pond == basins.all[opened].start()
  expect game.press("u").text().lines()[22].is_blank() and game.app == App.resume()
}

test "only a new best touches the disk" {
  var game = Game {}
  game.press("dd  ddd   rdd  dddddd")
  expect Fs.changes_tried == 0
  game.press("d")
  expect bests.load() == scored([(0, 11)])
  changes = Fs.changes_tried
  game.press("dudr  dd  dddddddru")
  expect Fs.changes_tried == changes and game.app.best == bests.load()
}

test "a best that can't be saved is kept for the sitting, and saved with the next crossing" {
  warning = "Across in 11 turns! Your best wasn't saved. Press Enter for the next basin."
  var game = Game {}
  Fs.free_bytes = 0
  expect game.press("dd  ddddddd").text().lines()[22].trim() == warning

  // A key that's held down a moment too long doesn't wipe the warning away.
  expect game.press("dd").text().lines()[22].trim() == warning
  expect game.press("b").text().contains("best 11 ★") and bests.load() == scored([])
  Fs.free_bytes = 1_000_000
  expect game.press("\r  dd  ddddddd").text().contains("Across in 13 turns! It can be done in 11.")
  expect bests.load() == scored([(0, 11)])
}
