// Runs whole sittings of the real main, as processes that share a simulated disk.
import json
import tasks
import unix { SignalKind }
import extra/tui
import server/scenarios {
  HostProcess, becomes_true, main_host, read_file, start_command, write_file,
}
import ./bests { Bests }
import ./main
import ./places { basin_file, bests_file, home_folder }
import ./samples { scored }
import ./window

fn at_home(story: fn()) {
  scenarios.run(main.main, autostart: false, settings: ["HOME={home_folder}"], story)
}

fn screen_of(game: HostProcess) -> Text {
  var pane = tui.Pane.new(80, 24, 0)
  _ = pane.push(game.terminal_output().bytes)
  pane.frame(0).text()
}

// Types the keys, and waits for the screen to show the text.
fn press(game: HostProcess, keys: Str, expected: Str) {
  game.type_text(keys)
  _ = becomes_true(10s, () => screen_of(game).contains(expected))
  expect screen_of(game).contains(expected)
}

fn open_on(basin: Str) -> HostProcess {
  game = start_command("", has_terminal: true)
  press(game, "", "Paper Lily Crossing · {basin}")
  game
}

fn quit(game: HostProcess) {
  game.type_text("q")
  expect game.wait_for_exit(10s) == 0
}

test "a best outlives the sitting, however that ends" with scenarios {
  ending = each("q", "\x03", "hangup", "kill")
  at_home(() => {
    first = open_on("1. First Fold")
    expect window.news_on(screen_of(first)) == ""
    press(first, "dd rdd  ddddddd", "Across in 11 turns! That can't be beaten.")
    match ending {
      "hangup" => first.signal(:hup)
      "kill" => first.signal(:kill)
      else => first.type_text(ending)
    }

    expect first.wait_for_exit(10s) is not none
    second = open_on("2. Which Way?")
    press(second, "b", "1 of 15 crossed")
    expect screen_of(second).contains("First Fold        par 11  best 11 ★")
  })
}

test "a best is saved even if the game is quit in the same breath" with scenarios {
  ending = each("q", "\x03", "r\x03", "\rq")
  at_home(() => {
    first = open_on("1. First Fold")
    first.type_text("dd  ddddddd{ending}")
    expect first.wait_for_exit(10s) is not none
    press(open_on("2. Which Way?"), "b", "best 11 ★")
  })
}

test "two windows keep each other's bests, whether they take turns or cross at once"
    with scenarios {
  is_at_once = each(false, true)
  at_home(() => {
    first = open_on("1. First Fold")
    second = open_on("1. First Fold")
    simulate(only: [], () => {
      press(first, "dd  ddddddd", if is_at_once { "" } else { "Across in 11 turns!" })
      press(second, "  dd  ddddddd", "Across in 13 turns! It can be done in 11.")
      press(first, "", "Across in 11 turns! That can't be beaten.")
    })

    press(second, "b" + "\x1b[B".repeat(7) + "\rddddsdwdddd", "Across in 11 turns!")
    quit(first)
    quit(second)
    third = open_on("2. Which Way?")
    press(third, "b", "2 of 15 crossed")
    expect screen_of(third).contains("First Fold        par 11  best 11 ★")
    expect screen_of(third).contains("Stepping Out      par 11  best 11 ★")
  })
}

test "the game says when it can't read the bests, plays on, and leaves the file alone"
    with scenarios {
  at_home(() => {
    first = open_on("1. First Fold")
    press(first, "dd  ddddddd", "Across in 11 turns!")
    quit(first)
    expect read_file(bests_file) is not none
    write_file(bests_file, "rubbish")
    second = open_on("1. First Fold")
    press(second, "", "Couldn't read the saved bests")
    press(second, "dd  ddddddd", "Across in 11 turns! Your best wasn't saved.")
    press(second, "b", "best 11 ★")
    quit(second)
    expect read_file(bests_file) == "rubbish"
  })
}

const not_saved = "Your best wasn't saved."

// Returns a game that has crossed basin 1, and couldn't save that over the damaged bests.
fn cross_unsaved() -> HostProcess {
  main_host().edit_disk(disk => disk.write_file(bests_file, "rubbish"))
  game = open_on("1. First Fold")
  press(game, "dd  ddddddd", "Across in 11 turns! {not_saved}")
  game
}

fn delete_bests() {
  main_host().edit_disk(disk => { _ = disk.files.swap_remove(bests_file) })
}

// Returns what's on the terminal once the game has ended.
fn left_behind(game: HostProcess) -> Text { screen_of(game).trim() }

test "quitting saves a best that couldn't be saved before, but not a trial's" with scenarios {
  (keys, status) = each(("q", 0), ("\x03", 130), ("edd1tdd dddddddqy", 0))
  at_home(() => {
    first = cross_unsaved()
    delete_bests()
    first.type_text(keys)
    expect first.wait_for_exit(10s) == status and left_behind(first) == ""
    press(open_on("2. Which Way?"), "b", "First Fold        par 11  best 11 ★")
  })
}

test "quitting says so if a best still can't be saved, and leaves the file alone" with scenarios {
  (keys, status) = each(("q", 0), ("\x03", 130))
  at_home(() => {
    game = cross_unsaved()
    game.type_text(keys)
    expect game.wait_for_exit(10s) == status and left_behind(game) == not_saved
    expect read_file(bests_file) == "rubbish"
  })
}

test "with no crossing, quitting prints nothing and makes no file" with scenarios {
  was_damaged = each(false, true)
  at_home(() => {
    if was_damaged {
      main_host().edit_disk(disk => disk.write_file(bests_file, "rubbish"))
    }

    game = open_on("1. First Fold")
    delete_bests()
    quit(game)
    expect left_behind(game) == "" and read_file(bests_file) is none
  })
}

test "however and wherever a sitting ends, its bests are saved, or else it says that they aren't"
    with scenarios {
  set_time_limit(120s)
  (keys, place, quit_keys) = each(
    ("r", "Turn 0", "q"),
    ("\r", "Which Way?", "q"),
    ("b", "Basins", "q"),
    ("?", "How to play", "q"),
    ("e", "0 edits", "q"),
    ("edd1\r", "What's its title?", "\x03"),
    ("edd1tdd ddddddd", "Across in 10 turns!", "qy"),
  )
  signal = each<SignalKind?>(none, :hup, :term)
  is_mended = each(false, true)
  at_home(() => {
    game = cross_unsaved()
    press(game, "edd1\rQuick\r dd ddddddd", "Turn 11 · Par 10")
    press(game, "b\x1b[H\r dd  ddddddd", "Across in 12 turns!")
    press(game, keys, place)
    if is_mended {
      write_file(bests_file, json.encode(scored([(0, 13), (7, 11)])))
    }

    if signal is some(kind) { game.signal(kind) } else { game.type_text(quit_keys) }
    expect game.wait_for_exit(10s) is not none
    expect left_behind(game) == if is_mended { "" } else { not_saved }
    contents = read_file(bests_file) else panic("it's gone")
    if is_mended {
      saved = json.decode_saved<Bests>(contents)
      expect saved.turns_by_basin == Map.of_pairs([(0, 11), (7, 11)])
      expect saved.turns_by_plan.values() == [11]
    } else {
      expect contents == "rubbish"
    }
  })
}

test "of two windows that keep one title at once, one gets it and the other asks" with scenarios {
  at_home(() => {
    first = open_on("1. First Fold")
    second = open_on("1. First Fold")
    press(first, "e\rMine", "Mine")
    press(second, "edd1\rmine", "mine")
    games = [first, second]
    simulate(only: [], () => {
      for game in games { game.type_text("\r") }
      expect becomes_true(10s, () => games.any(game => screen_of(game).contains("Turn 0")))
      expect becomes_true(10s, () => games.any(game => screen_of(game).contains("Replace your")))
    })

    kept = ["Mine", "mine"].map(title => read_file(basin_file(title)))
    expect (kept[0] is not none) == screen_of(first).contains("Turn 0 · Par 11")
    expect (kept[1] is not none) == screen_of(second).contains("Turn 0 · Par 10")
  })
}

test "Escape and the key that arrives with it both count, in a trial and in the list"
    with scenarios {
  (first, opened, keys, expected) = each(
    ("et", "Trial", "h\x1b\x1b[Cd", "A's crease 1 of 4 is chosen."),
    ("e", "Workshop", "t\x1b\x1b[Cd", "A's crease 1 of 4 is chosen."),
    ("", "Turn 0", "b\x1bd", "Turn 1 · Par 11"),
  )
  at_home(() => {
    game = open_on("1. First Fold")
    press(game, first, opened)
    press(game, keys, expected)
    expect not screen_of(game).contains("Basins")
  })
}

test "Alt-Backspace in a title deletes a word, and touches no edit" with scenarios {
  at_home(() => {
    game = open_on("1. First Fold")
    press(game, "edd1\rMy one", "My one")
    press(game, "\x1b\x7ftwo", "My two")
    expect screen_of(game).contains("What's its title?") and screen_of(game).contains("1 edit")
  })
}

// Types `first` and then Escape, and `next` after a gap. Returns the screen and any exit status.
fn after_escape(first: Str, gap: Duration, next: Str) -> (Text, Int?) {
  game = open_on("1. First Fold")
  game.type_text(first + "\x1b" + if gap == 0s { next } else { "" })
  if gap > 0s {
    _ = tasks.sleep(gap)
    game.type_text(next)
  }

  status = game.wait_for_exit(2s)
  (screen_of(game), status)
}

fn expect_two_keys(first: Str, gap: Duration, next: Str) {
  at_home(() => {
    main_host().edit_disk(disk => disk.write_file(basin_file("Mine"), "rubbish"))
    expect after_escape(first, gap, next) == after_escape(first, 2s, next)
  })
}

test "on every screen, Escape and a key do the same together as they do apart" with scenarios {
  set_time_limit(120s)
  first = each("dd", "ddb", "dd?", "dde", "edd1", "edd1q", "edd1td", "edd1td?", "edd1\rMy one")
  next = each("d", "q", "\r", "\x7f", "\x03", "\x1b", "\x1b\x7f", "\x1b[C", "\x1bOC")

  // That's Alt-Backspace in a title, the one exception.
  if first.ends_with("My one") and next == "\x7f" { return }
  expect_two_keys(first, 0s, next)
}

// Escape leads from this question to a title, which shows whatever is typed next.
const up_to_question = "edd1\rMine\r"

test "whichever character follows Escape, it's a key of its own" with scenarios {
  set_time_limit(120s)
  expect_two_keys(up_to_question, 0s, "{Char(u8(each(32..127)))}")
}

test "however soon typing or a paste follows Escape, none of it is lost" with scenarios {
  set_time_limit(120s)
  next = each("Yours", "Other", "O", "Pond", "é", "\x1b[200~Pasted\x1b[201~")
  expect_two_keys(up_to_question, each(0s, 10ms, 50ms, 80ms), next)
}

test "an arrow or Alt-Backspace is one key, even if its bytes arrive one by one" with scenarios {
  (first, key, next, expected) = each(
    ("", "\x1b[C", "", "Turn 1 ·"),
    ("", "\x1bOC", "", "Turn 1 ·"),
    ("edd1\rMy one way" + "\x1b[D".repeat(4), "\x1b\x7f", "own", "My own way"),
  )
  at_home(() => {
    game = open_on("1. First Fold")
    game.type_text(first)
    for byte in key.bytes {
      _ = tasks.sleep(10ms)
      game.type_bytes([byte])
    }

    press(game, next, expected)
  })
}

test "Escape, a pause and Backspace leave a title, and undo an edit" with scenarios {
  at_home(() => {
    (screen, _) = after_escape("edd1\rMy one", 100ms, "\x7f")
    expect screen.contains("0 edits") and not screen.contains("What's its title?")
  })
}

test "a paste is never keys, and nor is a terminal's reply" with scenarios {
  sent = each("\x1b[200~dd\x1b\x7f\x1bOq\x1b[201~", "\x1b]11;rgb:dddd/eeee/bbbb\x07", "\x1b[?1;2c")
  at_home(() => {
    game = open_on("1. First Fold")
    press(game, "d{sent}b", "Basins")
    expect screen_of(game).contains("Turn 1 ·")
  })
}
