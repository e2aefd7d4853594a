// What's saved over whole sittings of the real main, as processes that share a simulated disk.
import json
import unix { SignalKind }
import server/scenarios { HostProcess, becomes_true, main_host, read_file, write_file }
import ./bests { Bests }
import ./places { basin_file, bests_file }
import ./real_main { at_home, open_on, press, screen_of }
import ./samples { scored }
import ./window { news_on }

fn quit(game: HostProcess) {
  game.type_text("q")
  expect game.wait_for_exit(10s) == 0
}

test "a best outlives the sitting, however that ends" with scenarios {
  ending = each("q", "\x03", "hangup", "kill")
  at_home(() => {
    first = open_on("1. First Fold")
    expect news_on(screen_of(first)) == ""
    press(first, "dd rdd  ddddddd", "Across in 11 turns! That can't be beaten.")
    match ending {
      "hangup" => first.signal(:hup)
      "kill" => first.signal(:kill)
      else => first.type_text(ending)
    }

    expect first.wait_for_exit(10s) is not none
    second = open_on("2. Which Way?")
    press(second, "b", "1 of 15 crossed")
    expect screen_of(second).contains("First Fold        par 11  best 11 ★")
  })
}

test "a best is saved even if the game is quit in the same breath" with scenarios {
  ending = each("q", "\x03", "r\x03", "\rq")
  at_home(() => {
    first = open_on("1. First Fold")
    first.type_text("dd  ddddddd{ending}")
    expect first.wait_for_exit(10s) is not none
    press(open_on("2. Which Way?"), "b", "best 11 ★")
  })
}

test "two windows keep each other's bests, whether they take turns or cross at once"
    with scenarios {
  is_at_once = each(false, true)
  at_home(() => {
    first = open_on("1. First Fold")
    second = open_on("1. First Fold")
    simulate(only: [], () => {
      press(first, "dd  ddddddd", if is_at_once { "" } else { "Across in 11 turns!" })
      press(second, "  dd  ddddddd", "Across in 13 turns! It can be done in 11.")
      press(first, "", "Across in 11 turns! That can't be beaten.")
    })

    press(second, "b" + "\x1b[B".repeat(7) + "\rddddsdwdddd", "Across in 11 turns!")
    quit(first)
    quit(second)
    third = open_on("2. Which Way?")
    press(third, "b", "2 of 15 crossed")
    expect screen_of(third).contains("First Fold        par 11  best 11 ★")
    expect screen_of(third).contains("Stepping Out      par 11  best 11 ★")
  })
}

test "the game says when it can't read the bests, plays on, and leaves the file alone"
    with scenarios {
  at_home(() => {
    first = open_on("1. First Fold")
    press(first, "dd  ddddddd", "Across in 11 turns!")
    quit(first)
    expect read_file(bests_file) is not none
    write_file(bests_file, "rubbish")
    second = open_on("1. First Fold")
    press(second, "", "Couldn't read the saved bests")
    press(second, "dd  ddddddd", "Across in 11 turns! Your best wasn't saved.")
    press(second, "b", "best 11 ★")
    quit(second)
    expect read_file(bests_file) == "rubbish"
  })
}

const not_saved = "Your best wasn't saved."

// Returns a game that has crossed basin 1, and couldn't save that over the damaged bests.
fn cross_unsaved() -> HostProcess {
  main_host().edit_disk(disk => disk.write_file(bests_file, "rubbish"))
  game = open_on("1. First Fold")
  press(game, "dd  ddddddd", "Across in 11 turns! {not_saved}")
  game
}

fn delete_bests() {
  main_host().edit_disk(disk => { _ = disk.files.swap_remove(bests_file) })
}

// Returns what's on the terminal once the game has ended.
fn left_behind(game: HostProcess) -> Text { screen_of(game).trim() }

test "quitting saves a best that couldn't be saved before, but not a trial's" with scenarios {
  (keys, status) = each(("q", 0), ("\x03", 130), ("edd1tdd dddddddqy", 0))
  at_home(() => {
    first = cross_unsaved()
    delete_bests()
    first.type_text(keys)
    expect first.wait_for_exit(10s) == status and left_behind(first) == ""
    press(open_on("2. Which Way?"), "b", "First Fold        par 11  best 11 ★")
  })
}

test "quitting says so if a best still can't be saved, and leaves the file alone" with scenarios {
  (keys, status) = each(("q", 0), ("\x03", 130))
  at_home(() => {
    game = cross_unsaved()
    game.type_text(keys)
    expect game.wait_for_exit(10s) == status and left_behind(game) == not_saved
    expect read_file(bests_file) == "rubbish"
  })
}

test "with no crossing, quitting prints nothing and makes no file" with scenarios {
  was_damaged = each(false, true)
  at_home(() => {
    if was_damaged {
      main_host().edit_disk(disk => disk.write_file(bests_file, "rubbish"))
    }

    game = open_on("1. First Fold")
    delete_bests()
    quit(game)
    expect left_behind(game) == "" and read_file(bests_file) is none
  })
}

test "however and wherever a sitting ends, its bests are saved, or else it says that they aren't"
    with scenarios {
  set_time_limit(120s)
  (keys, place, quit_keys) = each(
    ("r", "Turn 0", "q"),
    ("\r", "Which Way?", "q"),
    ("b", "Basins", "q"),
    ("?", "How to play", "q"),
    ("e", "0 edits", "q"),
    ("edd1\r", "What's its title?", "\x03"),
    ("edd1tdd ddddddd", "Across in 10 turns!", "qy"),
  )
  signal = each<SignalKind?>(none, :hup, :term)
  is_mended = each(false, true)
  at_home(() => {
    game = cross_unsaved()
    press(game, "edd1\rQuick\r dd ddddddd", "Turn 11 · Par 10")
    press(game, "b\x1b[H\r dd  ddddddd", "Across in 12 turns!")
    press(game, keys, place)
    if is_mended {
      write_file(bests_file, json.encode(scored([(0, 13), (7, 11)])))
    }

    if signal is some(kind) { game.signal(kind) } else { game.type_text(quit_keys) }
    expect game.wait_for_exit(10s) is not none
    expect left_behind(game) == if is_mended { "" } else { not_saved }
    contents = read_file(bests_file) else panic("it's gone")
    if is_mended {
      saved = json.decode_saved<Bests>(contents)
      expect saved.turns_by_basin == Map.of_pairs([(0, 11), (7, 11)])
      expect saved.turns_by_plan.values() == [11]
    } else {
      expect contents == "rubbish"
    }
  })
}

test "of two windows that keep one title at once, one gets it and the other asks" with scenarios {
  at_home(() => {
    first = open_on("1. First Fold")
    second = open_on("1. First Fold")
    press(first, "e\rMine", "Mine")
    press(second, "edd1\rmine", "mine")
    games = [first, second]
    simulate(only: [], () => {
      for game in games { game.type_text("\r") }
      expect becomes_true(10s, () => games.any(game => screen_of(game).contains("Turn 0")))
      expect becomes_true(10s, () => games.any(game => screen_of(game).contains("Replace your")))
    })

    kept = ["Mine", "mine"].map(title => read_file(basin_file(title)))
    expect (kept[0] is not none) == screen_of(first).contains("Turn 0 · Par 11")
    expect (kept[1] is not none) == screen_of(second).contains("Turn 0 · Par 10")
  })
}
