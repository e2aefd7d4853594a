// Types Escape and other keys into the real main, since a Window's keys don't pass through here.
import tasks
import server/scenarios { main_host }
import ./places { basin_file }
import ./real_main { at_home, open_on, press, screen_of }

test "Escape and the key that arrives with it both count, in a trial and in the list"
    with scenarios {
  (first, opened, keys, expected) = each(
    ("et", "Trial", "h\x1b\x1b[Cd", "A's crease 1 of 4 is chosen."),
    ("e", "Workshop", "t\x1b\x1b[Cd", "A's crease 1 of 4 is chosen."),
    ("", "Turn 0", "b\x1bd", "Turn 1 · Par 11"),
  )
  at_home(() => {
    game = open_on("1. First Fold")
    press(game, first, opened)
    press(game, keys, expected)
    expect not screen_of(game).contains("Basins")
  })
}

test "Alt-Backspace in a title deletes a word, and touches no edit" with scenarios {
  at_home(() => {
    game = open_on("1. First Fold")
    press(game, "edd1\rMy one", "My one")
    press(game, "\x1b\x7ftwo", "My two")
    expect screen_of(game).contains("What's its title?") and screen_of(game).contains("1 edit")
  })
}

// Types `first` and then Escape, and `next` after a gap. Returns the screen and any exit status.
fn after_escape(first: Str, gap: Duration, next: Str) -> (Text, Int?) {
  game = open_on("1. First Fold")
  game.type_text(first + "\x1b" + if gap == 0s { next } else { "" })
  if gap > 0s {
    _ = tasks.sleep(gap)
    game.type_text(next)
  }

  status = game.wait_for_exit(2s)
  (screen_of(game), status)
}

fn expect_two_keys(first: Str, gap: Duration, next: Str) {
  at_home(() => {
    main_host().edit_disk(disk => disk.write_file(basin_file("Mine"), "rubbish"))
    expect after_escape(first, gap, next) == after_escape(first, 2s, next)
  })
}

test "on every screen, Escape and a key do the same together as they do apart" with scenarios {
  set_time_limit(120s)
  first = each("dd", "ddb", "dd?", "dde", "edd1", "edd1q", "edd1td", "edd1td?", "edd1\rMy one")
  next = each("d", "q", "\r", "\x7f", "\x03", "\x1b", "\x1b\x7f", "\x1b[C", "\x1bOC")

  // That's Alt-Backspace in a title, the one exception.
  if first.ends_with("My one") and next == "\x7f" { return }
  expect_two_keys(first, 0s, next)
}

// Escape leads from this question to a title, which shows whatever is typed next.
const up_to_question = "edd1\rMine\r"

test "whichever character follows Escape, it's a key of its own" with scenarios {
  set_time_limit(120s)
  expect_two_keys(up_to_question, 0s, "{Char(u8(each(32..127)))}")
}

test "however soon typing or a paste follows Escape, none of it is lost" with scenarios {
  set_time_limit(120s)
  next = each("Yours", "Other", "O", "Pond", "é", "\x1b[200~Pasted\x1b[201~")
  expect_two_keys(up_to_question, each(0s, 10ms, 50ms, 80ms), next)
}

test "an arrow or Alt-Backspace is one key, even if its bytes arrive one by one" with scenarios {
  (first, key, next, expected) = each(
    ("", "\x1b[C", "", "Turn 1 ·"),
    ("", "\x1bOC", "", "Turn 1 ·"),
    ("edd1\rMy one way" + "\x1b[D".repeat(4), "\x1b\x7f", "own", "My own way"),
  )
  at_home(() => {
    game = open_on("1. First Fold")
    game.type_text(first)
    for byte in key.bytes {
      _ = tasks.sleep(10ms)
      game.type_bytes([byte])
    }

    press(game, next, expected)
  })
}

test "Escape, a pause and Backspace leave a title, and undo an edit" with scenarios {
  at_home(() => {
    (screen, _) = after_escape("edd1\rMy one", 100ms, "\x7f")
    expect screen.contains("0 edits") and not screen.contains("What's its title?")
  })
}

test "a paste is never keys, and nor is a terminal's reply" with scenarios {
  sent = each("\x1b[200~dd\x1b\x7f\x1bOq\x1b[201~", "\x1b]11;rgb:dddd/eeee/bbbb\x07", "\x1b[?1;2c")
  at_home(() => {
    game = open_on("1. First Fold")
    press(game, "d{sent}b", "Basins")
    expect screen_of(game).contains("Turn 1 ·")
  })
}
