// Types into the built program, PROGRAM, on a terminal of its own, and checks what it draws.
//
// Keep this to starting, a key or two and quitting. Test whole screens with a ui.Session.
import exec
import file_details
import io
import net
import settings
import tasks
import extra/tui

// Plays the program's output on `screen`, which is a terminal emulator, until that shows `text`.
fn wait_for(terminal: net.Conn, edit screen: tui.Pane, text: Str) {
  while not screen.frame(0).text().contains(text) {
    output = tasks.limit_waits(10s, () => terminal.next()) catch _ { none }
    _ = screen.push(output else panic("it didn't show {text}, but {screen.frame(0).text()}"))
  }
}

// Starts the game, waits for it to show `opening`, types `keys`, waits for `outcome` and quits.
// Returns how long it took to get to the outcome.
fn play(opening: Str, keys: Str, outcome: Str) -> ignorable Duration {
  started = Clock.monotonic()
  program = settings.program("PROGRAM") else panic("PROGRAM isn't set")
  options = exec.Start {
    input: :terminal,
    output: :terminal,
    rows: 24,
    columns: 80,
    input_permit: exec.any_input(),
    // A script starts in an empty folder, so this keeps the game away from a player's own bests.
    settings: [exec.EnvVar { name: "XDG_DATA_HOME", value: "data" }],
  }

  :started(child) = exec.start(program, options) else panic("it didn't start")
  terminal = Exec.stream(child, :input) else panic("it has no terminal")
  var screen = tui.Pane.new(80, 24, 0)
  wait_for(terminal, edit screen, opening)
  terminal.add(keys.bytes)
  wait_for(terminal, edit screen, outcome)
  taken = Clock.monotonic() - started
  terminal.add("q".bytes)

  // Read to the end, since it can't end while the terminal's buffer is full.
  while tasks.limit_waits(10s, () => terminal.next()) is not none {}
  if not exec.wait_for_end(child) is :exited(0) { panic("it didn't end cleanly") }
  taken
}

const basins: Path = "data/paper-lily/basins"

// It has over two million positions, and its leaf is walled in.
const walled_in = """
  ...........
  ...........
  ....A#B....
  ....#@#....
  ....C#D....
  .........%%
  .........%>

  A thick W3 N3 E3 S3
  B thick E3 N3 W3 S3
  C thick W3 S3 E3 N3
  D thick E3 S3 W3 N3
  """

// Picks the last basin in the list.
const pick_last = "b\x1b[F\r"

fn play_own_basins() {
  play(
    "2. Which Way?",
    "b\x1b[A\redd1\rQuick\rdd ddddddd",
    "Across in 10 turns! That can't be beaten.",
  )
  for number in 0..200 {
    io.save("{basins}/Walled {number}.txt", walled_in, durable: false)
  }

  if play("2. Which Way?", "b", "Quick                     best 10") > 1s {
    panic("the list is slow")
  }

  if play("2. Which Way?", pick_last, "too hard to tell") > 5s { panic("the search is slow") }

  // None of these may hang the game, or lead it to the bests.
  file_details.make_pipe("{basins}/X pipe.txt", 0x180)
  play("2. Which Way?", pick_last, "X pipe: That's a folder, a link or a pipe")
  io.open_to_write("{basins}/Y huge.txt").resize(1 << 33)
  play("2. Which Way?", pick_last, "Y huge: Its file is over 64 KB")
  if play("2. Which Way?", "e\rY huge\ry", "Crossing · Y huge") > 5s { panic("replacing is slow") }
  io.remove("{basins}/Y huge.txt")
  file_details.make_symlink("../bests.json", "{basins}/Z link.txt")
  play("2. Which Way?", pick_last, "Z link: That's a folder, a link or a pipe")
  play("2. Which Way?", "e\rZ link\ry", "The basin couldn't be saved.")
  play("2. Which Way?", "e\rX pipe\ry", "The basin couldn't be saved.")
  play("2. Which Way?", "b", "Quick                     best 10")
}

// Its par takes about half a second to find, and so does a hint.
const slow = """
  #########>.
  #.......%%.
  #...A#B..%.
  #...#@#..%.
  #...C#D..%.
  #....#...%.
  ######...%.

  A thick W3 N3 E3 S3
  B thick E3 N3 W3 S3
  C thick W3 S3 E3 N3
  D thick E3 S3 W3 N3
  """

fn type_during_search() {
  io.save("{basins}/Zz slow.txt", slow)
  play("2. Which Way?", pick_last + "eth\x1b\x1b[Cw", "B's crease 1 of 4 is chosen.")
}

fn main() {
  play("◂A▸", "etdd  ddddddd", "That can't be beaten. Press Enter for the workshop.")
  if io.exists("data") { panic("a trial wrote something") }
  play("◂A▸", "dd  ddddddd", "Across in 11 turns! That can't be beaten.")
  play("2. Which Way?", "b", "1 of 15 crossed")
  play_own_basins()
  type_during_search()

  // A named pipe in the file's place mustn't hang the game.
  io.remove("data/paper-lily/bests.json")
  file_details.make_pipe("data/paper-lily/bests.json", 0x180)
  play("Couldn't read the saved bests", "dd  ddddddd", "Your best wasn't saved.")
}
