// Keeps Escape apart from the key that follows it.
//
// A terminal sends Alt with a key as Escape and that key, so term_ui reads the two as one. Its own
// `uses_alt: false` won't do: Alt-Backspace in a title would close the question and undo an edit,
// and Escape would still be lost before O or [. So each Escape is respelled on its way to term_ui,
// as in kitty's keyboard protocol, where it can't be the start of anything else.
import screen_io { ScreenIo }
import tasks
import extra/term_ui as ui
import extra/tui { Event, InputParser }

const escape = "\x1b[27u"

// These bytes become Escape and Backspace, both with Alt. A title ignores the first, and deletes a
// word at the second. All else uses the functions below, and so takes them as two plain keys.
const alt_backspace = "\x1b\x7f"
const escape_and_backspace = "\x1b[27;3u\x1b[127;3u"

// Unlike `ui.is_pressed`, these two also see their key as half of Alt-Backspace.
pub fn saw_escape(help: Str = "") -> Bool {
  ui.is_pressed(:escape, help: help) or ui.is_pressed(:escape, mods: :alt)
}

pub fn saw_backspace() -> Bool {
  ui.is_pressed(:backspace) or ui.is_pressed(:backspace, mods: :alt)
}

// What the terminal has sent, and term_ui hasn't been given yet.
pub type Backlog { parser: InputParser }
pub shared port Typed = Backlog { push, next_timeout, flush, take_keys }

pub fn Backlog.new() -> Backlog {
  Backlog { parser: InputParser.new(ui.Options {}.max_paste_bytes) }
}

fn Backlog.push(edit self, sent: [u8]) { @parser.push(sent) }

fn Backlog.next_timeout(self) -> Duration? { @parser.next_timeout() }

fn Backlog.flush(edit self) { @parser.flush() }

// Returns the respelled bytes of each key that has arrived whole.
fn Backlog.take_keys(edit self) -> List<u8> {
  var keys = List<u8>()
  loop {
    if @parser.skip_sequence(alt_backspace) {
      keys.extend(escape_and_backspace)
    } else {
      event = @parser.next_without_alt() else return keys
      keys += respell(event, @parser.last_bytes())
    }
  }
}

fn respell(event: Event, sent: [u8]) -> List<u8> {
  match event {
    :key(:escape, :plain) => concat([escape])
    // These began as an arrow does, but turned out to be Escape and some typing.
    :key(_, :alt) if sent.size == 2 => concat([escape, sent[1..]])
    :unknown(_) if sent.starts_with("\x1bO") => concat([escape, sent[1..]])
    // One that's unfinished would swallow the keys after it.
    :unknown(_) => []
    :paste(text) => concat(["\x1b[200~{text}\x1b[201~"])
    else => copy sent
  }
}

// Stands between term_ui and the terminal.
pub data Keyboard {}

pub Keyboard is ScreenIo {
  forward size, palette, is_full_screen, hold, release, draw, write, wait_for_resize, suspend

  fn read(self, max_bytes: Size) -> ScreenIo.read {
    loop {
      keys = Typed.take_keys()
      if not keys.is_empty() { return :bytes(keys) }
      match tasks.limit_waits(Typed.next_timeout() else forever, () => ScreenIo.read(max_bytes)) {
        :bytes(sent) => Typed.push(sent)
        :timed_out if not tasks.is_canceled() => Typed.flush()
        other => return other
      }
    }
  }
}
