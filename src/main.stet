// paper-lily
//
// Runs the game on the whole terminal until the player quits.
import cli
import io
import screen_io { ScreenIo }
import terminal
import extra/term_ui as ui
import ./app { App }
import ./bests
import ./keyboard { Backlog, Keyboard, Typed }
import ./news
import ./shelf
import ./view

// Nothing else writes a file, so nothing else can lose a best or a basin.
claim never uses files except [files.read, bests.save, shelf.keep]

// Walk a beetle across a basin of paper flowers, which unfold once they're wet.
data Options is cli.Cli {}

// How long the program has to finish after a signal such as SIGTERM.
const time_to_stop = 5s

// Takes over the terminal, runs the view until it ends, and then puts the terminal back.
fn run_on_screen(edit app: App) -> ui.Ending {
  (ending, received) = terminal.full_screen(time_to_stop, screen => with ScreenIo = screen.io() {
    how = with Typed = Backlog(), ScreenIo = Keyboard {} {
      ui.run(edit app, (edit draft, edit provider) => with ui.View = edit provider {
        view.show(edit draft)
      })
    }

    // In here, a signal leaves the save time to finish.
    app.save_bests()
    how
  })

  // If a signal stopped the program, it exits by that signal once main has returned.
  if received is some(signal) { Signals.exit_with_signal(signal) }
  ending
}

pub fn main() -> u8 {
  _ = cli.read<Options>("paper-lily") catch e { return cli.report(e) }
  var app = App.resume()
  ending = run_on_screen(edit app) catch e {
    return io.report(1, "paper-lily: can't use the terminal: {e}")
  }

  // The terminal may have gone, and that mustn't change the exit status.
  if not app.scores.unsaved.is_empty() {
    io.write_stdout("{news.best_not_saved}\n") catch _ {}
  }

  match ending {
    :quit => 0
    :interrupted => 130  // as a shell reports Ctrl-C
  }
}
