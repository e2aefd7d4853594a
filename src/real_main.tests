// Runs the real main on a simulated terminal and disk, for what a Window goes around: how keys are
// read, how the game ends, and other processes.
import extra/tui
import server/scenarios { HostProcess, becomes_true, start_command }
import ./main
import ./places { home_folder }

pub fn at_home(story: fn()) {
  scenarios.run(main.main, autostart: false, settings: ["HOME={home_folder}"], story)
}

pub fn screen_of(game: HostProcess) -> Text {
  var pane = tui.Pane.new(80, 24, 0)
  _ = pane.push(game.terminal_output().bytes)
  pane.frame(0).text()
}

// Types the keys, and waits for the screen to show the text.
pub fn press(game: HostProcess, keys: Str, expected: Str) {
  game.type_text(keys)
  _ = becomes_true(10s, () => screen_of(game).contains(expected))
  expect screen_of(game).contains(expected)
}

pub fn open_on(basin: Str) -> HostProcess {
  game = start_command("", has_terminal: true)
  press(game, "", "Paper Lily Crossing · {basin}")
  game
}
