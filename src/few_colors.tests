// A terminal with only 16 or 256 colors is sent the nearest ones, so two tints can become one.
import colors { ColorSupport }
import extra/tui { Frame, Run, Style }
import ./attempt { Attempt }
import ./basins
import ./moves
import ./palette
import ./picture

fn as_sent(color: tui.Color, support: ColorSupport) -> Text {
  tui.format_runs([Run { text: "x", style: Style { color } }], support)
}

// Returns the text that has the same color as its background. Ripples, pollen and the beetle's tail
// are only trimmings.
fn unseen(frame: Frame, support: ColorSupport) -> Text {
  trimmings = [palette.ripple, palette.pollen, palette.shell].map(tint => tint.on(tint).color)
  frame.runs()
    .flat_map(
      row => row.filter(
        run => not trimmings.has(run.style.color)
          and as_sent(run.style.color, support) == as_sent(run.style.background, support)
      )
    )
    .map(run => copy run.text.trim())
    .join("")
}

test "in 16 colors, Lily Waltz's first flower can still be seen three turns before it sinks" {
  var attempt = Attempt.new(basins.all[13].start())
  for move in moves.parse("E.....") { attempt.play(move) }
  expect attempt.pond.water.flowers[0].turns_left == 3
  expect unseen(picture.draw(attempt), :ansi16) == ""
}
