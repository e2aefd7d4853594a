// A terminal with only 16 or 256 colors is sent the nearest ones, so two tints can become one.
import colors { ColorSupport }
import extra/tui { Frame, Run, Style }
import ./app { App }
import ./attempt { Attempt }
import ./basin { Basin }
import ./fifteen
import ./moves
import ./palette
import ./picture
import ./solver
import ./window { Window }

fn as_sent(color: tui.Color, support: ColorSupport) -> Text {
  tui.format_runs([Run { text: "x", style: Style { color } }], support)
}

// Returns the text that has the same color as its background. Ripples, pollen and the beetle's tail
// are only trimmings.
fn unseen(frame: Frame, support: ColorSupport) -> Text {
  trimmings = [palette.ripple, palette.pollen, palette.shell].map(tint => tint.on(tint).color)
  frame.runs()
    .flat_map(
      row => row.filter(
        run => not trimmings.has(run.style.color)
          and as_sent(run.style.color, support) == as_sent(run.style.background, support)
      )
    )
    .map(run => copy run.text.trim())
    .join("")
}

test "in 16 colors, Lily Waltz's first flower can still be seen three turns before it sinks" {
  var attempt = Attempt.new(Basin.built_in(13).start())
  for move in moves.parse("E.....") { attempt.play(move) }
  expect attempt.pond.water.flowers[0].turns_left == 3
  expect unseen(picture.draw(attempt), :ansi16) == ""
}

// The beetle tips the flower, walks to its heart once it can, and goes down with it.
test "a flower of any dye and paper can be seen from dry to sunk" {
  support: ColorSupport = each(:ansi16, :ansi256)
  name = each("A", "B", "C", "D")
  folds = each("thin W1 E1 E1 N1 S1", "thick W3 E3 E3 N3 S3")
  var attempt = Attempt.new(moves.start("......\n@{name}....\n......\n\n{name} {folds}"))
  for move in moves.parse("E..EE" + ".".repeat(15)) {
    expect unseen(picture.draw(attempt), support) == ""
    attempt.play(move) catch :is_over {}
  }

  expect attempt.pond.outcome() == :dunked and unseen(picture.draw(attempt), support) == ""
}

test "the whole screen can be read, all the way across each basin" {
  set_time_limit(120s)
  var window = Window.showing(App.new())
  window.app.start_basin(each(0..fifteen.all.size))
  start = window.app.crossing.attempt.pond
  for move in solver.shortest_route(start) else panic("it can't be crossed") {
    window.app.play(move)
    frame = window.frame_after("")
    expect unseen(frame, :ansi16) == "" and unseen(frame, :ansi256) == ""
  }
}

test "the flowers of a basin keep colors of their own" {
  support: ColorSupport = each(:ansi16, :ansi256)
  tints =
    Basin.built_in(each(0..fifteen.all.size)).start().dry.map(dry => palette.paper(dry.bud.value))
  expect Set.of(tints.map(tint => as_sent(tint.on(tint).color, support))).size == tints.size
}
