import ./moves
import ./plan

const bridge = "@A...>\n\nA thin W2 E2"

// Returns the middle row of the picture after these moves, without its ripples.
fn middle_row(basin: Str, letters: Str) -> Text {
  var attempt = Attempt.new(plan.parse(basin))
  for move in moves.parse(letters) { attempt.play(move) }
  draw(attempt).text().lines()[1].replace("~", " ")
}

test "a flower is drawn dry, then afloat, and then open" {
  expect middle_row(bridge, "") == "█•┃•█▐◂A▸▌               ▟█★█▛"
  expect middle_row(bridge, "E...") == "█████(•┃•)█────█·A·█────█▟█★█▛"
}

test "thick paper has a double rib" {
  expect middle_row("@A...>\n\nA thick W3", "E..").contains("█════█·A·█")
}

test "a flower leaves a ring where it sank" {
  expect middle_row(bridge, "E.EEE....") == "█████(█◦█)     ( ○ )(•┃•)▟█★█▛"
}
