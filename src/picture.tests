import ./basin { Basin }
import ./moves
import ./samples { bridge }

// Returns the middle row of the picture after these moves, without its ripples.
fn middle_row(basin: Str, letters: Str) -> Text {
  var attempt = Attempt.new(moves.start(basin))
  for move in moves.parse(letters) { attempt.play(move) }
  draw(attempt).text().lines()[1].replace("~", " ")
}

test "a flower is drawn dry, and then open" {
  expect middle_row("@#A...>\n\nA thin W2 E2", "") == "█•┃•██████▐◂A▸▌               ▟█★█▛"
  expect middle_row(bridge, "E...") == "█████(•┃•)█────█·A·█────█▟█★█▛"
}

test "thick paper has a double rib" {
  expect middle_row("@A...>\n\nA thick W3", "E..").contains("█════█·A·█")
}

test "a flower leaves a ring where it sank" {
  expect middle_row(bridge, "E.EEE....") == "█████(█◦█)     ( ○ )(•┃•)▟█★█▛"
}

test "a flower that's about to be tipped shows where it will lie, and its creases count down" {
  expect middle_row(bridge, "") == "█•┃•█▐◂A▸▌   ←2 (A) →2   ▟█★█▛"
  expect middle_row(bridge, "E") == "█████(•┃•)   ←1█◂A▸█→2   ▟█★█▛"
  expect middle_row(bridge, "E..") == "█████(•┃•)█────██A▸█→1   ▟█★█▛"
}

test "a flower with no room to land has no forecast" {
  expect middle_row("@A.#\n\nA thin W2", "") == "█•┃•█▐◂A█▌     █████"
}

test "two flowers afloat are both drawn, and a crease to the north shows its turns" {
  var attempt = Attempt.new(moves.start("#A...\n#....\n@B...\n\nA thin E1\nB thick N5"))
  for move in moves.parse("NNEWSSE") { attempt.play(move) }
  rows = draw(attempt).text().replace("~", " ").lines().map(row => copy row.trim_end())
  expect rows[1] == "█████(█◦█)     █·A·█────█"
  expect rows[5] == "▜███▛            ↑4"
  expect rows[7] == "█████(•┃•)     ██B██"
}

test "every flower afloat is drawn, however many there are" {
  names = "ABCDE".char_list()
  map = names.map(name => "{if name == 'A' { '@' } else { '#' }}{name}..\n").join("")
  var attempt = Attempt.new(moves.start(map + names.map(name => "\n{name} thick").join("")))
  for move in moves.parse("EWS".repeat(4) + "E") { attempt.play(move) }
  picture = draw(attempt).text()
  expect attempt.pond.dry.is_empty() and names.all(name => picture.contains("·{name}·"))
}

test "only the end of a long petal is pointed" {
  var attempt = Attempt.new(moves.start("@A....\n\nA thin E1 E1"))
  for move in moves.parse("E.") { attempt.play(move) }
  expect draw(attempt).text().lines()[0].contains("▟███▙▟█▄▖")
}

test "a crease that's counting down isn't hidden by another flower's petal for the same square" {
  // A is at (5, 3) and B at (5, 4). B's second petal to the north would also lie on (5, 2).
  var attempt = Attempt.new(Basin.built_in(3).start())
  for move in moves.parse("EE...WSE") { attempt.play(move) }
  expect attempt.pond.water.flowers[0].turns_needed(2) == 3
  expect draw(attempt).text().lines()[8].char_list()[27..29] == ['↑', '3']
}
