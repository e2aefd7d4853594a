// Writes a design as a plan, and reads one back from text that anyone may have written.
//
// A plan starts with a map, which has a Mark's symbol or a flower's capital letter for each square.
// After a blank line, each flower has a line such as `A thin W2 E1 E1`, which gives the side and
// the wet turns of each crease, from the top down.
import ./design { Design }
import ./draft { DraftBud, DraftCrease, DraftTile, Mark }
import ./flower { Paper }
import ./grid { Side }

// How a text falls short of being a plan. Rows and lines are counted from 1.
pub type Misprint =
  | not_text
  | row_count(Size)
  | row_length(row: Int, squares: Size)
  | unknown_symbol(row: Int)
  | bad_line(Int)
  | no_line(Char)
  | two_lines(Char)
  | no_saucer(Char)

// A design has just one plan, so the plan can stand for it.
pub fn write(made: Design) -> Text {
  var text = ""
  for row in made.tiles.chunks(design.width) {
    for tile in row { text.push_char(tile.symbol()) }
    text.add("\n")
  }

  text.add("\n")
  for bud in made.flowers() {
    text.add("{bud.name} {bud.paper.name}")
    for crease in bud.creases { text.add(" {crease.side.letter}{crease.turns}") }
    text.add("\n")
  }

  text
}

// Fails with a Misprint, or with a design.Flaw if it's a plan that breaks the workshop's rules.
pub fn read(contents: [u8]) -> Design {
  text = contents.utf8() else fail Misprint.not_text
  Design.of(read_tiles(text, design.width, design.height))
}

// Reads a plan whose map has this size, without checking the workshop's rules.
pub fn read_tiles(text: Str, width: Size, height: Size) -> List<DraftTile> {
  lines = text.trim_end().lines()
  rows = lines.find_where(line => line.is_blank()) else lines.size
  if rows != height { fail Misprint.row_count(rows) }

  var flowers = Map<Char, DraftBud>()
  for index in height + 1..lines.size {
    bud = read_flower(lines[index]) else fail Misprint.bad_line(index + 1)
    if flowers.has(bud.name) { fail Misprint.two_lines(bud.name) }
    flowers[bud.name] = bud
  }

  var tiles = List<DraftTile>()
  for index, line in lines[..height] {
    if line.char_count() != width { fail Misprint.row_length(index + 1, line.char_count()) }
    for symbol in line.chars { tiles.push(read_tile(symbol, index + 1, flowers)) }
  }

  for name, _ in flowers {
    if not tiles.any(tile => tile.is_flower(name)) { fail Misprint.no_saucer(name) }
  }

  tiles
}

fn read_tile(symbol: Char, row: Int, flowers: Map<Char, DraftBud>) -> DraftTile {
  if Mark.all.first_where(mark => mark.symbol == symbol) is some(mark) { return :mark(mark) }
  if symbol is not 'A'..='Z' { fail Misprint.unknown_symbol(row) }
  :flower(flowers.get(symbol) else fail Misprint.no_line(symbol))
}

fn read_flower(line: Str) -> DraftBud? {
  words = line.words().list()
  [name, paper, ..] = words else return none
  if name.size != 1 or name[0] is not 'A'..='Z' { return none }
  var creases = List<DraftCrease>()
  for word in words[2..] {
    [letter, digit] = word.char_list() else return none
    side = try Side.from_letter(letter)
    creases.push(DraftCrease { side, turns: try digit.to_digit(10) })
  }

  DraftBud { name: Char(name[0]), paper: try Paper.from_name(paper), creases }
}
