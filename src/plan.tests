import random
import ./design { Flaw }
import ./fifteen
import ./samples { one_step, side_step, walled_in }

test "a plan is written just as it was read" {
  text = each(fifteen.all.map(basin => basin.plan + "\n") + [side_step, walled_in, one_step])
  expect write(read(text)) == text
}

test "line endings, blank lines at the end, spacing and the flowers' order make no difference" {
  text = each(
    side_step.replace("\n", "\r\n"),
    side_step.trim_end(),
    side_step + "\n\n \t\n",
    "\u{feff}" + (side_step + "\n\n").replace("\n", "\r\n"),
    side_step.replace("A thin W1 E1", "A  thin  W1 E1 "),
    side_step.replace("A thin W1 E1\n", "") + "A thin W1 E1",
  )
  expect write(read(text)) == side_step
}

test "a basin with no flowers needs no blank line, and letters may be skipped" {
  expect write(read(one_step.trim_end())) == one_step
  expect read(side_step.replace("A", "D")).flowers().map(bud => bud.name) == ['B', 'D']
}

test "text that isn't a plan is refused, with the reason" {
  (part, changed, expected) = each<(Str, Str, Misprint)>(
    (side_step, "rubbish", :row_count(1)),
    (side_step, "", :row_count(0)),
    ("%%.......%%\n", "\n%%.......%%\n", :row_count(0)),
    ("%..........\n", "", :row_count(6)),
    ("\n\n", "\n", :row_count(9)),
    ("%%\n%.........%", "%%\n%........%", :row_length(2, 10)),
    ("@#A...#....", "@#A...#.... ", :row_length(3, 12)),
    ("@#A", "@xA", :unknown_symbol(3)),
    ("@#A", "@★A", :unknown_symbol(3)),
    ("B thick N3 S3\n", "", :no_line('B')),
    ("B thick", "A thick", :two_lines('A')),
    (".B.", "...", :no_saucer('B')),
    ("\n\n", "\n\n\n", :bad_line(9)),
    ("A thin W1 E1", "A", :bad_line(9)),
    ("A thin", "AB thin", :bad_line(9)),
    ("thick", "stiff", :bad_line(10)),
    ("S3", "X3", :bad_line(10)),
    ("S3", "S", :bad_line(10)),
    ("S3", "S+3", :bad_line(10)),
    ("S3", "S99999999999999999999", :bad_line(10)),
  )
  expect read(side_step.replace(part, changed)) fails Misprint(reason) and reason == expected
  expect read([0xff, 0xfe]) fails Misprint.not_text
}

test "a plan that breaks the workshop's rules is refused, with the rule" {
  (part, changed, expected) = each<(Str, Str, Flaw)>(
    ("@#A", "@@A", :beetle_count),
    ("@#A", "##A", :beetle_count),
    ("@#A", "@>A", :leaf_count),
    (">", "#", :leaf_count),
    ("B", "E", :too_many_flowers),
    ("@#A", "@AA", :letter_twice('A')),
    (" W1 E1", "", :crease_count('A')),
    ("W1 E1", "W1 W1 W1 E1 E1 E1", :crease_count('A')),
    ("W1 E1", "W3 E1", :wrong_turns('A', :thin)),
    ("W1 E1", "W1 E0", :wrong_turns('A', :thin)),
    ("N3", "N2", :wrong_turns('B', :thick)),
    ("N3", "N6", :wrong_turns('B', :thick)),
    ("W1 E1", "W1 E1 W1", :folded_earlier('A', :west)),
    ("W1 E1", "N1 W1 W1 E1 W1", :folded_earlier('A', :west)),
  )
  expect read(side_step.replace(part, changed)) fails Flaw(reason) and reason == expected
}

test "a damaged plan is refused, or else can be laid out and comes back the same" {
  symbols = ".#%>@ABCDENSW0123456 \n\r\t\x00é".bytes
  var rng = random.new(1), accepted = 0
  for _ in 0..30_000 {
    var contents = copy fifteen.all[rng.below(fifteen.all.size)].plan.bytes
    for _ in 0..=rng.below(3) {
      at = rng.below(contents.size)
      symbol = symbols[rng.below(symbols.size)]
      match rng.below(6) {
        0 => _ = contents.remove(at)
        1 => contents.insert(at, symbol)
        else => contents[at] = symbol
      }
    }

    made = read(contents) catch _ { continue }
    accepted += 1
    expect read(write(made)) == made and made.lay_out().dry.size == made.flowers().size
  }

  expect accepted > 500
}

test "no bytes make the reader panic" (contents: List<u8>, at: u8) {
  _ = read(side_step.bytes.first_items(at) + contents) catch _ { return }
}
