// Works in the workshop by its keys.
import system { FakeDisk }
import ./fifteen
import ./places { home_env }
import ./window { Window, beside_picture, escape }
import ./plan

with Env = home_env(), Fs, Disk, FileInfo, FileControl = FakeDisk.new()

fn Window.made(self) -> Text {
  plan.write(@app.workshop?.bench.made else panic("it's closed"))
}

test "the workshop opens on the basin's start, and leaving it returns to the crossing" {
  var window = Window()
  crossing = window.press("dd ")
  expect window.press("e").contains("▐◂A▸▌") and window.card(0) == "←2 ↑1 ↓1 →1"
  window.press("dd1")
  expect window.card(0) == "←1 ↑1 ↓1 →1"
  expect window.press(escape).contains("Leave the workshop, and lose your edits?")
  expect window.press("y") == crossing and crossing.contains("Turn 3 ·")
  expect window.press("u").contains("Turn 2 ·") and Fs.changes_tried == 0
}

test "each of the fifteen is drawn as in play, with the cursor and all of the keys" {
  index = each(0..fifteen.all.size)
  var window = Window()
  played = window.pick(index + 1)
  screen = window.press("e")
  expect played.contains("e workshop") and window.made() == fifteen.all[index].plan + "\n"
  var changed = List<Char>()
  for row in 1..=21 {
    before = played.lines()[row].pad_end(80).char_list()
    after = screen.lines()[row].pad_end(80).char_list()
    for column in 0..(if row < 14 { 80 } else { 57 }) {
      if before[column] != after[column] { changed.push(after[column]) }
    }
  }

  expect changed == "┏┓┗┛".char_list() and not screen.contains("…")
  expect [
    ". water", "# stone", "% reeds", "> leaf", "@ beetle", "f flower", "+ add", "Enter keep",
    "q quit",
  ].all(key => screen.contains(key))
}

test "the keys that are shown paint and fold" {
  var window = Window()
  window.press("e.w%w#w@\x1b[C>\x1b[Bf" + "pW4" + "+N5" + "+S" + "+E" + "\t\t\tx")
  expect window.made() == """
    %@>......%%
    ##B.......%
    #%.......##
    ###A...####
    ##.......##
    #.........%
    %%.......%%

    A thin W2 N1 S1 E1
    B thick W4 N5 E3

    """
}

test "the chosen crease is underlined, and a new one has a plus" {
  var window = Window()
  (keys, mark, column) =
    each(("", '▔', 62), ("\t\t", '▔', 68), ("\t\t\t\t", '▔', 62), ("+", '+', 74))
  expect window.press("edd" + keys).lines()[4].char_list().find(mark) == column
  expect beside_picture(window.press("a").lines()[4]) == ""
}

test "the news says what can be done at the cursor, and undo goes back to where the edit was made" {
  var window = Window()
  window.press("e")
  expect window.news() == "Paint the square at the cursor, or move onto a flower to fold it."
  window.press("dd+")
  expect window.news() == "Press a capital N, E, S or W to give A a last crease on that side."
  window.press("\t1aaw")
  expect window.heading().ends_with("Workshop 1 edit") and window.news().starts_with("Paint")
  window.press("u")
  expect window.news() == "A's crease 1 of 4 is chosen."
  expect window.heading().ends_with("Workshop 0 edits") and window.card(0) == "←2 ↑1 ↓1 →1"
}

test "an edit that breaks a rule is refused with the reason, and leaves nothing to undo" {
  (number, keys, reason) = each(
    (1, "dd+W", "A's west would repeat, but not straight after itself."),
    (1, ".", "The beetle can't be painted over. Put it somewhere else first."),
    (1, "ddddddddd@", "The leaf can't be painted over. Put it somewhere else first."),
    (1, "dd3", "A is thin, so a crease takes 1 or 2 turns."),
    (1, "dd+x", "The new crease needs a side first: N, E, S or W."),
    (1, "\t", "Move the cursor onto a flower first."),
    (15, "wf", "There are at most four flowers, A to D."),
    (15, "d+N", "D has to have 1 to 5 creases."),
    (15, "dddds6", "A is thick, so a crease takes 3 to 5 turns."),
  )
  var window = Window()
  crossing = window.pick(number)
  window.press("e" + keys)
  expect window.news() == reason and window.made() == fifteen.all[number - 1].plan + "\n"
  expect window.press(escape) == crossing
}

test "Escape and q ask first only if there are edits, and only y agrees" {
  var window = Window()
  edited = window.press("ew.")
  expect window.press(each(escape, "q")).contains("lose your edits?")
  expect window.press("\r u#").contains("lose your edits?") and not window.session.has_quit()
  expect window.press(each(escape, "n")) == edited
  window.press(each("qy", "uq", "u#q"))
  expect window.session.has_quit()
}

test "in a window that's too small, no edit is made unseen, and q still asks" {
  var window = Window()
  window.press("ew.")
  made = window.made()
  window.session.resize(each((79, 24), (30, 8)))
  expect window.press("#uq").contains("Quit, and lose") and not window.session.has_quit()
  expect window.press("n").contains("Enlarge") and window.made() == made
  window.press("qy")
  expect window.session.has_quit()
}

test "whatever keys are pressed, u takes the edits back one by one, and the crossing waits" (
  basin: u8,
  choices: List<u8>,
) {
  set_time_limit(120s)
  keys = "wasdddd.#%>@fffpx\t++NESW12345uu rhbe"
  var window = Window()
  window.pick(Int(basin) % fifteen.all.size + 1)
  window.press("drd ")
  crossing = window.app
  window.press("e")
  var plans: List<Text> = [window.made()]
  for choice in choices {
    at = Int(choice) % keys.size
    window.press(keys[at..at + 1])
    if keys[at] == 'u' {
      if plans.size > 1 { _ = plans.pop() }
      expect plans.last() == window.made()
    } else if plans.last() != window.made() {
      plans.push(window.made())
    }
  }

  expect window.press(escape).contains("lose your edits?") == (plans.size > 1)
  window.press("y")
  expect window.app == crossing
}

test "even a window of one cell can be asked to quit" {
  var window = Window()
  window.press("ew.")
  window.session.resize((1, 1))
  window.press("q")
  expect not window.session.has_quit()
  window.press("y")
  expect window.session.has_quit()
}
