// Says why a move, an edit or a basin is refused. Each reason fits on the line of news.
import system { FsError }
import ./app { Alert }
import ./basin { Trouble }
import ./bench { EditRefusal }
import ./design { Flaw }
import ./plan { Misprint }
import ./pond { MoveRefusal }
import ./shelf
import ./workshop { Setback }

pub fn for_move(refusal: MoveRefusal) -> Text {
  match refusal {
    :no_footing => "There's nothing to stand on there."
    :no_room_to_land(name) => "{name} needs two squares of clear water beyond its saucer."
    :is_over => "The crossing is over."
  }
}

pub fn for_alert(alert: Alert) -> Text {
  match alert {
    :unreadable_bests => "Couldn't read the saved bests, so they're left as they are."
    // A name that isn't a title may be of any length, and hold anything.
    :not_picked(_, :bad_title) => for_trouble(:bad_title)
    :not_picked(title, trouble) => "{title}: {for_trouble(trouble)}"
  }
}

pub fn for_setback(setback: Setback) -> Text {
  match setback {
    :not_edited(refusal) => for_edit(refusal)
    :not_kept(trouble) => "{for_trouble(trouble)} The basin wasn't kept."
    :not_tried(trouble) => "{for_trouble(trouble)} The basin can't be tried."
    :save_failed => "The basin couldn't be saved."
  }
}

fn for_edit(refusal: EditRefusal) -> Text {
  match refusal {
    :flaw(flaw) => for_flaw(flaw)
    :covers_beetle => "The beetle can't be painted over. Put it somewhere else first."
    :covers_leaf => "The leaf can't be painted over. Put it somewhere else first."
    :no_flower => "Move the cursor onto a flower first."
    :no_crease => "The new crease needs a side first: N, E, S or W."
  }
}

const file_is_gone = "Its file is gone."

pub fn for_trouble(trouble: Trouble) -> Text {
  match trouble {
    :bad_title =>
      "A title has 1 to {shelf.max_title_size} English letters, digits, hyphens and inner spaces."
    :no_home_folder => file_is_gone
    :unreadable(error) => for_file(error)
    :misprint(misprint) => for_misprint(misprint)
    :flaw(flaw) => for_flaw(flaw)
    :no_way_across => "There's no way across."
    :too_hard => "It's too hard to tell whether this can be crossed."
  }
}

fn for_file(error: FsError) -> Text {
  match error {
    :missing => file_is_gone
    :too_large => "Its file is over {shelf.max_file_kilobytes} KB, which is too large for a basin."
    :is_folder | :link | :not_file => "That's a folder, a link or a pipe, and not a plain file."
    else => "Its file couldn't be read."
  }
}

fn for_misprint(misprint: Misprint) -> Text {
  match misprint {
    :not_text => "Its file isn't UTF-8 text."
    :row_count(rows) => "The map needs {design.height} rows and then a blank line, but has {rows}."
    :row_length(row, squares) => "Row {row} needs {design.width} squares, but has {squares}."
    :unknown_symbol(row) => "Row {row} has a square that isn't . # % > @ or A to D."
    :bad_line(line) => "Line {line} should be a flower, such as A thin W2 E1."
    :no_line(name) => "{name} is on the map, but its line is missing."
    :two_lines(name) => "{name} has more than one line."
    :no_saucer(name) => "{name} has a line, but isn't on the map."
  }
}

fn for_flaw(flaw: Flaw) -> Text {
  match flaw {
    :beetle_count => "There has to be just one beetle, @."
    :leaf_count => "There has to be just one leaf, >."
    :too_many_flowers => "There are at most four flowers, A to D."
    :letter_twice(name) => "{name} is on the map more than once."
    :crease_count(name) => "{name} has to have 1 to {design.max_creases} creases."
    :wrong_turns(name, paper) => {
      link = if paper.slowest == paper.quickest + 1 { "or" } else { "to" }
      "{name} is {paper.name}, so a crease takes {paper.quickest} {link} {paper.slowest} turns."
    }
    :folded_earlier(name, side) =>
      "{name}'s {side.name} would repeat, but not straight after itself."
  }
}
