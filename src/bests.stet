// The player's best crossings, and the file that keeps them between sittings.
import io
import json { Json }
import settings
import ./basins

// The fewest turns in which the player has crossed each basin, by its index.
pub type Bests = Map<Size, Size>

data Saved { turns_by_basin: Bests }
Saved is Json { is_saved = true }

pub data Unreadable {}

const file_name = "bests.json"

pub fn load() -> Bests {
  // Unlike `io.read`, a Folder doesn't wait forever on a named pipe.
  decode(io.Folder.open_to_read(folder()).read(file_name)) catch io.Error { reason: :missing, .. } {
    Map()
  }
}

// Adds these to what's saved, and returns all that's saved then, with other windows' bests.
pub fn save(ours: Bests) -> Bests {
  var kept: Bests = Map()
  place = folder()

  // A signal that ends the game doesn't stop a save that has begun.
  as_cleanup(() => {
    io.make_folders(place)
    io.update("{place}/{file_name}", had => {
      contents = add_to_file(had, ours)
      kept = decode(contents)
      contents
    })
  })

  kept
}

fn folder() -> Path {
  settings.path("XDG_DATA_HOME/paper-lily")
    else settings.path("HOME/.local/share/paper-lily")
    else fail settings.invalid("HOME", "it isn't set")
}

// A score that no crossing could have made means that the file is damaged.
fn decode(contents: [u8]?) -> Bests {
  saved = json.decode_saved<Saved>(contents else return Map()) catch _ { fail Unreadable {} }
  is_possible = saved.turns_by_basin.all(
    (index, turns) => index < basins.all.size and turns >= basins.all[index].par
  )
  if not is_possible { fail Unreadable {} }
  saved.turns_by_basin
}

spec fn better(a: Size?, b: Size?) -> Size? {
  if a is some(x) and b is some(y) { min(x, y) } else { a else b }
}

// Returns what the file should hold, given what it holds now.
fn add_to_file(had: [u8]?, ours: Bests) -> List<u8> {
  // What can't be read is never written over.
  claim succeeds == (decode(had) returns _)

  // Each basin gets the better of its saved best and ours, so no saved best is lost or gets worse.
  claim if succeeds and decode(had) returns was and decode(result) returns now {
    every index: Size { now.get(index) == better(was.get(index), ours.get(index)) }
      and every index, turns in was { now.get(index) is some(best) and best <= turns }
  }

  json.encode(Saved { turns_by_basin: merge(decode(had), ours) }).into_bytes()
}

fn merge(theirs: Bests, ours: Bests) -> Bests {
  claim every index: Size {
    result.get(index) == better(theirs.get(index), ours.get(index))
  }

  var kept = theirs
  for index, turns in ours { kept[index] = min(turns, kept.get(index) else turns) }
  kept
}
