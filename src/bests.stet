// The player's best crossings, and the file that keeps them between sittings.
import io
import json { Json }
import ./basin { BasinId }
import ./fifteen
import ./home

// The fewest turns in which the player has crossed each basin.
pub data Bests { turns_by_basin: Map<Size, Size>, turns_by_plan: Map<Text, Size> = Map() }
Bests is Json { is_saved = true }

pub fn Bests.new() -> Bests { Bests { turns_by_basin: Map() } }

pub fn Bests.get(self, id: BasinId) -> Size? {
  match id {
    :built_in(index) => @turns_by_basin.get(index)
    :own(plan) => @turns_by_plan.get(plan)
  }
}

pub fn Bests.record(edit self, id: BasinId, turns: Size) {
  best = min(turns, @get(id) else turns)
  match id {
    :built_in(index) => @turns_by_basin[index] = best
    :own(plan) => @turns_by_plan[plan] = best
  }
}

// The bests as this sitting knows them. `unsaved` has the basins whose bests aren't in the file
// yet.
pub type Scores { pub readonly bests: Bests, pub readonly unsaved: Set<BasinId> = Set() }

pub fn Scores.new(take bests: Bests = Bests.new()) -> Scores { Scores { bests } }

pub fn Scores.add_crossing(edit self, id: BasinId, turns: Size) {
  if @bests.get(id) is some(best) and best <= turns { return }
  @bests.record(id, turns)
  @unsaved.add(id)
}

// If this fails, the bests stay unsaved, and the next save tries them again.
pub fn Scores.try_to_save(edit self) {
  if @unsaved.is_empty() { return }
  @bests = save(@bests) catch _ { return }
  @unsaved.clear()
}

pub data Unreadable {}

const file_name = "bests.json"

pub fn load() -> Bests {
  // Unlike `io.read`, a Folder doesn't wait forever on a named pipe.
  decode(
    io.Folder.open_to_read(home.folder()).read(file_name)
  ) catch io.Error { reason: :missing, .. } {
    Bests.new()
  }
}

// Adds these to what's saved, and returns all that's saved then, with other windows' bests.
pub fn save(ours: Bests) -> Bests {
  var kept = Bests.new()
  place = home.folder()

  // A signal that ends the game doesn't stop a save that has begun.
  as_cleanup(() => {
    io.make_folders(place)
    io.update("{place}/{file_name}", had => {
      contents = add_to_file(had, ours)
      kept = decode(contents)
      contents
    })
  })

  kept
}

// A score that no crossing could have made means that the file is damaged. The par of a player's
// basin would take a search to find, but it's at least 1.
fn decode(contents: [u8]?) -> Bests {
  saved = json.decode_saved<Bests>(contents else return Bests.new()) catch _ { fail Unreadable {} }
  is_possible = saved.turns_by_basin.all(
    (index, turns) => index < fifteen.all.size and turns >= fifteen.all[index].par
  )
  if not is_possible or saved.turns_by_plan.any((_, turns) => turns == 0) { fail Unreadable {} }
  saved
}

spec fn better(a: Size?, b: Size?) -> Size? {
  if a is some(x) and b is some(y) { min(x, y) } else { a else b }
}

// Returns what the file should hold, given what it holds now.
fn add_to_file(had: [u8]?, ours: Bests) -> List<u8> {
  // What can't be read is never written over.
  claim succeeds == (decode(had) returns _)

  // Each basin gets the better of its saved best and ours, so no saved best is lost or gets worse.
  claim if succeeds and decode(had) returns was and decode(result) returns now {
    every id: BasinId {
      now.get(id) == better(was.get(id), ours.get(id))
        and if was.get(id) is some(turns) { now.get(id) is some(best) and best <= turns }
    }
  }

  json.encode(merge(decode(had), ours)).into_bytes()
}

fn merge(theirs: Bests, ours: Bests) -> Bests {
  claim every id: BasinId { result.get(id) == better(theirs.get(id), ours.get(id)) }

  Bests {
    turns_by_basin: keep_fewer(theirs.turns_by_basin, ours.turns_by_basin),
    turns_by_plan: keep_fewer(theirs.turns_by_plan, ours.turns_by_plan),
  }
}

fn keep_fewer<K: Key + Copy>(theirs: Map<K, Size>, ours: Map<K, Size>) -> Map<K, Size> {
  claim every key: K { result.get(key) == better(theirs.get(key), ours.get(key)) }

  var kept = theirs
  for key, turns in ours { kept[key] = min(turns, kept.get(key) else turns) }
  kept
}
