// A player's basin that's fit to be played, and the reasons that one may not be.
import io
import settings
import system { FsError }
import ./fifteen { BuiltIn }
import ./design { Design, Flaw }
import ./plan { Misprint }
import ./shelf { Taken, Title, Version }
import ./solver

pub type Trouble =
  | bad_title
  | no_home_folder
  | unreadable(FsError)
  | misprint(Misprint)
  | flaw(Flaw)
  | no_way_across
  | too_hard

pub type Rated { pub readonly basin: Frozen<BuiltIn> }
  // It can be crossed in its par, and no faster.
  claim has_true_par(@basin.value)

spec fn has_true_par(basin: BuiltIn) -> Bool { solver.is_par(basin.start(), basin.par) }

pub fn Rated.of(title: Title, made: Design) -> Rated fails Trouble {
  claim if succeeds {
    result.basin.title == title and result.basin.plan == plan.write(made)
  }

  claim if fails Trouble.no_way_across { solver.is_hopeless(made.lay_out()) }

  text = plan.write(made)
  found = solver.shortest_route(made.lay_out()) catch solver.TooHard {} { fail Trouble.too_hard }
  route = found else fail Trouble.no_way_across
  Rated { basin: Frozen.of(BuiltIn { title, tip: "", par: route.size, plan: text }) }
}

pub fn Rated.load(name: Str) -> Rated fails Trouble {
  title = Title.of(name) else fail Trouble.bad_title
  made = shelf.load(title) catch e {
    match e {
      Misprint(misprint) => fail Trouble.misprint(misprint)
      Flaw(flaw) => fail Trouble.flaw(flaw)
      io.Error(error) => fail Trouble.unreadable(error.reason)
      settings.Invalid(_) => fail Trouble.no_home_folder
    }
  }

  Rated.of(title, made)
}

// Saves the basin once it has a par. `agreed` is as in `shelf.keep`.
pub fn Rated.keep(title: Title, made: Design, agreed: Version?) -> Rated {
  // The save checks this too, but the player shouldn't wait for a search before being asked.
  if shelf.namesake(title) is some(existing) and agreed != existing { fail Taken { by: existing } }

  rated = Rated.of(title, made)
  shelf.keep(title, made, agreed)
  rated
}
