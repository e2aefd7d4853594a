// A basin that's fit to be played, and the reasons that a player's may not be.
import io
import settings
import system { FsError }
import ./design { Design, Flaw }
import ./fifteen
import ./plan { Misprint }
import ./pond { Pond }
import ./shelf { Taken, Title, Version }
import ./solver

// Says which basin is meant, and so which one a best belongs to. A player's basin goes by its plan,
// whatever its title.
pub type BasinId = built_in(index: Size) | own(plan: Text)

pub type Basin {
  pub readonly id: BasinId,
  pub readonly title: Text,
  pub readonly tip: Text,
  pub readonly par: Int,
  pub readonly design: Design,
}
  // A player's basin can be crossed in its par, and no faster. Tests check that of the fifteen.
  claim if @id is :own(_) { solver.is_par(@design.lay_out(), @par) }

pub type Trouble =
  | bad_title
  | no_home_folder
  | unreadable(FsError)
  | misprint(Misprint)
  | flaw(Flaw)
  | no_way_across
  | too_hard

pub fn Basin.start(self) -> Pond { @design.lay_out() }

pub fn Basin.built_in(index: Size) -> Basin {
  given = fifteen.all[index]
  made = plan.read(given.plan) catch _ { panic("{given.title} breaks the workshop's rules") }
  Basin { id: :built_in(index), title: given.title, tip: given.tip, par: given.par, design: made }
}

// Makes a player's basin, by searching for its par.
pub fn Basin.rate(title: Title, made: Design) -> Basin fails Trouble {
  claim if succeeds {
    result.title == title and result.design == made and result.id == :own(plan.write(made))
  }

  claim if fails Trouble.no_way_across { solver.is_hopeless(made.lay_out()) }

  found = solver.shortest_route(made.lay_out()) catch solver.TooHard {} { fail Trouble.too_hard }
  route = found else fail Trouble.no_way_across
  Basin { id: :own(plan.write(made)), title, tip: "", par: route.size, design: made }
}

pub fn Basin.load(name: Str) -> Basin fails Trouble {
  title = Title.of(name) else fail Trouble.bad_title
  made = shelf.load(title) catch e {
    match e {
      Misprint(misprint) => fail Trouble.misprint(misprint)
      Flaw(flaw) => fail Trouble.flaw(flaw)
      io.Error(error) => fail Trouble.unreadable(error.reason)
      settings.Invalid(_) => fail Trouble.no_home_folder
    }
  }

  Basin.rate(title, made)
}

// Saves the basin once it has a par. `agreed` is as in `shelf.keep`.
pub fn Basin.keep(title: Title, made: Design, agreed: Version?) -> Basin {
  // The save checks this too, but the player shouldn't wait for a search before being asked.
  if shelf.namesake(title) is some(existing) and agreed != existing { fail Taken { by: existing } }

  basin = Basin.rate(title, made)
  shelf.keep(title, made, agreed)
  basin
}
