// The state of the whole game, and what the player can do to it. It knows nothing of the screen.
import ./attempt { Attempt }
import ./basins { Basin }
import ./bests { Bests, Course }
import ./hint { Hint }
import ./pond { Move, Refusal }
import ./rated { Rated, Trouble }
import ./sheet
import ./shelf { Listed, Taken, Title }
import ./workshop { Workshop }

// The answer to the player's last key, if that didn't change the pond, or trouble at the start.
pub type Notice =
  | refused(Refusal)
  | hint(Hint)
  | unreadable_bests
  | unplayable(title: Text, Trouble)

// `own` has the players' basins as they were when the list opened, or is none if their folder
// couldn't be read. `selected` counts the fifteen first.
pub type Dialog = basins(own: Frozen<List<Listed>>?, selected: Size) | rules

pub type Choice = built_in(index: Size) | own(Rated)

pub fn Choice.basin(self) -> Basin {
  match self {
    :built_in(index) => basins.all[index]
    :own(rated) => rated.basin.value
  }
}

pub type App {
  pub readonly current: Choice,
  pub readonly attempt: Attempt,
  // The crossings that restarts have thrown away in this basin, oldest first. They're frozen since
  // the App is copied at every key.
  pub readonly discarded: List<Frozen<Attempt>> = [],
  pub readonly best: Bests = Bests.new(),
  // What the file held when it was last read or written. It's behind `best` if a save has failed.
  saved: Bests = Bests.new(),
  // The pars of the players' basins that have been started in this sitting, by their plans.
  pub readonly pars: Map<Text, Int> = Map(),
  pub readonly notice: Notice? = none,
  pub dialog: Dialog? = none,
  // While this is open, the crossing waits behind it.
  pub workshop: Workshop? = none,
}

pub fn App.new() -> App {
  App { current: :built_in(0), attempt: Attempt.new(basins.all[0].start()) }
}

// Begins a sitting with the saved bests, on the first basin that has none.
pub fn App.resume() -> App {
  best = bests.load() catch _ { return App { ..App.new(), notice: :unreadable_bests } }
  var app = App { ..App.new(), best, saved: best }
  for index in 0..basins.all.size {
    if best.get(:built_in(index)) is none {
      app.start_basin(index)
      break
    }
  }

  app
}

pub fn App.basin(self) -> Basin { @current.basin() }

fn App.course(self) -> Course {
  match @current {
    :built_in(index) => :built_in(index)
    :own(rated) => :plan(rated.basin.plan)
  }
}

// Returns true if this move reached the leaf.
pub fn App.play(edit self, move: Move) -> ignorable Bool {
  // The player's move is one turn by the pond's rules, or else changes nothing in the basin.
  claim if (old @attempt.pond).allows(move) {
    @attempt.pond.follows_move(old @attempt.pond, move) and @attempt.goes_on_from(old @attempt)
  } else {
    @attempt == old @attempt
  }

  claim @current == old @current and @discarded == old @discarded

  // A best changes only as the beetle reaches the leaf: this basin's, to this crossing's length.
  claim result == ((old @attempt.pond).allows(move) and @attempt.pond.outcome() is :crossed)
  claim every course: Course {
    was = (old @best).get(course)
    is_new_best =
      result and course == @course() and not (was is some(turns) and turns <= @attempt.turns.size)
    @best.get(course) == if is_new_best { some(@attempt.turns.size) } else { was }
  }

  @notice = none
  @attempt.play(move) catch refusal {
    @notice = :refused(refusal)
    return false
  }

  if @attempt.pond.outcome() is not :crossed { return false }
  @best.record(@course(), @attempt.turns.size)
  true
}

// If this fails, `is_best_saved` says so, and the next save tries those bests again.
pub fn App.save_bests(edit self) {
  claim @attempt == old @attempt and @discarded == old @discarded

  if @best == @saved { return }
  @saved = bests.save(@best) catch _ { return }
  @best = @saved
}

pub fn App.is_best_saved(self) -> Bool { @saved.get(@course()) == @best.get(@course()) }

pub fn App.undo(edit self) {
  // It takes back the last move and no other, or at turn 0 the last restart.
  claim if not (old @attempt).turns.is_empty() {
    (old @attempt).goes_on_from(@attempt) and @discarded == old @discarded
  } else if (old @discarded).last() is some(last) {
    @attempt == last.value and @discarded + [last] == old @discarded
  } else {
    @attempt == old @attempt and @discarded.is_empty()
  }

  if not @attempt.turns.is_empty() {
    @attempt.undo()
  } else if @discarded.pop() is some(last) {
    @attempt = last.value
  }

  @notice = none
}

pub fn App.ask_for_hint(edit self) {
  claim @attempt == old @attempt and @discarded == old @discarded

  // A search can take a second, so a key that's held down mustn't repeat it.
  if @notice is some(:hint(_)) { return }
  if hint.for_attempt(@attempt) is some(found) { @notice = :hint(found) }
}

// Starting the current basin is a restart, which can be undone.
fn App.start(edit self, take choice: Choice) {
  claim @current == choice and @attempt.turns.is_empty()
  claim @attempt.pond == choice.basin().start()
  claim if choice != old @current {
    @discarded.is_empty()
  } else if (old @attempt).turns.is_empty() {
    @discarded == old @discarded
  } else {
    @discarded == old @discarded + [Frozen.of(old @attempt)]
  }

  left = replace(edit @attempt, Attempt.new(choice.basin().start()))
  if choice != @current {
    @discarded.clear()
  } else if not left.turns.is_empty() {
    @discarded.push(Frozen.of(left))
  }

  @current = choice
  @notice = none
  @dialog = none
}

pub fn App.start_basin(edit self, index: Size) {
  require index < basins.all.size
  claim @current == :built_in(index) and @attempt.turns.is_empty()

  @start(:built_in(index))
}

fn App.start_own(edit self, take rated: Rated) {
  @pars[rated.basin.plan] = rated.basin.par
  @start(:own(rated))
}

spec fn App.has_crossing_of(self, other: App) -> Bool {
  @current == other.current and @attempt == other.attempt and @discarded == other.discarded
}

// Starts the player's basin that's listed under this title, or else says why it can't.
pub fn App.pick_own(edit self, title: Str) {
  // Whatever the file holds, it costs no best, and a refusal leaves the crossing alone.
  claim @best == old @best
  claim @notice is none or @has_crossing_of(old self)

  rated = Rated.load(title) catch trouble {
    @notice = :unplayable(title, trouble)
    @dialog = none
    return
  }

  @start_own(rated)
}

pub fn App.restart(edit self) { @start(@current) }

fn restart_and_undo(take app: App) -> App {
  app.restart()
  app.undo()
  app
}

// Taking back a restart loses nothing: not a turn, and not an earlier restart.
pub proof fn undo_restores_crossing(app: App) {
  require not app.attempt.turns.is_empty()
  claim if restart_and_undo(app) returns after {
    after.attempt == app.attempt and after.discarded == app.discarded
  }
}

pub fn App.list_basins(edit self) {
  own = some(Frozen.of(shelf.list())) catch _ { none }
  selected = match @current {
    :built_in(index) => index
    :own(rated) => {
      found = own?.value.find_where(listed => listed.title == rated.basin.title)
      if found is some(index) { basins.all.size + index } else { 0 }
    }
  }

  @dialog = :basins(own, selected)
}

// Returns none in the last of the fifteen, and in a player's basin.
pub fn App.next_basin(self) -> Size? {
  if @current is :built_in(index) and index + 1 < basins.all.size { index + 1 } else { none }
}

// Goes on from a basin that's been crossed, to the next one or else to the list of scores.
pub fn App.go_on(edit self) {
  if @attempt.pond.outcome() is not :crossed { return }
  if @next_basin() is some(index) { @start_basin(index) } else { @list_basins() }
}

pub fn App.open_workshop(edit self) {
  made = sheet.read(@basin().plan) catch _ { panic("a basin breaks the workshop's rules") }
  @workshop = Workshop(made)
}

// Saves the workshop's basin and starts it, or else has the workshop say why not. `agreed` is the
// title of the basin that the player has agreed to replace.
pub fn App.keep(edit self, title: Title, agreed: Text?) {
  // Unless the basin is kept, the workshop and the crossing behind it stay as they were.
  claim @best == old @best
  claim if @workshop is some(now) {
    @has_crossing_of(old self)
      and old @workshop is some(was)
      and now.bench == was.bench
      and now.past == was.past
  }

  // The workshop only closes once its basin has been saved.
  claim if old @workshop is some(was) and @workshop is none {
    any shelf.keep(_, made, _) returned _ { made == was.bench.made }
  }

  edit workshop = @workshop else return
  workshop.question = none
  rated = Rated.keep(title, workshop.bench.made, agreed) catch e {
    match e {
      Taken(taken) => workshop.question = :replace(title, taken.title)
      Trouble(trouble) => workshop.notice = :unplayable(trouble)
      else => workshop.notice = :not_saved
    }

    return
  }

  @workshop = none
  @start_own(rated)
}
