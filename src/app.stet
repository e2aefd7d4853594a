// The state of the whole game, and what the player can do to it. It knows nothing of the screen.
import ./basin { Basin, BasinId, Trouble }
import ./basin_list { BasinList, Row }
import ./bests { Scores }
import ./crossing { Crossing }
import ./fifteen
import ./pond { Move }
import ./shelf { Taken, Title, Version }
import ./workshop { Workshop }

pub type Dialog =
  | basins(BasinList)
  | rules
  | quit
  | leave_workshop
  // `was_refused` says that Enter has been pressed on a draft that isn't a title.
  | title(draft: Text, was_refused: Bool)
  // `has_changed` says that the player agreed to replace another version than `existing`.
  | replace(title: Title, existing: Version, has_changed: Bool)

// Trouble from outside the crossing. It's shown in place of the crossing's news, until there's more
// of that. A trial neither shows it nor clears it.
pub type Alert = unreadable_bests | not_picked(title: Text, Trouble)

pub type App {
  pub readonly crossing: Crossing,
  pub readonly scores: Scores = Scores(),
  // The pars of the players' basins that have been started in this sitting, by their plans.
  pars: Map<Text, Int> = Map(),
  pub readonly alert: Alert? = none,
  pub dialog: Dialog? = none,
  // While this is open, the crossing waits behind it.
  pub workshop: Workshop? = none,
}

pub fn App.new() -> App { App { crossing: Crossing(Frozen.of(Basin.built_in(0))) } }

// Begins a sitting with the saved bests, on the first basin that has none.
pub fn App.resume() -> App {
  var app = App.new()
  saved = bests.load() catch _ {
    app.alert = :unreadable_bests
    return app
  }

  app.scores = Scores(saved)
  for index in 0..fifteen.all.size {
    if saved.get(:built_in(index)) is none {
      app.start_basin(index)
      break
    }
  }

  app
}

pub fn App.is_in_trial(self) -> Bool { @workshop?.trial is not none }

// Says whether the workshop is open in both, and all that waits behind a trial is the same.
pub spec fn App.is_same_behind_trial(self, other: App) -> Bool {
  (some(ours), some(theirs)) = (@workshop, other.workshop) else return false
  ours.bench == theirs.bench
    and ours.past == theirs.past
    and @crossing == other.crossing
    and @scores == other.scores
    and @alert == other.alert
}

// Returns the crossing that the player's moves go to.
pub fn App.in_play(self) -> edit Crossing {
  if edit @workshop is some(workshop) and edit workshop.trial is some(trial) {
    trial
  } else {
    @crossing
  }
}

// Returns true if this move reached the leaf, other than in a trial.
pub fn App.play(edit self, move: Move) -> ignorable Bool {
  claim @in_play().follows_move((old self).in_play(), move)
  claim if (old self).is_in_trial() { @is_in_trial() and @is_same_behind_trial(old self) }

  // A best changes only as the beetle reaches the leaf: this basin's, to this crossing's length.
  claim result
    == (not (old self).is_in_trial()
      and (old @crossing.attempt.pond).allows(move)
      and @crossing.attempt.pond.outcome() is :crossed)
  claim every id: BasinId {
    was = (old @scores.bests).get(id)
    is_new_best = result
      and id == @crossing.basin.id
      and not (was is some(turns) and turns <= @crossing.attempt.turns.size)
    @scores.bests.get(id) == if is_new_best { some(@crossing.attempt.turns.size) } else { was }
  }

  is_across = @in_play().play(move)
  @clear_alert()
  if not is_across or @is_in_trial() { return false }
  @scores.add_crossing(@crossing.basin.id, @crossing.attempt.turns.size)
  true
}

pub fn App.undo(edit self) {
  @in_play().undo()
  @clear_alert()
}

pub fn App.restart(edit self) {
  @in_play().restart()
  @clear_alert()
}

pub fn App.ask_for_hint(edit self) {
  @in_play().ask_for_hint()

  // There's no hint once the beetle is across.
  if @in_play().reply is some(:hint(_)) { @clear_alert() }
}

fn App.clear_alert(edit self) {
  if not @is_in_trial() { @alert = none }
}

pub fn App.save_bests(edit self) {
  claim @crossing == old @crossing

  @scores.try_to_save()
}

fn App.start(edit self, take basin: Basin) {
  if basin.id is :own(plan) { @pars[plan] = basin.par }
  @crossing.start(Frozen.of(basin))
  @alert = none
  @dialog = none
}

pub fn App.start_basin(edit self, index: Size) {
  require index < fifteen.all.size
  claim @crossing.basin.id == :built_in(index) and @crossing.attempt.turns.is_empty()

  @start(Basin.built_in(index))
}

// Starts the player's basin that's listed under this title, or else says why it can't.
pub fn App.pick_own(edit self, title: Str) {
  // Whatever the file holds, it costs no best, and a refusal leaves the crossing alone.
  claim @scores == old @scores
  claim @alert is none or @crossing == old @crossing

  basin = Basin.load(title) catch trouble {
    @alert = :not_picked(title, trouble)
    @dialog = none
    return
  }

  @start(basin)
}

pub fn App.list_basins(edit self) { @dialog = :basins(BasinList.open(@crossing.basin.value)) }

pub fn App.pick(edit self, row: Row) {
  if row.built_in_index() is some(index) { @start_basin(index) } else { @pick_own(row.title) }
}

// Returns none for a player's basin that hasn't been started in this sitting.
pub fn App.known_par(self, id: BasinId) -> Int? {
  match id {
    :built_in(index) => fifteen.all[index].par
    :own(plan) => @pars.get(plan)
  }
}

// Returns none in the last of the fifteen, and in a player's basin.
pub fn App.next_basin(self) -> Size? {
  if @crossing.basin.id is :built_in(index) and index + 1 < fifteen.all.size {
    index + 1
  } else {
    none
  }
}

// Goes on from a basin that's been crossed, to the next one or else to the list of scores.
pub fn App.go_on(edit self) {
  if not @crossing.is_across() { return }
  if @next_basin() is some(index) { @start_basin(index) } else { @list_basins() }
}

pub fn App.open_workshop(edit self) { @workshop = Workshop(@crossing.basin.design) }

pub fn App.has_edits(self) -> Bool { @workshop is some(workshop) and not workshop.past.is_empty() }

pub fn App.close_workshop(edit self) {
  @workshop = none
  @dialog = none
}

pub fn App.end_trial(edit self) {
  if edit @workshop is some(workshop) { workshop.trial = none }
}

pub fn App.ask_for_title(edit self) { @dialog = :title(draft: "", was_refused: false) }

// Saves the workshop's basin and starts it, or else has the workshop say why not. `agreed` is what
// the player has agreed to replace.
pub fn App.keep(edit self, title: Title, agreed: Version?) {
  // Unless the basin is kept, the workshop and the crossing behind it stay as they were.
  claim @scores == old @scores
  claim if @workshop is some(now) {
    @crossing == old @crossing
      and old @workshop is some(was)
      and now.bench == was.bench
      and now.past == was.past
  }

  // The workshop only closes once its basin has been saved.
  claim if old @workshop is some(was) and @workshop is none {
    any shelf.keep(_, made, _) returned _ { made == was.bench.made }
  }

  edit workshop = @workshop else return
  @dialog = none
  basin = Basin.keep(title, workshop.bench.made, agreed) catch e {
    match e {
      Taken(taken) => @dialog = :replace(title, existing: taken.by, has_changed: agreed is not none)
      Trouble(trouble) => workshop.setback = :not_kept(trouble)
      else => workshop.setback = :save_failed
    }

    return
  }

  @workshop = none
  @start(basin)
}
