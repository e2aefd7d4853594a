// A visit to the workshop: the design, the edits to take back, and any trial.
import ./basin { Basin, Trouble }
import ./bench { Bench, Edit, EditRefusal }
import ./crossing { Crossing }
import ./design { Design }
import ./grid { Side }

// Why the player's last key didn't do what it asked. A basin with no par isn't kept or tried.
pub type Setback = not_edited(EditRefusal) | not_kept(Trouble) | not_tried(Trouble) | save_failed

pub type Workshop {
  pub readonly bench: Bench,
  // The bench as it was before each edit, oldest first. They're frozen since the App is copied at
  // every key.
  pub readonly past: List<Frozen<Bench>> = [],
  pub setback: Setback? = none,
  // While the design is being tried, this is shown in the workshop's place.
  pub trial: Crossing? = none,
}

pub fn Workshop.new(take made: Design) -> Workshop { Workshop { bench: Bench(made) } }

pub fn Workshop.apply(edit self, change: Edit) {
  // An edit either changes nothing, or leaves the bench as it was for undo to bring back.
  claim if @bench.made == old @bench.made {
    @bench == old @bench and @past == old @past
  } else {
    @past == old @past + [Frozen.of(old @bench)]
  }

  next = @bench.edited(change) catch refusal {
    @setback = :not_edited(refusal)
    return
  }

  @setback = none
  if next.made != @bench.made { @past.push(Frozen.of(replace(edit @bench, next))) }
}

pub fn Workshop.undo(edit self) {
  claim if (old @past).last() is some(last) {
    @bench == last.value and @past + [last] == old @past
  } else {
    @bench == old @bench and @past.is_empty()
  }

  if @past.pop() is some(last) { @bench = last.value }
  @setback = none
}

pub fn Workshop.move_cursor(edit self, side: Side) {
  @bench.move_cursor(side)
  @setback = none
}

pub fn Workshop.choose_next_crease(edit self) {
  @setback = none
  @bench.choose_next_crease() catch refusal { @setback = :not_edited(refusal) }
}

pub fn Workshop.choose_new_crease(edit self) {
  @setback = none
  @bench.choose_new_crease() catch refusal { @setback = :not_edited(refusal) }
}

// Starts a trial of the design, or else says why it has no par.
pub fn Workshop.start_trial(edit self) {
  claim @bench == old @bench and @past == old @past
  claim never uses files

  // A new trial is of the design as it stands, at its start, with nothing to undo.
  claim if old @trial is none and @trial is some(trial) {
    trial.basin.design == @bench.made
      and trial.attempt.pond == @bench.made.lay_out()
      and trial.attempt.turns.is_empty()
      and trial.discarded.is_empty()
  }

  // A search can take a second, so a key that's held down mustn't repeat it.
  if @setback is some(:not_tried(_)) { return }
  basin = Basin.rate("Trial", @bench.made) catch trouble {
    @setback = :not_tried(trouble)
    return
  }

  @trial = Crossing(Frozen.of(basin))
}
