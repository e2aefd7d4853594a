// The line under the basin, which says what just happened or what's about to.
import ./app { App }
import ./hint { Hint }
import ./pond { Pond }
import ./reasons
import ./water { Event }
import ./workshop { Workshop }

pub type Mood = calm | warning | success
pub data News { text: Text, mood: Mood = :calm }

pub const best_not_saved = "Your best wasn't saved."

// `columns` is the room that there is on the line.
pub fn in_crossing(app: App, columns: Size) -> News {
  if app.alert is some(alert) and not app.is_in_trial() { return warn(reasons.for_alert(alert)) }
  crossing = app.in_play()
  danger = danger_underfoot(crossing.attempt.pond)
  mood = if danger is none { Mood.calm } else { Mood.warning }
  match (crossing.reply, crossing.attempt.pond.outcome()) {
    (some(:hint(given)), _) => News { text: advise(given) }
    (_, :crossed) => praise(app)
    (_, :dunked) => warn("Splash! Press u to take that back, or r to start again.")
    (some(:refused(refusal)), _) => News {
      text: after_warning(danger, [reasons.for_move(refusal)]),
      mood,
    }
    (none, _) => News { text: report_turn(danger, crossing.attempt.events(), columns), mood }
  }
}

fn warn(take text: Text) -> News { News { text, mood: :warning } }

// Shoves come first. If the turn doesn't fit, it loses waits, openings and then shoves, from the
// end.
fn report_turn(danger: Text?, events: [Event], columns: Size) -> Text {
  var told = events.sorted_by(event => event is not :shoved(_, _, _))
  loop {
    text = after_warning(danger, told.map(event => describe(event)))
    if text.char_count() <= columns { return text }
    spare = told.find_last_where(event => event is :waited(_, _))
      else told.find_last_where(event => event is :opened(_, _))
      else told.find_last_where(event => event is :shoved(_, _, _))
      else return text
    _ = told.remove(spare)
  }
}

fn after_warning(danger: Text?, sentences: [Text]) -> Text {
  (if danger is some(warning) { [warning] + sentences } else { sentences }).join(" ")
}

fn advise(given: Hint) -> Text {
  match given {
    :play(move, turns) => {
      action = if move is :walk(side) { "walk {side.name} {side.arrow}" } else { "wait" }
      "Hint: {action}  (The leaf is {turns.with_noun("turn", "turns")} away.)"
    }
    :undo(turns) =>
      "Hint: there's no way across from here. Undo {turns.with_noun("turn", "turns")}."
    :too_hard => "Hint: it's too hard to tell from here."
  }
}

fn praise(app: App) -> News {
  turns = app.in_play().attempt.turns.size
  par = app.in_play().basin.par
  (remark, mood) = if not app.is_in_trial() and app.scores.unsaved.has(app.crossing.basin.id) {
    (best_not_saved, Mood.warning)
  } else if turns == par {
    ("That can't be beaten.", Mood.success)
  } else {
    ("It can be done in {par}.", Mood.success)
  }

  next = if app.is_in_trial() {
    "the workshop"
  } else if app.next_basin() is none {
    "your scores"
  } else {
    "the next basin"
  }

  News {
    text: "Across in {turns.with_noun("turn", "turns")}! {remark} Press Enter for {next}.",
    mood,
  }
}

fn danger_underfoot(pond: Pond) -> Text? {
  flower = pond.water.flowers[try pond.water.flower_at(pond.beetle)]
  match flower.turns_left {
    1 => "Step off {flower.name()} now!"
    2 | 3 => "{flower.name()} sinks in {flower.turns_left} turns."
    else => none
  }
}

fn describe(event: Event) -> Text {
  match event {
    :opened(name, side) => "{name} opens {side.name}."
    :shoved(name, moved, side) => "{name} shoves {moved} {side.name}."
    :waited(name, side) => "{name} waits for room to the {side.name}."
    :sank(name, _) => "{name} sinks."
  }
}

pub fn in_workshop(workshop: Workshop) -> News {
  if workshop.setback is some(setback) { return warn(reasons.for_setback(setback)) }
  bud = workshop.bench.flower()
    else return News { text: "Paint the square at the cursor, or move onto a flower to fold it." }
  number = workshop.bench.crease + 1
  News {
    text: if number <= bud.creases.size {
      "{bud.name}'s crease {number} of {bud.creases.size} is chosen."
    } else {
      "Press a capital N, E, S or W to give {bud.name} a last crease on that side."
    },
  }
}
