import ./grid { Side, Square }
import ./moves

// A is tipped three turns before B, so it sinks first.
const two_afloat = "@A...\n#B...\n\nA thin E1\nB thin W1"

test "the warning is about the flower underfoot, and not about an older one" {
  (waits, warning) = each((3, none), (5, some("B sinks in 2 turns.")), (6, some("Step off B now!")))
  pond = moves.after(two_afloat, "EWSEE" + ".".repeat(waits))
  expect danger_underfoot(pond) == warning
}

test "as the line gets shorter, it loses waits from the end, then openings, then shoves, and no more" {
  events: List<Event> = [
    :opened('A', :east),
    :waited('B', :west),
    :opened('C', :west),
    :waited('D', :east),
    :shoved('E', 'A', :east),
    :shoved('F', 'C', :west),
    :sank('B', Square { x: 0, y: 0 }),
  ]
  with_shoves = [
    "A opens east. B waits for room to the west. C opens west. D waits for room to the east. ",
    "A opens east. B waits for room to the west. C opens west. ",
    "A opens east. C opens west. ",
    "A opens east. ",
    "",
  ].map(rest => "E shoves A east. F shoves C west. {rest}")
  lines =
    (with_shoves + ["E shoves A east. ", ""]).map(middle => "Step off A now! {middle}B sinks.")
  index = each(0..lines.size)
  size = lines[index].size
  expect report_turn("Step off A now!", events, size) == lines[index]
  expect report_turn("Step off A now!", events, size - 1) == lines[min(index + 1, 6)]
}

// Returns every list of what the named flowers can do in a turn. East and west are as long as each
// other to tell, and so are north and south.
fn all_deeds(names: [Char]) -> List<List<Event>> {
  name = names.last() else return [[]]
  deeds = [Side.north, Side.east].flat_map(side => [
    Event.opened(name, side),
    Event.waited(name, side),
    Event.shoved(name, 'A', side),
  ])
  all_deeds(names[..names.size - 1])
    .flat_map(earlier => [earlier] + deeds.map(deed => earlier + [deed]))
}

test "whatever four flowers do, the news fits, with every sinking and any warning" {
  set_time_limit(120s)
  names = "ABCD".char_list()
  danger = each<Text?>(none, "Step off A now!", "A sinks in 3 turns.")
  sunk = names[..each(0..=4)]
  sinkings = sunk.map(name => Event.sank(name, Square { x: 0, y: 0 }))
  for deeds in all_deeds(names) {
    line = report_turn(danger, deeds + sinkings, 78)
    expect line.size <= 78 and line.starts_with(danger else "")
    expect line.ends_with(sunk.map(name => "{name} sinks.").join(" "))
    expect line.is_empty() or line.ends_with(".") or line == danger
  }
}
