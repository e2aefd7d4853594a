import ./moves

// A is tipped three turns before B, so it sinks first.
const two_afloat = "@A...\n#B...\n\nA thin E1\nB thin W1"

test "the warning is about the flower underfoot, and not about an older one" {
  (waits, warning) = each((3, none), (5, some("B sinks in 2 turns.")), (6, some("Step off B now!")))
  pond = moves.after(two_afloat, "EWSEE" + ".".repeat(waits))
  expect danger_underfoot(pond) == warning
}
