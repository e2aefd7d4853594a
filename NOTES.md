# Notes

## Open questions about the spec
- When does a crease start to soak? Here water only reaches the top one, so a crease's wet turns
  begin on the turn after the crease above it opens.
- Can a petal push a row of flowers? Here it can't. A flower with another behind it has no room.
- What does a petal do against a stone, a saucer, reeds or the rim? Here it waits, and never pushes
  its own flower away.

## Rules that must always hold
1. A petal never opens before the petals folded on top of it.
2. Each crease takes the number of wet turns that it shows, and a dry flower never changes.
3. An opening petal pushes a floating flower only when there's room for it to move, and otherwise
   waits. Paper never ends up on other paper, or out of the water.
4. A flower floats for just as long as it says. Thick paper opens more slowly than thin, and lasts
   longer.
5. The beetle only gets wet when the flower under it sinks.
6. Every basin can be crossed, and any move can be taken back.
