# Notes

## Open questions about the spec
- When does a crease start to soak? Here water only reaches the top one, so a crease's wet turns
  begin on the turn after the crease above it opens.
- Can a petal push a row of flowers? Here it can't. A flower with another behind it has no room.
- What does a petal do against a stone, a saucer, reeds or the rim? Here it waits, and never pushes
  its own flower away.
- Should a restart be undoable? Here one press of r, or picking the current basin from the list,
  throws the crossing away without asking, and u doesn't bring it back.
- Should best crossings be saved? Here they're lost on quitting, which q does without asking.
- Should the map show every crease's number? Here one that isn't soaking yet can be hidden by another
  flower's, and one that points beyond the rim has no label. The cards show them all.

## Rules that must always hold
1. A petal never opens before the petals folded on top of it.
2. Each crease takes the number of wet turns that it shows, and a dry flower never changes.
3. An opening petal pushes a floating flower only when there's room for it to move, and otherwise
   waits. Paper never ends up on other paper, or out of the water.
4. A flower floats for just as long as it says. Thick paper opens more slowly than thin, and lasts
   longer.
5. The beetle only gets wet when the flower under it sinks.
6. Every basin can be crossed, and any move can be taken back.

## Other rules
- In a turn the beetle moves first. Then every flower soaks, each opens a crease if it can, oldest
  first, and last the waterlogged ones sink. So the beetle can step off on a flower's last turn, and
  a petal that's blocked by a sinking flower opens on the turn after.
- The turn that tips a flower is its first wet turn.
- Thin paper floats for 9 wet turns and thick paper for 20, whether or not its petals have opened.
- Tipping a flower puts the beetle on the saucer. It's refused unless both squares beyond are clear
  water, and a flower's folds keep their compass directions whichever way it's tipped.
- The beetle can stand on a floating flower's heart before any petal has opened, and rides along
  when its flower is shoved.
- Where two flowers have folded petals that would open onto one square from the same side, the map
  shows one number. It prefers a crease that's soaking, then a floating flower to a dry one, and
  then the younger flower.
- The beetle refuses to walk into water, reeds or the rim, which takes no turn.
- A change of basin can't be undone, and every basin is open from the start.
- In a window that's too small, only quitting works, so that no move is made unseen.
