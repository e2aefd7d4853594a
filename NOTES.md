# Notes

## Open questions about the spec
None.

## Rules that must always hold
1. A petal never opens before the petals folded on top of it.
2. Each crease takes the number of wet turns that it shows, and a dry flower never changes.
3. An opening petal pushes a floating flower only when there's room for it to move, and otherwise
   waits. Paper never ends up on other paper, or out of the water.
4. A flower floats for just as long as it says. Thick paper opens more slowly than thin, and lasts
   longer.
5. The beetle only gets wet when the flower under it sinks.
6. Every basin that the game lets the player play can be crossed in its par, and no faster. Any move
   can be taken back.
7. Undoing a restart puts the crossing back exactly as it was, with all its turns.
8. A saved best never gets worse and is never lost, and it's the length of a crossing that was really
   made in that basin.
9. In any basin, the news of a turn that leaves the crossing going on gives every sinking and any
   warning about the flower underfoot, in whole sentences. In the fifteen, it also gives every shove.
10. A kept basin comes back exactly as it was made. The game replaces only the version of a basin that
    the player was asked about, and agreed to replace. The fifteen never change.
11. No basin file, however wrong, crashes or freezes the game, or costs a best.
12. The search for a par or a hint never guesses.
13. A trial never costs an edit, or changes the crossing that waits behind the workshop.
14. A trial writes no file, and changes no best. Quitting from one still saves the bests from before it.
15. A best that can be saved when the player quits is saved, and what can't be read is never written
    over.

## Other rules
- In a turn the beetle moves first. Then every flower soaks, each opens a crease if it can, oldest
  first, and last the waterlogged ones sink. So the beetle can step off on a flower's last turn, and
  a petal that's blocked by a sinking flower opens on the turn after.
- Only the top crease soaks, so a crease's wet turns begin on the turn after the one above it opens.
- A petal can't push a row of flowers. A flower with another behind it has no room.
- Against a stone, a saucer, reeds or the rim, a petal waits, and never pushes its own flower away.
- The turn that tips a flower is its first wet turn.
- Thin paper floats for 9 wet turns and thick paper for 20, whether or not its petals have opened.
- Tipping a flower puts the beetle on the saucer. It's refused unless both squares beyond are clear
  water, and a flower's folds keep their compass directions whichever way it's tipped.
- The beetle can stand on a floating flower's heart before any petal has opened, and rides along
  when its flower is shoved.
- Where two flowers have folded petals that would open onto one square from the same side, the map
  shows one number. It prefers a crease that's soaking, then a floating flower to a dry one, and
  then the younger flower.
- The map may hide a number that isn't soaking, or one beyond the rim, since the cards show them all.
- News that doesn't fit on its line leaves out waits, then openings and then shoves, each time the last
  one first, until it fits. The rest keep their order.
- The beetle refuses to walk into water, reeds or the rim, which takes no turn.
- Undo at turn 0 brings back the crossing that the last restart threw away, even if it had ended. Its
  turns can then be undone one by one, and so can any restarts before it.
- Picking the current basin from the list is a restart. At turn 0 a restart leaves nothing to undo.
- The turn count, the score and the hints count only the turns since the restart.
- A change of basin can't be undone, and forgets the restarts. Every basin is open from the start.
- A new best is saved as the beetle reaches the leaf. Unfinished crossings aren't saved.
- The game opens on the first of the fifteen that has no best, or on basin 1 if they all have one.
- With the game open in two windows, neither loses a best that the other saved.
- Having nothing saved is no error. If what's saved can't be read, or a best can't be saved, the game
  says so and plays on with this sitting's bests. It never writes over what it couldn't read.
- A file of bests with an unknown basin number, or a best below par in one of the fifteen, counts as
  one that can't be read. In a player's basin, only a best of no turns does.
- A save waits for another window's to finish, and then brings in that window's bests.
- A best that wasn't saved is tried again whenever the beetle next reaches a leaf, except in a trial.
  It's also tried as the game ends, even if that's by a signal or by closing the terminal.
- The game touches no files outside its `paper-lily` folder, and its tests never touch a player's own.
- In a window that's too small, only quitting works, so that no move is made unseen. It still asks
  first if the workshop has edits.

### The workshop
- An edit that changes nothing isn't one, and there are no edits once they've all been undone. Undo
  puts the cursor back where the edit was made.
- Painting over a saucer removes its flower, and so does putting the beetle or the leaf there. The
  other flowers keep their letters. A basin may have no flowers.
- A new flower is thin, with the one crease →1. A new crease goes at the bottom, and takes the fewest
  turns that its paper allows.
- Only y answers a question with yes.
- A title that breaks the rule is refused, and isn't trimmed. Declining to replace a basin asks for
  another title.
- A basin that's replaced takes the new spelling of its title. If several files have the title in
  different cases, only one is replaced: the one that's spelled the same, or else the first. The
  question names it.
- A basin has changed since the question if its file's bytes or its title's spelling differ. A file
  that can't be read, such as one of over 64 KB, goes by its size, its time and its identity instead.

### Trials
- A basin with no way across, or one that's too hard to tell, can't be tried, because of rule 6. The
  workshop stays as it was, and says why.
- Each trial begins at turn 0 with nothing to undo, and its turns and restarts are forgotten when it
  ends. The workshop comes back with the line of news that it had.
- While the rules are open, Escape closes only them. `q` closes them, and asks first if there are
  edits.
- A trial doesn't put a par in the list of basins.

### Players' basins
- The list shows every name that ends in `.txt`, in lower case. One that isn't a title, or that's a
  folder, a link or a pipe, is refused when it's picked. So is a file of over 64 KB.
- A refusal closes the list, and its reason is on the line of news.
- A file's flowers may be in any order. That, its line endings, and the spaces in a flower's line
  don't make it another basin. A flower's letter does.
- A player's copy of one of the fifteen doesn't share its best.
- Picking or keeping a basin is a restart only if the title, the map and the flowers are all the
  current basin's. A crossing goes on as it began, whatever happens to its file.
- A par is worked out again in each sitting. A best is listed even while the par is blank, but with
  no star.
