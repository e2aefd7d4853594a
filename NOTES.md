# Notes

## Open questions about the spec
None.

## Rules that must always hold
1. A petal never opens before the petals folded on top of it.
2. Each crease takes the number of wet turns that it shows, and a dry flower never changes.
3. An opening petal pushes a floating flower only when there's room for it to move, and otherwise
   waits. Paper never ends up on other paper, or out of the water.
4. A flower floats for just as long as it says. Thick paper opens more slowly than thin, and lasts
   longer.
5. The beetle only gets wet when the flower under it sinks.
6. Every basin that the game lets the player play can be crossed in its par, and no faster. The search
   for a par or a hint never guesses.
7. Any move or restart in the current basin can be undone, which puts the crossing back exactly as it
   was.
8. A best is the length of a crossing that was really made in that basin, outside a trial. It's saved
   by the time that the player quits, if it can be. Once saved, it's never lost and never gets worse,
   whatever another window or a basin's file does. Bests that can't be read are never written over.
9. The news of a turn that leaves the crossing going on gives every sinking and any warning about the
   flower underfoot, in whole sentences. In the fifteen, it also gives every shove.
10. A kept basin comes back exactly as it was made. The game replaces only the version of a basin that
    the player was asked about, and agreed to replace. The fifteen never change.
11. No basin file, however wrong, crashes or freezes the game.
12. A trial writes no file, costs no edit, and leaves the crossing that waits behind it alone.
13. The game touches no files outside its own folder, and its tests never touch a player's.

## Other rules

### A turn
- The beetle moves before the water does anything. So it can step off on a flower's last turn. A petal
  that's blocked by a sinking flower opens on the turn after.
- A move that's refused takes no turn.
- A flower's folds keep their compass directions whichever way it's tipped.
- The beetle can stand on a floating flower's heart before any petal has opened.
- A crease's wet turns begin on the turn after the one above it opens. A flower's life runs out
  whether or not its petals have opened.
- A flower with another behind it has no room to move. Against a stone, a saucer, reeds or the rim, a
  petal waits, and never pushes its own flower away.

### Restarts and hints
- Undo at turn 0 brings back the crossing that the last restart threw away, even if it had ended. A
  restart at turn 0 leaves nothing to undo.
- The turn count, the score and the hints count only the turns since the restart.
- Picking or keeping a basin is a restart if its title, its map and its flowers are all the current
  basin's. Any other change of basin can't be undone, and forgets the restarts.
- The search for a par or a hint gives up after 400,000 positions, on every machine. That takes about
  a second and 200 MB.

### The screen and the keys
- Where two folded petals would open onto one square from the same side, the map shows one number. It
  prefers a crease that's soaking, then a floating flower to a dry one, and then the younger flower.
- The map may hide a number that isn't soaking, or one beyond the rim, since the cards show them all.
- News that doesn't fit on its line leaves out waits, then openings and then shoves, each time the last
  one first, until it fits. The rest keep their order.
- A warning about unreadable bests, or about a basin that couldn't be picked, stays until the next
  move, undo, restart, hint or change of basin. A trial neither shows it nor clears it.
- Only `y` answers a question with yes. The question about quitting closes any other dialog.
- Escape closes only the dialog in front, even over a trial.
- In a window that's too small, only quitting works, and any other dialog waits.
- Escape and the next key count as two, however soon one follows the other, and so does Alt with a
  key. There are two exceptions. In a title, Alt-Backspace deletes a word, and so does Escape with
  Backspace within about a twentieth of a second. Keys that arrive together and spell one of the
  terminal's sequences count as that, so Escape, `[` and `C` are →, and so are Escape, `O` and `C`.

### Bests
- Unfinished crossings aren't saved. If all of the fifteen have a best, the game opens on the first.
- In a player's basin, a best belongs to the map and the flowers, with their letters. The title and
  the file's spacing and order don't matter. A copy of one of the fifteen doesn't share its best.
- A save waits for another window's to finish, and then brings in that window's bests.
- If a best can't be saved, the game says so, and keeps it for the sitting. It tries again at each
  leaf outside a trial, and as the game ends, even by a signal or a closed terminal. If that last try
  fails, it leaves "Your best wasn't saved." on the terminal.
- Having no file of bests is no error. One with an unknown basin number, a best below par in one of
  the fifteen, or a best of no turns, counts as one that can't be read.

### The workshop
- An edit that changes nothing isn't one, and there are no edits once they've all been undone. Undo
  puts the cursor back where the edit was made.
- Painting over a saucer removes its flower, and so does putting the beetle or the leaf there. The
  other flowers keep their letters. A basin may have no flowers.
- A new flower is thin, with the one crease →1. A new crease takes the fewest turns that its paper
  allows.
- If a basin can't be tried or kept, the workshop stays as it was, and says why.
- Each trial begins at turn 0 with nothing to undo, and `b` does nothing in it. When it ends, its turns
  are forgotten, and the workshop comes back just as it stood, with the line of news that it had.
- A title has 1 to 17 English letters, digits, hyphens and inner spaces. One that breaks the rule is
  refused, and isn't trimmed.
- If a player's basin has the title already, in any case, the game asks before replacing it, and
  declining asks for another title. The basin takes the new spelling. Of several such files, it's the
  one that's spelled the same, or else the first, and the question names it.
- If that file has changed by the time of the `y`, the game asks again, and if it has gone, the basin
  is just kept. It has changed if its bytes or its title's spelling differ. A file that can't be read
  goes by its size, its time and its identity instead.

### Players' basins
- The list shows every name that ends in `.txt`, in lower case. A file is refused when it's picked if
  it breaks a rule, is over 64 KB, is a folder, a link or a pipe, or has a name that isn't a title.
  That closes the list, gives the reason in the news, and leaves the file as it is.
- A file's flowers may be in any order. Windows line endings and blank lines at the end are fine.
- A crossing goes on as it began, whatever happens to its file. If that has gone, the list opens at
  the first of the fifteen.
- The list shows a basin's par only once it has been picked or kept in this sitting, and a trial
  doesn't count. A best is listed even while the par is blank, but with no star.
