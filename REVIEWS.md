# Reviews

## 2027-01-07, at 96ffa6b
No bug found.

### What was tried
All of it was in the built game, on a terminal.
- Trials: the ticket's six cases, a trial of each of the fifteen, the rules box and `q` over a trial,
  and shrinking the window in a trial and while typing a title.
- The rules: 78 random basins of four flowers, against a model written for this review. The two
  agreed on all 30 pars and on the 48 with no way across. In the 30, the model's route crossed in
  par, and the busiest turn's news was whole.
- Keeping: replacing a basin under another spelling, making the old one again to get its best back,
  two windows keeping one title at once, and keeping while the folder was locked.
- Basin files: empty, cut short, doubled, with a byte-order mark, with other line endings, with 20,000
  creases, and with names that have control characters or aren't UTF-8.
- Files of bests: empty, cut short, below par, with a repeated or unknown key, and behind a link. Each
  was reported and left alone.
- Size: 100 sittings of about 3,000 random keys, with no panic. A trial of 20,000 turns took 17 s,
  which is under 1 ms a key on average. 10,000 edits, a trial and undoing them all took 7 s.

### For the owner to decide
README.md or NOTES.md gives each of these, so none counts as a bug, but each could hurt a player.

1. **Ctrl-C loses the workshop's edits without asking, even in a trial.** Press `edd1t` and Ctrl-C.
   The game exits, and the edit is gone, where `q` would have asked. Should Ctrl-C ask too?
2. **An unfinished basin can't be tried or kept.** Press `edd.t`: "There's no way across. The basin
   can't be tried." Keeping it is refused too. The ticket has `t` try the basin "as it stands", and
   rule 6 in NOTES.md was put above that. So a maker can't watch the petals to see why a design
   fails, or put it away for another day. Should a trial, or a draft, be allowed with no par?
3. **A basin that can plainly be crossed may be refused as too hard to tell.** In this one, the beetle
   can walk round the edge to the leaf in 30 turns, on stones alone. Trying, keeping and picking it
   all say "It's too hard to tell whether this can be crossed." With water in place of its seven
   reeds, it has par 16. Should such a basin be playable with no par?

       ###########
       #.......%%#
       #...A#B..%#
       #...#@#..%#
       #...C#D..%#
       #....#...%#
       ######...%>

       A thick W3 N3 E3 S3
       B thick E3 N3 W3 S3
       C thick W3 S3 E3 N3
       D thick E3 S3 W3 N3

4. **Keeping a basin throws away the crossing that waits behind the workshop, without asking.** Press
   Space, `edd1` and Enter, and keep it under any title. Back in First Fold, it's turn 0, and `u`
   brings nothing back. It's the rule for any change of basin, but README.md says "Your crossing
   waits until you come back."

Rule 9 in NOTES.md promises a whole line of news only in the fifteen. No player's basin that was
tried came near to losing any: the longest warning, shoves and sinkings took 55 of the 78 columns.
