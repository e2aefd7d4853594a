# Reviews

## 2027-01-07, at 96ffa6b
No bug found.

### What was tried
All of it was in the built game, on a terminal.
- Trials: the ticket's six cases, a trial of each of the fifteen, the rules box and `q` over a trial,
  and shrinking the window in a trial and while typing a title.
- The rules: 78 random basins of four flowers, against a model written for this review. The two
  agreed on all 30 pars and on the 48 with no way across. In the 30, the model's route crossed in
  par, and the busiest turn's news was whole.
- Keeping: replacing a basin under another spelling, making the old one again to get its best back,
  two windows keeping one title at once, and keeping while the folder was locked.
- Basin files: empty, cut short, doubled, with a byte-order mark, with other line endings, with 20,000
  creases, and with names that have control characters or aren't UTF-8.
- Files of bests: empty, cut short, below par, with a repeated or unknown key, and behind a link. Each
  was reported and left alone.
- Size: 100 sittings of about 3,000 random keys, with no panic. A trial of 20,000 turns took 17 s,
  which is under 1 ms a key on average. 10,000 edits, a trial and undoing them all took 7 s.

### For the owner to decide
README.md or NOTES.md gives each of these, so none counts as a bug, but each could hurt a player.

1. **Ctrl-C loses the workshop's edits without asking, even in a trial.** Press `edd1t` and Ctrl-C.
   The game exits, and the edit is gone, where `q` would have asked. Should Ctrl-C ask too?
2. **An unfinished basin can't be tried or kept.** Press `edd.t`: "There's no way across. The basin
   can't be tried." Keeping it is refused too. The ticket has `t` try the basin "as it stands", and
   rule 6 in NOTES.md was put above that. So a maker can't watch the petals to see why a design
   fails, or put it away for another day. Should a trial, or a draft, be allowed with no par?
3. **A basin that can plainly be crossed may be refused as too hard to tell.** In this one, the beetle
   can walk round the edge to the leaf in 30 turns, on stones alone. Trying, keeping and picking it
   all say "It's too hard to tell whether this can be crossed." With water in place of its seven
   reeds, it has par 16. Should such a basin be playable with no par?

       ###########
       #.......%%#
       #...A#B..%#
       #...#@#..%#
       #...C#D..%#
       #....#...%#
       ######...%>

       A thick W3 N3 E3 S3
       B thick E3 N3 W3 S3
       C thick W3 S3 E3 N3
       D thick E3 S3 W3 N3

4. **Keeping a basin throws away the crossing that waits behind the workshop, without asking.** Press
   Space, `edd1` and Enter, and keep it under any title. Back in First Fold, it's turn 0, and `u`
   brings nothing back. It's the rule for any change of basin, but README.md says "Your crossing
   waits until you come back."

Rule 9 in NOTES.md promises a whole line of news only in the fifteen. No player's basin that was
tried came near to losing any: the longest warning, shoves and sinkings took 55 of the 78 columns.

## 2027-01-07, a second review, at e21948a
One small bug found. It loses keys, and no saved work.

### Bug: Escape doesn't end a trial if another key follows it during a search
Save this as `basins/Slow.txt`, without the indent, and pick it. Its par is 21.

    #########>.
    #.......%%.
    #...A#B..%.
    #...#@#..%.
    #...C#D..%.
    #....#...%.
    ######...%.

    A thick W3 N3 E3 S3
    B thick E3 N3 W3 S3
    C thick W3 S3 E3 N3
    D thick E3 S3 W3 N3

- **Input:** Press `et`, and wait for the trial. Then press `h`, Escape and →, 0.2 s apart. The hint
  took 0.5 s here, and the last two keys both have to come before it shows.
- **Right answer:** The workshop, with its cursor one square to the east. README.md says of a trial,
  "Escape or `e` ends it at any turn", and so does the ticket.
- **What it did:** It stayed in the trial, at turn 0 with the hint showing. Both keys were lost without
  a word, in nine tries of nine with → or `d`. A second →, meant for the cursor, walked the beetle.

It's the same with `t`, Escape and → from the workshop, while the par is worked out. The trial does
end with `e` in place of Escape, with Escape alone, or with the same keys once the hint has shown.

### What was tried
All of it was in the built game, on a terminal.
- The folder: XDG_DATA_HOME empty, unset, relative, not yet made, or with odd characters, and no HOME.
  `paper-lily` and `basins` as links and as plain files, the folder deleted or replaced in a sitting,
  and writes that fail partway. Each saved or said that it couldn't. A `basins` that links out of
  `paper-lily` is refused.
- Saves: bests in the format from before the workshop, 60 kills at about the moment of a save, and
  keeping over a link, a hard link, a folder and a pipe. Nothing that was saved was harmed.
- The terminal: pastes in play, in the workshop and as titles, clicks and the wheel in a list of 200,
  windows from 0 by 0 to 1,000 by 300, no color, Ctrl-Z and signals in a trial, and closing it.
- Hints and size: 719 random basins of four flowers with five creases each. In the 78 with a par,
  following the hints crossed and saved the right best: in par from the start in half of them, and
  after 20 random keys in the rest. Searches that filled the limit took about 0.6 s and 170 MB.

### For the owner to decide
README.md or NOTES.md allows each of these, so none counts as a bug. The numbers go on from above.

5. **In a player's basin, the news can cut off a sinking.** This is the gap in rule 9. In this basin,
   `dasdaadwa` and five Spaces give "C shoves D south. D shoves C north. B shoves A north. A shoves B
   south. B sin…". B's card does say "sunk". Should rule 9 hold in every basin?

       ...........
       ...........
       ....A@C....
       ....B#D....
       .....>.....
       ...........
       ...........

       A thin W2 W2 S2
       B thin W2 W2 E2 S2 N1
       C thick E5 E5 S4
       D thick E4 E4 N3

6. **Quitting loses an unsaved best, even once it could be saved.** Start with "rubbish" in
   `bests.json`, and cross basin 1: "Your best wasn't saved." Delete the file, as README.md advises,
   and press `q`. Nothing is saved or asked, since a save is only tried again at a leaf. Should
   quitting try once more?
7. **Agreeing to replace a basin also replaces a version that was kept after the question.** With
   "Mine" kept, press `edd1` in one window, keep it as "Mine", and leave the question open. In another,
   press `eddp`, and replace "Mine". `y` in the first then writes over that new basin for good. Should
   it ask again if the file has changed?
