# Paper Lily Crossing

A puzzle for the terminal. A beetle is stranded in a garden basin. Tip folded paper flowers off
their saucers, and time them so that their opening petals shove each other into a bridge, or a
ferry, before they sink. There are fifteen basins, and a workshop for making more.

    stet build
    tmp/main

It needs a window of at least 80 by 24 with Unicode, and looks best in full color.

| Key | What it does |
|-|-|
| Arrows, or w a s d | Walk one square |
| Space | Wait a turn |
| u or Backspace | Undo a turn, or at turn 0 a restart |
| r | Restart the basin |
| h | Hint: the next move, or how many turns to undo |
| Enter | Go on, once you're across |
| b | Pick any basin, and see your best crossings |
| e | Open the workshop |
| ? | Show the rules |
| q | Quit |
| Ctrl-C | Quit without asking, even if the workshop has edits |

Escape and the next key count as two keys, however soon one follows the other. There are limits, since
a terminal sends other keys as Escape and some more:
- Alt with a key counts as Escape and then that key.
- While you're typing a title, Alt-Backspace deletes a word. So does Escape with Backspace straight
  after it, within about a twentieth of a second.
- If Escape and two or more keys arrive together, and spell one of the terminal's own sequences, they
  count as that. So Escape, `[` and `C` are →, and so are Escape, `O` and `C`.

## How to play
Reach the leaf ★ over stones, saucers and paper. Walking into a saucer tips its flower two squares
beyond it. Each flower has a card:

    A  thin  lasts 9
       ←2 ↑1 ↓1 →1

That lists its creases from the top down. This flower opens a petal to the west after two wet turns,
then one to the north a turn later, and so on. An arrow that's repeated makes a longer petal. A
crease at 0 is waiting for room. Par is the fewest turns that a basin can be crossed in.

To cross the first basin, press → twice, Space twice, and → seven times.

## The workshop
`e` opens it on a copy of the current basin's start. Your crossing waits until you come back. But
keeping a basin starts it, which ends the crossing that was waiting.

| Key | What it does |
|-|-|
| Arrows, or w a s d | Move the cursor |
| `.` `#` `%` | Make the square water, stone or reeds |
| `@` `>` | Move the beetle or the leaf here, leaving a stone behind |
| f | Put a new flower here |
| p | Change the flower's paper, which moves each number to the nearest allowed |
| Tab | Choose the flower's next crease, which is underlined on its card |
| N E S W, in capitals | Set the chosen crease's side |
| 1 to 5 | Set its turns |
| x | Remove it |
| + and then N, E, S or W | Add a crease at the bottom |
| u or Backspace | Undo an edit |
| t | Try the basin without keeping it |
| Enter | Keep the basin, and start it |
| Escape, q | Leave or quit, asking first if there are edits |

A basin has one beetle and one leaf, which can't be painted over, and at most four flowers, A to D.
A flower has one to five creases, each taking 1 or 2 turns if it's thin, or 3 to 5 if it's thick. A
side may repeat only straight after itself. An edit that breaks a rule is refused.

A title has 1 to 17 English letters, digits, hyphens and inner spaces. If one of your basins has it
already, in any case, the game asks before replacing that one. If its file has changed by the time
that you press `y`, nothing is written, and the game asks again. If the file has gone, `y` just keeps
your basin.

### Trying a basin
`t` starts a trial of the basin as it stands. It plays like any other crossing, but it's only
practice: it saves nothing and sets no best, and `b` does nothing in it. Escape or `e` ends it at any
turn, and so does Enter at the leaf. The workshop comes back just as it stood, with all its edits to
undo. `q` asks first if there are edits.

A trial needs a par, so if there's no way across, or it's too hard to tell, the workshop says that
instead.

### Swapping basins
Each basin is a text file, `basins/TITLE.txt` in the `paper-lily` folder (see below). Copy one in,
and it's there after the fifteen the next time that you press `b`. Its par is shown once you've
picked it.

    %%.......%%
    %.........%
    @#A...#....
    %.....B....
    %..........
    %.........%
    %%....>..%%

    A thin W1 E1
    B thick N3 S3

That's seven rows of eleven squares, in the workshop's symbols, with a letter for each flower. After
a blank line, each flower has a line with its paper and its creases from the top down. Windows line
endings and blank lines at the end are fine, in a file of up to 64 KB. A file that breaks a rule is
refused when you pick it, with the reason, and left as it is.

### The search's limit
To find a par or a hint, the game searches up to 400,000 positions. That's the same on every machine,
and took about a second and 200 MB on ours. None of the fifteen has a tenth as many. If it isn't
enough, the game says that it's too hard to tell, and a basin with no known par isn't kept, tried or
started. Fewer flowers, thinner paper or fewer stones make the search smaller.

## Your best crossings
A new best is saved as the beetle reaches the leaf, and the game opens on the first of the fifteen
that has none. In a player's basin, a best belongs to the map and the flowers, whatever the title.

The bests are in `$XDG_DATA_HOME/paper-lily/bests.json`, or in
`~/.local/share/paper-lily/bests.json` if that variable is unset or empty. To start afresh, quit the
game in every window, and delete that file. Deleting the whole folder deletes your basins too.

If the game says that it couldn't read the saved bests, it leaves the file alone, and saves nothing
until you mend or delete it.

Quitting tries once more to save any best that isn't saved yet, even from the workshop or a trial. If
that fails, the game still quits, and leaves "Your best wasn't saved." on the terminal.

## What's proved
These hold for any basin and any flowers, on every turn that doesn't overflow a number. They're about
what the game works out once it's given a move or an edit. The keys, the screen and the files are
mostly only tested, as the next section says.

**The beetle's move**
- Until the crossing is over, the beetle can wait, or walk onto a stone, a saucer, the leaf or paper.
  Tipping a flower also takes two squares of clear water. Any other move is refused, and changes
  nothing.
- A dry flower doesn't change until the beetle walks onto its saucer. Then that flower, and no other,
  lands two squares beyond, fully folded, and has its first wet turn.
- The beetle ends the turn where it stepped, or in the same place on a flower that has been pushed.
  It only gets wet by ending its move on a flower that had one turn left.
- Undoing a move puts the pond back as it was, and asking for a hint leaves it alone.

**The water's turn**
- Every flower soaks, then each gets one chance to open, oldest first, and last the waterlogged ones
  sink. Nothing else happens to them.
- Only a flower's top crease can open. Its number starts at its full count of wet turns, and goes
  down by one a turn, as far as 0. The numbers under it don't change.
- At its chance, a crease opens exactly if its number has reached 0, it lands on water, and any
  flower there has room to move. Otherwise it waits, and gets its chance again in the next turn.
- A flower moves only when another's petal opens onto it, and then by one square, that petal's way.
- Paper is never on other paper, or out of the water.
- A flower floats for just as many turns as its paper lasts. Thick paper lasts longer than thin, and
  each of its creases takes longer.

**Restarts and bests**
- Undo takes back the moves since a restart first. At turn 0 it brings back the crossing that the last
  restart threw away, exactly as it was, with all its turns and the restarts before it.
- A restart at turn 0 adds nothing to undo, and going to another basin forgets the restarts.
- A move changes a best only by reaching the leaf outside a trial, in a basin that had no best or a
  longer one. That basin's best is then the number of turns in this crossing.
- A save picks, for each basin, the better of the saved best and this sitting's, so none is lost or
  gets worse. If the file's contents are found to be damaged, the save fails.
- Only saving the bests and keeping a basin write files.

**Players' basins**
- A player's basin that's started can be crossed in its par, and no faster. One that's refused for
  having no way across has none.
- When a hint is worked out, its distance to the leaf is the real one. It says to undo only when
  there's no way across, and gives the fewest turns that bring one back.
- A basin in the workshop, or read from a file, has one beetle, one leaf and at most four flowers,
  whose creases keep the workshop's rules. The check of those rules refuses no basin that keeps them.
- Each edit that changes the basin can be undone exactly, the latest first.
- Keeping a basin saves over no file but the one that the game says you agreed to replace, and only
  if a last look finds the version that you agreed to. It's only tested that it asks you first, that
  the look tells versions apart, and that no other window can save between the look and the save. If
  the title changes case, the file is then renamed, and it's only tested that this replaces no other.
- Keeping closes the workshop only if the save reports success. Otherwise its basin and edits stay.
- Picking or keeping a basin doesn't change this sitting's bests, and a refusal leaves the crossing
  as it was.

**Trials**
- A trial starts from the workshop's basin as it stands, at turn 0 with nothing to undo. Starting one
  changes no edit, and touches no file.
- Moves, undo, restarts and hints in a trial write no file, and nor does going back to the workshop.
  They leave the workshop's basin, cursor, chosen crease and edits, the waiting crossing and the bests
  as they were.

## What's only tested or checked
Nothing about the screen is proved, including that a crease's number is the one drawn, or that a hint
goes away once it's out of date. Nor is what each key does, apart from what a trial leaves alone.

Every basin is laid out from its text, as in "Swapping basins", even for a trial. Writing and reading
that text are only tested. So the proofs about pars and trials rely on tests to show that the basin
that's played is the one that you drew.

Tests play every basin by its keys, along its shortest route and astray from it. After each key they
compare the flowers, the beetle, the labels, the cards and the line of news with a plain model that
shares no code with the game. Another test compares the rules with that model on random basins.

In the fifteen, one test visits every position that a player can reach, and checks that each soaking
crease's number is on the map, unless it points beyond the rim. Another plays every turn that leaves a
crossing going on, and checks that the news gives each shove, each sinking and any warning. In a
player's basin the news may leave out shoves, and a test of all that four flowers can do in a turn
checks that the sinkings and the warning fit. Others check that paper and text don't vanish into their
backgrounds on a terminal with only 16 or 256 colors.

Also only tested are that thin paper lasts 9 turns and thick 20, that each of the fifteen can be
crossed in its par and no faster, the move that a hint names, and the dialogs.

So is the rest of saving: when it happens, including the last try as you quit, reading and writing the
file, telling a damaged one, and which basin the game opens on. Those tests use a simulated disk, with
power cuts, failures and several windows saving at once. Every save checks that what it's about to
write can be read back.

For players' basins, these are only tested: what each edit does, titles, that a kept basin really
reaches its file, reading files, the list, which basin a best belongs to, and that the search is big
enough and quick enough. Tests compare pars with the plain model's on random basins, feed the reader
damaged files, and keep basins through power cuts and in several windows at once. A script gives the
built game 200 basins, a pipe, a link and a huge file. That a basin's text reads back exactly as it
was made is checked each time that one is kept.

For trials, these are only tested: that `t` starts one, what ends it, that keys don't reach the
workshop behind it, that `b` does nothing, the rules box, and asking before quitting. Tests press
random keys in a trial, compare its screen with the kept basin's, and check that all else is as it was
afterwards.

That Escape and the next key count as two is only tested, by typing them together and apart on each
screen, and comparing what the game shows.

That a thick crease takes 3 to 5 turns, a thin one 1 or 2, and a petal has no gaps or repeats, is
checked as each basin is loaded. The proofs rely on that check.
