# Paper Lily Crossing

This is a puzzle game for the terminal. A beetle is stranded in a garden basin, among folded paper
flowers that open petal by petal once they're wet. You tip the flowers into the water, and time them
so that their petals shove each other into a bridge, or a ferry, before they sink. There are fifteen
basins to cross, and a workshop for making more.

## Cross your first basin
Build the game and start it, in a window of at least 80 by 24. It needs Unicode, and looks best in
full color.

    stet build
    tmp/main

The beetle is on the left, and has to reach the leaf ★ on the right.

1. Press → twice. The beetle walks onto the saucer, and tips flower A into the water.
2. Press Space twice, to wait while its petals open.
3. Press → seven times, to walk over the paper and the stones to the leaf.

The line under the basin then says:

    Across in 11 turns! That can't be beaten. Press Enter for the next basin.

## How to play
The beetle can walk on stones, saucers and paper, and each step or wait is one turn. Walking into a
saucer tips its flower two squares beyond it. An opening petal shoves a floating flower one square if
there's room, and otherwise waits. A basin's par is the fewest turns that it can be crossed in.

Each flower has a card beside the basin:

    A  thin  lasts 9
       ←2 ↑1 ↓1 →1

This flower floats for nine turns, and its creases are listed from the top down. It opens a petal to
the west after two wet turns, then one to the north a turn later, and so on. An arrow that's repeated
makes a longer petal. A crease at 0 is waiting for room.

| Key | What it does |
|-|-|
| Arrows, or w a s d | Walk one square |
| Space | Wait a turn |
| u or Backspace | Undo a turn, or at turn 0 a restart |
| r | Restart the basin |
| h | Get a hint, which is the next move or how many turns to undo |
| Enter | Go on, once you're across |
| b | Pick any basin, and see your best crossings |
| e | Open the workshop |
| ? | Show the rules |
| q | Quit, asking first if the workshop has edits |
| Ctrl-C | Quit without asking |

A new best is saved as the beetle reaches the leaf, and the game opens on the first of the fifteen
that has none. The bests are in `bests.json`, in the game's folder. That's
`$XDG_DATA_HOME/paper-lily`, or `~/.local/share/paper-lily` if the variable is unset or empty.

If the game can't read that file, it says so, and saves no bests until you mend or delete it. To
start afresh, quit the game in every window, and delete the file. Deleting the whole folder deletes
your own basins too.

## Make your own basins
`e` opens the workshop on a copy of the current basin's start. Your crossing waits until you come
back, unless you keep the new basin, which starts that one instead.

| Key | What it does |
|-|-|
| Arrows, or w a s d | Move the cursor |
| `.` `#` `%` | Make the square water, stone or reeds |
| `@` `>` | Move the beetle or the leaf here, leaving a stone behind |
| f | Put a new flower here |
| p | Change the flower's paper, which moves each number to the nearest allowed |
| Tab | Choose the flower's next crease, which is underlined on its card |
| N E S W, in capitals | Set the chosen crease's side |
| 1 to 5 | Set its turns |
| x | Remove it |
| + and then N, E, S or W | Add a crease at the bottom |
| u or Backspace | Undo an edit |
| t | Try the basin without keeping it |
| Enter | Keep the basin under a title, and start it |
| Escape, q | Leave or quit, asking first if there are edits |

A basin has one beetle and one leaf, which can't be painted over, and at most four flowers, A to D.
A flower has one to five creases, each taking 1 or 2 turns if it's thin, or 3 to 5 if it's thick. A
side may repeat only straight after itself. An edit that breaks a rule is refused.

A trial, which `t` starts, plays like any other crossing, but it's only practice. Escape or `e` takes
you back to the workshop at any turn, and so does Enter at the leaf.

A basin needs a par before it can be tried, kept or played. If the game finds no way across, or its
search isn't big enough to tell, it says so. Fewer flowers, thinner paper or fewer stones make the
search smaller.

Each basin that you keep is a text file, `basins/TITLE.txt` in the game's folder, so you can swap
basins with other players. Save this one as `basins/Side Step.txt`, without the indent, and it's
listed after the fifteen the next time that you press `b`.

    %%.......%%
    %.........%
    @#A...#....
    %.....B....
    %..........
    %.........%
    %%....>..%%

    A thin W1 E1
    B thick N3 S3

The map has seven rows of eleven squares, in the workshop's symbols, with a letter for each flower.
After a blank line, each flower has a line with its paper and its creases from the top down.

NOTES.md has the finer rules, such as the order of a turn, and the limits on titles and on Escape.

## What's proved
The compiler proves these for any basin and any flowers, on every turn that doesn't overflow a
number. They're about what the game works out once it's given a move or an edit.

**A turn follows the rules.**
- Until the crossing is over, the beetle can wait, or walk onto a stone, a saucer, the leaf or paper.
  Tipping a flower also takes two squares of clear water. Any other move changes nothing.
- A dry flower doesn't change until the beetle walks onto its saucer. It then lands two squares
  beyond, fully folded, and has its first wet turn.
- Every flower afloat soaks, then each gets one chance to open, oldest first, and last the waterlogged
  ones sink. Each floats for just as long as its paper lasts, and thick paper is slower and lasts
  longer than thin.
- Only a flower's top crease counts down, by one a turn. It opens exactly if it has reached 0, it
  lands on water, and any flower there has room to move.
- A flower moves only when a petal opens onto it, and then by one square, that petal's way. Paper is
  never on other paper, or out of the water.
- The beetle stays where it stepped, or rides with its flower. It only gets wet by ending its move on
  a flower that had one turn left.

**Undo loses nothing.** It takes back each move or restart in the current basin exactly, the latest
first, and each edit in the workshop. Asking for a hint leaves the crossing's turns alone.

**Pars and hints are true.** A player's basin that's started can be crossed in its par, and no faster,
and one that's refused for having no way across has none. Unless it's too hard to tell, a hint gives
the real distance to the leaf, or the fewest turns to undo when there's no way across.

**Bests only get better.** A move changes a best only by reaching the leaf in fewer turns, or for the
first time, outside a trial. A save picks the better of the saved best and this sitting's, and fails
if the file is found to be damaged. Only saving the bests and keeping a basin write files.

**Your basins are safe.**
- A basin in the workshop, or read from a file, keeps the workshop's rules, and the check of those
  rules refuses no basin that keeps them.
- Keeping a basin saves over no file but the one that the game says you agreed to replace, and only
  if a last look finds that version. It closes the workshop only if the save reports success.
- Picking or keeping a player's basin changes no best, and a refusal leaves the crossing as it was.
- A trial starts from the workshop's basin as it stands. Playing it writes no file, and leaves the
  edits, the waiting crossing and the bests as they were.

## What's only tested
**The screen and the keys** are only tested, apart from what a trial's keys leave alone. That includes
the numbers that are drawn, the news, the dialogs and questions, what each edit does, the move that a
hint names, and Escape. Tests play each of the fifteen by its keys, and compare the screen after every
key with a plain model that shares no code with the game.

**Reading a basin's text, and laying it out as a pond,** are only tested. So the proofs rely on tests
to show that the basin that's played is the one that you drew. That each crease suits its paper, and
that a petal has no gaps or repeats, is checked every time that a basin is laid out.

**The game's numbers** are only tested: the pars of the fifteen, that thin paper lasts 9 turns and
thick 20, and that the search is big enough and quick enough.

**The files** are otherwise only tested. That includes when a save happens, telling a damaged file,
which basin a best belongs to, and which basin the game opens on. For a basin that's replaced, it
includes asking you first, telling versions apart, keeping other windows out, and renaming the file if
its title changes case. These tests use a simulated disk with power cuts and several windows at once,
and a script gives the built game 200 basins, a pipe, a link and a huge file. Every save also checks
that what it's about to write can be read back.

To run the proofs and the tests:

    stet prove
    stet test --scripts
