# Paper Lily Crossing

A puzzle for the terminal. A beetle is stranded in a garden basin. Tip folded paper flowers off
their saucers, and time them so that their opening petals shove each other into a bridge, or a
ferry, before they sink. There are fifteen basins.

    stet build
    tmp/main

It needs a window of at least 80 by 24 with Unicode, and looks best in full color.

| Key | What it does |
|-|-|
| Arrows, or w a s d | Walk one square |
| Space | Wait a turn |
| u or Backspace | Undo a turn, or at turn 0 a restart |
| r | Restart the basin |
| h | Hint: the next move, or how many turns to undo |
| Enter | Go on, once you're across |
| b | Pick any basin, and see your best crossings |
| ? | Show the rules |
| q | Quit |

## How to play
Reach the leaf ★ over stones, saucers and paper. Walking into a saucer tips its flower two squares
beyond it. Each flower has a card:

    A  thin  lasts 9
       ←2 ↑1 ↓1 →1

That lists its creases from the top down. This flower opens a petal to the west after two wet turns,
then one to the north a turn later, and so on. An arrow that's repeated makes a longer petal. A
crease at 0 is waiting for room. Par is the fewest turns that a basin can be crossed in.

To cross the first basin, press → twice, Space twice, and → seven times.

## What's proved
These hold for any basin and any flowers, on every turn that doesn't overflow a number. The proofs
begin at the move that the game is given, and end at the state of the pond.

**The beetle's move**
- Until the crossing is over, the beetle can wait, or walk onto a stone, a saucer, the leaf or paper.
  Tipping a flower also takes two squares of clear water. Any other move is refused, and changes
  nothing.
- A dry flower doesn't change until the beetle walks onto its saucer. Then that flower, and no other,
  lands two squares beyond, fully folded, and has its first wet turn.
- The beetle ends the turn where it stepped, or in the same place on a flower that has been pushed.
  It only gets wet by ending its move on a flower that had one turn left.
- Undoing a move puts the pond back as it was, and asking for a hint leaves it alone.

**The water's turn**
- Every flower soaks, then each gets one chance to open, oldest first, and last the waterlogged ones
  sink. Nothing else happens to them.
- Only a flower's top crease can open. Its number starts at its full count of wet turns, and goes
  down by one a turn, as far as 0. The numbers under it don't change.
- At its chance, a crease opens exactly if its number has reached 0, it lands on water, and any
  flower there has room to move. Otherwise it waits, and gets its chance again in the next turn.
- A flower moves only when another's petal opens onto it, and then by one square, that petal's way.
- Paper is never on other paper, or out of the water.
- A flower floats for just as many turns as its paper lasts. Thick paper lasts longer than thin, and
  each of its creases takes longer.

## What's only tested or checked
Nothing about the screen or the keys is proved, including that a crease's number is the one drawn.
Tests play every basin by its keys, along its shortest route and astray from it. After each key they
compare the flowers, the beetle, the labels, the cards and the line of news with a plain model that
shares no code with the game. Another test compares the rules with that model on random basins.

One test visits every position that a player can reach, and checks that each soaking crease's number
is on the map, unless it points beyond the rim. Others check that paper and text don't vanish into
their backgrounds on a terminal with only 16 or 256 colors.

Also only tested are reading a basin's plan, that thin paper lasts 9 turns and thick 20, that every
basin can be crossed in its par and no faster, the hints, restarting, the scores and the dialogs.

That a thick crease takes 3 to 5 turns, a thin one 1 or 2, and a petal has no gaps or repeats, is
checked as each basin is loaded. The proofs rely on that check.
