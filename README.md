# Paper Lily Crossing

A puzzle for the terminal. A beetle is stranded in a garden basin. Tip folded paper flowers off
their saucers, and time them so that their opening petals shove each other into a bridge, or a
ferry, before they sink. There are fifteen basins.

    stet build
    tmp/main

It needs a window of at least 80 by 24 with Unicode, and looks best in full color.

| Key | What it does |
|-|-|
| Arrows, or w a s d | Walk one square |
| Space | Wait a turn |
| u or Backspace | Undo a turn |
| r | Restart the basin |
| h | Hint: the next move, or how many turns to undo |
| Enter | Go on, once you're across |
| b | Pick any basin, and see your best crossings |
| ? | Show the rules |
| q | Quit |

## How to play
Reach the leaf ★ over stones, saucers and paper. Walking into a saucer tips its flower two squares
beyond it. Each flower has a card:

    A  thin  lasts 9
       ←2 ↑1 ↓1 →1

That lists its creases from the top down. This flower opens a petal to the west after two wet turns,
then one to the north a turn later, and so on. An arrow that's repeated makes a longer petal. A
crease at 0 is waiting for room. Par is the fewest turns that a basin can be crossed in.

To cross the first basin, press → twice, Space twice, and → seven times.

## What's proved
These hold for any basin and any flowers, on every turn that doesn't overflow a number.
- A turn opens at most one crease of a flower, always the top one, and never before it has had its
  wet turns.
- When a flower gets its chance to open, a soaked crease opens exactly if it lands on water and any
  flower there has room to move. That flower moves one square, and no other does. Otherwise nothing
  changes.
- Paper is never on other paper, or out of the water.
- A flower floats for just as many turns as its paper lasts, and thick paper lasts longer than thin.
- A dry flower doesn't change until the beetle walks onto its saucer.
- The beetle only gets wet by ending its move on a flower that had one turn left.
- A move that's refused changes nothing, and undoing a move puts the pond back as it was.

## What's only tested or checked
That every flower gets its chance to open in every turn, oldest first, and that the numbers shown
count down rightly, are tested against a plain model. Tests also cover the launch of a tipped flower,
that every basin can be crossed in its par and no faster, the hints, the keys and the screen.

That a thick crease takes 3 to 5 turns, a thin one 1 or 2, and a petal has no gaps, is checked as
each basin is loaded.
