# The Wrong Head

An assembly puzzle about sorting mixed fossil bones into skeletons, played a line at a time in a
terminal. A museum has mounted several beasts from one jumbled crate. Every bone fits its socket,
but at least one beast wears the wrong head.

    stet build
    tmp/main                       # a random puzzle with three beasts
    tmp/main --beasts 6 --seed 5   # from 3 to 6 beasts; a seed repeats a puzzle

Here is one of the skeletons from `tmp/main --seed 5`:

    C Cragoceras                       length  stain  implied body size
      spine 1                          177 cm  red    412-478 cm
      ├─(ball) neck 5                   70 cm  black  ?
      │   └─(ball) spiny skull 9        52 cm  black  274-325 cm
      ├─(ball) arm 10                   85 cm  red    448-531 cm
      │   └─(peg) claw 14               56 cm  red    ?
      ├─(ball) leg 17                  141 cm  black  ?
      │   └─(saddle) foot 21            75 cm  black  ?
      └─(saddle) tail 24               125 cm  red    338-390 cm
      ✗ Spiny skull 9 and arm 10 imply animals of different sizes. The 52 cm
        skull, as 16-19% of the body, makes that at most 325 cm, but the 85 cm
        arm, as 16-19% of the body, makes that at least 448 cm.

## How to play
Move bones until every skeleton passes. One passes when it has all eight parts, one body size agrees
with all its bones, its stains come from one layer or two that touch, and nothing in it goes against
the field notes. A skeleton can pass while it wears a bone that another one needs.

| Type | To |
|-|-|
| `swap 7 9` | exchange two limbs. A limb is a bone with all that hangs from it |
| `swap 10 11 alone` | exchange just those two bones |
| `detach 4`, `detach 4 alone` | put a limb on the bench, or put the bone there and drop what hung from it |
| `attach 4 to B`, `attach 7 to 4` | put a limb on a skeleton, or on a bone |
| `measure skull` | see the size that each skull would imply on each species |
| `look`, `look A`, `notes` | see the skeletons or the field notes again |
| `undo`, `hint`, `help`, `quit` | |

## What's proved
- Every bone is always in exactly one place. No socket or stand holds two bones, or one that doesn't
  fit it. A detach, attach or swap that's refused leaves every bone where it was.
- A skeleton passes exactly when it's whole, one body size agrees with all its measurements, its
  stains are close enough, and the notes allow its bones.
- When two bones are blamed for their sizes, both are in that skeleton, and no size suits them both.
- In every puzzle that's made, the evidence leaves each skull at most one possible owner. So nobody
  can win with a wrong head. Nor can they with a bone left over.

That a puzzle begins with a wrong head is checked each time that one is made.

## What's only tested
- That a puzzle is made for every seed, that it begins with every bone mounted, and that it can be won.
- Which bones a swap or a lone detach moves, and that undo puts them back.
- Reading commands, and all that's printed, including that the outlines show each bone once.
