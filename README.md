# The Wrong Head

An assembly puzzle about sorting mixed fossil bones into skeletons, played a line at a time in a
terminal. A museum has mounted several beasts from one jumbled crate. Every bone fits its socket,
but at least one beast wears the wrong head.

    stet build
    tmp/main                       # a random puzzle with three beasts
    tmp/main --beasts 6 --seed 5   # from 3 to 6 beasts; a seed repeats a puzzle

Here is one of the skeletons from `tmp/main --seed 5`:

    C Cragoceras                       length  stain  implied body size
      spine 1                          177 cm  red    412-478 cm
      ├─(ball) neck 5                   70 cm  black  ?
      │   └─(ball) spiny skull 9        52 cm  black  274-325 cm
      ├─(ball) arm 10                   85 cm  red    448-531 cm
      │   └─(peg) claw 14               56 cm  red    ?
      ├─(ball) leg 17                  141 cm  black  ?
      │   └─(saddle) foot 21            75 cm  black  ?
      └─(saddle) tail 24               125 cm  red    338-390 cm
      ✗ Spiny skull 9 and arm 10 imply animals of different sizes. The 52 cm
        skull, as 16-19% of the body, makes that at most 325 cm, but the 85 cm
        arm, as 16-19% of the body, makes that at least 448 cm.

## How to play
The skeletons stand in the museum's hall. Each stand has a letter and a species' name, and each bone has
a number. The field notes give some of each species' proportions, so a bone's length implies a body size.

Move bones until every skeleton passes. A skeleton passes when all of these are true:
- It has all eight parts.
- One body size agrees with all its bones. Sizes are whole centimeters, and a range includes both ends.
- Its stains come from one layer of the quarry, or from two that touch.
- Nothing in it goes against the field notes.

Any arrangement that passes wins, even if two tails aren't on their true owners. Each skull has only one
possible owner, though. A head is wrong when it's on the wrong stand, even on its own neck and spine, and
spines can be moved like any other bone. A skeleton can pass while it wears a bone that another needs.

A limb is a bone with all that hangs from it. Bones that you take off wait on the bench.

| Type | To |
|-|-|
| `swap 7 9` | exchange two limbs |
| `swap 10 11 alone` | exchange just those two bones |
| `detach 4` | put a limb on the bench |
| `detach 4 alone` | put just that bone there, and drop what hung from it |
| `attach 4 to B`, `attach 7 to 4` | put a limb on a skeleton, or on a bone |
| `undo` | take back a move |
| `measure skull` | see the size that each skull would imply on each species |
| `look`, `look A`, `notes` | see the skeletons or the field notes again |
| `help` | see the rules and every command |
| `quit` | end the game at once |

Nothing is saved, and `quit` doesn't ask first. A seed brings back only the start of its puzzle.

### The sheet
A pair is a bone and a skeleton, such as `9 C`. You have a sheet on which to strike the pairs that you
think are impossible.

| Type | To |
|-|-|
| `sheet` | see the letters that each bone has left, with a dot for a pair that's struck |
| `strike 9 C`, `unstrike 9 C` | strike a pair, rightly or wrongly, or restore it |
| `mount` | make the hall follow your sheet, right or wrong, in one move |

`mount` places each bone for itself, without its limb:
- A bone with one letter left goes on that skeleton. If two such bones fit one place, the one that's
  already there keeps it, or else the lower number gets it.
- A bone with several letters stays on its skeleton, unless you've struck that pair or a bone with just
  that letter takes its place.
- Every other bone ends up loose on the bench, so a limb that you left there comes apart.
- A bone also goes to the bench if it has nothing to hang from, or doesn't fit what would hold it. It
  then takes no other bone's place.

`mount` benches these bones, and the loser of a tie, without refusing or saying why. So mounting a
finished sheet may not win, and you may have to attach the last bones yourself.

### When you're stuck
A pair is ruled out when no winning arrangement has that bone on that skeleton. The game rules pairs out
in rounds, each of which builds on the earlier ones.

| Type | To |
|-|-|
| `why 9 C` | learn why a pair is ruled out, or that the evidence allows it |
| `hint` | have the next pair struck and explained |
| `hint all` | have the rest of that pair's round struck |
| `peek` | see an old photograph, which gives the true owner of one misplaced bone |

Before it strikes anything, a hint takes back any strike that the evidence doesn't call for, even one
that follows a photograph. When nothing more can be ruled out, it says so and shows the photograph. A
photograph may name a bone that could stay where it is.

The ending says how many moves you made, and how many times you asked for help with these four commands.

## What's proved
Puzzles:
- Every puzzle that's made can be won, from any position that play has reached, by detaching and
  attaching bones. Every field note is true of the beast's own bones.
- The evidence leaves each skull exactly one possible owner. Moves and undo never change the evidence.
- A puzzle begins with every bone mounted.

Moves:
- Every bone is always in exactly one place. No socket or stand holds two bones, or one that doesn't
  fit it.
- A detach, attach or swap is accepted exactly when it changes something, and every bone that it moves
  fits a place that's free. A swap also needs two bones of one part. Each move puts the bones where
  the table above says, moves no others, and adds one to the count of moves.
- `mount` puts every bone where the rules above say, and adds one to the count of moves. It's refused
  exactly when that would change nothing. Where each bone goes depends only on your sheet and the hall,
  and never on the answer.
- After a `mount`, no bone is on a skeleton that's struck for it. It never puts a bone that has several
  letters on a skeleton that it wasn't on.
- Undo brings back the hall and the count of moves from before the last move. Only a move or an undo
  changes either of them. A line that's refused changes nothing.

Verdicts:
- A skeleton passes exactly when it's whole, one body size agrees with all its measurements, its
  stains are close enough, and the notes allow its bones. The sizes that are found for it are just
  those that agree with all its bones.
- Every bone that's blamed is in that skeleton. No size suits two that are blamed for their sizes. Two
  that are blamed for their stains are its highest and lowest, in layers that don't touch. One that's
  blamed for a note does go against it. The parts that are called missing are just those that are.
- Whenever no one size suits a skeleton's bones, even with parts missing, two of them are blamed. They
  come with their own lengths and proportions, and the first implies the smaller animal.
- The ending comes exactly when every skeleton passes and no bone is left over. Nobody reaches it with
  a wrong head. No line ends the game in any other way but `quit`.

The sheet, reasons and hints:
- `why` and `hint` find a pair ruled out exactly when no winning arrangement has it.
- Every reason is true. A note that's quoted is in the notes, and the bone goes against it. A bone
  without a partner has every bone of that part accounted for, by a real clash of sizes (with the right
  ranges), stains or joints, or as ruled out. When a skeleton is said to need a bone, every other bone of
  that part is named. When a bone is said to have nowhere else to go, every other skeleton is.
- In the reasons that are worked out for a puzzle, each rests only on pairs that were ruled out in an
  earlier round, so they never lead in a circle. That `why` and `hint` quote those same reasons every
  time is only tested.
- `strike` and `unstrike` change just that pair. A hint strikes only pairs that are ruled out, unstrikes
  only those that aren't, and changes the sheet unless it's already exactly right. No other line changes
  the sheet.
- Each accepted `why`, `hint`, `hint all` and `peek` adds one to the count of requests for help, and no
  other line changes it. That count affects no move, and the sheet affects no move but `mount`. Neither
  affects whether a hall wins.

That a puzzle begins with a wrong head, and so isn't already won, is checked each time that one is made.

The proofs begin once a line has been read as a command, and stop before anything is put into words.
They're about puzzles and answers that do get made, and don't rule out a crash or a long wait while a
puzzle is made, reasoned about or printed. The claims state the rules for joints, notes and sizes in
their own terms, apart from the code. They take the order of the layers from its table, and by a size
they mean a whole number of centimeters.

## What's only tested
- That a puzzle and its reasons do get made, and promptly. Only a sample of the seeds is tried.
- Which command a line is read as, and that main passes on each line and prints each answer.
- All that's printed. The tests read generated puzzles of every size back from the screen, and check
  that each note, joint, length and stain is there. From those alone they work out each implied size,
  verdict and `measure` table again, find that each skull has one owner, and win the game.
- Which round a pair is in, which of its true reasons is given, and which pairs a hint picks. A model
  works these out again from the screen, along with the words of every answer to `why`.
- That a second `mount` is refused, and that mounting a sheet with just the true owners wins. A model
  also works out each bone's place again, from the printed hall and sheet.
- That moves and strikes don't change which reason is given.
- The rows of the sheet, and the ending's last line.
- The photographs, and that following them wins. The reasons that are given for a refusal.
- The exit codes, and the width of the lines.
- Which notes a puzzle begins with, that a later one rules out a real rival, and that they stop once
  the skulls are settled.
- Where the spines begin, that the first screen blames a wrong head for its size, and that the two
  bones blamed for their sizes are the furthest apart.
- That distant stains and broken notes are still named when a skeleton has some other fault.
