# The Wrong Head

The Wrong Head is a puzzle about sorting mixed fossil bones into skeletons. You play it a line at a time
in a terminal. A museum has mounted several invented beasts from one jumbled crate. Every bone fits its
socket, but at least one beast wears the wrong head, and your job is to put the skeletons right.

Run `stet build` to build it, and then `tmp/main` to play a random puzzle with three beasts. `--beasts N`
chooses from 3 to 6 beasts, and `--seed N` plays the same puzzle every time.

## A short game
Run `tmp/main --seed 2`. It prints the field notes and three skeletons. C passes, but A and B don't.
Here is A:

    A Arctotherium                     length  stain  implied body size
      spine 1                          237 cm  ochre  527-607 cm
      ├─(saddle) neck 5                101 cm  red    ?
      │   └─(hinge) beaked skull 7      91 cm  red    434-505 cm
      ├─(hinge) arm 10                  74 cm  ochre  ?
      │   └─(saddle) claw 15            43 cm  ochre  ?
      ├─(peg) leg 17                   191 cm  red    ?
      │   └─(saddle) foot 21            71 cm  ochre  474-591 cm
      └─(saddle) tail 24               172 cm  red    555-637 cm
      ✗ Beaked skull 7 and tail 24 imply animals of different sizes. The 91 cm
        skull, as 18-21% of the body, makes that at most 505 cm, but the 172 cm
        tail, as 27-31% of the body, makes that at least 555 cm.

Type `measure skull` to try each skull on each species:

    The body size that each skull implies, in cm. A ? allows any size, and "no"
    goes against the notes.
    #  on   cm  stain  joint  as A     as B     as C
    7  A    91  red    hinge  434-505  414-478  536-650
    8  C    63  ochre  ball   300-350  287-331  371-450
    9  B   113  ochre  hinge  539-627  514-594  665-807

Only skull 9 is large enough for A. Type `why 7 A` to check that skull 7 can't stay:

    Beaked skull 7 is ruled out of A. No spine can partner it there:
      * Spine 1 implies 527-607 cm, but beaked skull 7 implies 434-505 cm.
      * Spine 2 is already ruled out of A.
      * Spine 3 implies 360-415 cm, but beaked skull 7 implies 434-505 cm.

Type `swap 7 9` to exchange the two skulls. The game prints A and B again, and you've won:

    Skeletons:  A ✓   B ✓   C ✓

    Every skeleton passes, and every beast has its own head.
      The Arctotherium was domed.
      The Bathyceras was beaked.
      The Cyclognathus was frilled.
    You restored the hall in 1 move.
    You asked for help 1 time.

## How to play
The skeletons stand in the museum's hall. Each stand has a letter and a species' name, and each bone has
a number. The field notes give some of each species' proportions, so a bone's length implies a body size.

Move bones until every skeleton passes. A skeleton passes when all of these are true:
- It has all eight parts.
- One body size agrees with all its bones. Sizes are whole centimeters, and a range includes both ends.
- Its stains come from one layer of the quarry, or from two that touch.
- Nothing in it goes against the field notes.

Any arrangement that passes wins, even if two tails aren't on their true owners. Each skull has only one
possible owner, though. A head is wrong when it's on the wrong stand, even on its own neck and spine, and
spines can be moved like any other bone. A skeleton can pass while it wears a bone that another needs.

A limb is a bone with all that hangs from it. Bones that you take off wait on the bench.

| Type | To |
|-|-|
| `swap 7 9` | exchange two limbs |
| `swap 10 11 alone` | exchange just those two bones |
| `detach 4` | put a limb on the bench |
| `detach 4 alone` | put just that bone there, and drop what hung from it |
| `attach 4 to B`, `attach 7 to 4` | put a limb on a skeleton, or on a bone |
| `undo` | take back a move |
| `measure skull` | see the size that each skull would imply on each species |
| `look`, `look A`, `notes` | see the skeletons or the field notes again |
| `help` | see the rules and every command |
| `quit` | end the game at once |

Nothing is saved, and `quit` doesn't ask first. A seed brings back only the start of its puzzle.

### The sheet
A pair is a bone and a skeleton, such as `9 C`. You have a sheet on which to strike the pairs that you
think are impossible.

| Type | To |
|-|-|
| `sheet` | see the letters that each bone has left, with a dot for a pair that's struck |
| `strike 9 C`, `unstrike 9 C` | strike a pair, rightly or wrongly, or restore it |
| `mount` | make the hall follow your sheet, right or wrong, in one move |

`mount` places each bone for itself, without its limb:
- A bone with one letter left goes on that skeleton. If two such bones fit one place, the one that's
  already there keeps it, or else the lower number gets it.
- A bone with several letters stays on its skeleton, unless you've struck that pair or a bone with just
  that letter takes its place.
- Every other bone ends up loose on the bench, so a limb that you left there comes apart.
- A bone also goes to the bench if it has nothing to hang from, or doesn't fit what would hold it. It
  then takes no other bone's place.

`mount` benches these bones, and the loser of a tie, without refusing or saying why. So mounting a
finished sheet may not win, and you may have to attach the last bones yourself.

### When you're stuck
A pair is ruled out when no winning arrangement has that bone on that skeleton. The game rules pairs out
in rounds, each of which builds on the earlier ones.

| Type | To |
|-|-|
| `why 9 C` | learn why a pair is ruled out, or that the evidence allows it |
| `hint` | have the next pair struck and explained |
| `hint all` | have the rest of that pair's round struck |
| `peek` | see an old photograph, which gives the true owner of one misplaced bone |

Before it strikes anything, a hint takes back any strike that the evidence doesn't call for, even one
that follows a photograph. When nothing more can be ruled out, it says so and shows the photograph. A
photograph may name a bone that could stay where it is.

The ending says how many moves you made, and how many times you asked for help with these four commands.

## What's proved
`stet prove` checks these for every puzzle and every command.

Puzzles:
- A puzzle begins with every bone mounted, and every field note is true of the beast's own bones.
- The evidence leaves each skull exactly one possible owner, and play never changes the evidence.
- From any position that play has reached, you can win by detaching and attaching bones.

Moves:
- Every bone is always in exactly one place. No socket or stand holds two bones, or one that doesn't fit.
- A detach, attach or swap is accepted exactly when it changes something, and every bone that it moves
  fits a free place. A swap also needs two bones of one part.
- Each move, including `mount`, puts the bones where this page says, moves no others, and counts once.
- `mount` is refused exactly when it would change nothing. It goes only by your sheet and the hall.
- `mount` leaves no bone on a skeleton that's struck for it, and puts none that has several letters on a
  new skeleton.
- `undo` brings back the hall and the count of moves. Only a move or an undo changes either.
- A line that's refused changes nothing.

Verdicts and winning:
- A skeleton passes exactly when it meets the four conditions above. The sizes that are found for it are
  just those that agree with all its bones.
- Whenever no one size suits a skeleton, even with parts missing, two of its bones are blamed. No size
  suits both, the first implies the smaller animal, and their lengths and proportions are their own.
- Two bones that are blamed for their stains are that skeleton's highest and lowest, in layers that don't
  touch.
- A bone that's blamed for a note is in that skeleton, and goes against the note.
- The parts that are called missing are just those that are.
- You win exactly when every skeleton passes and no bone is left over, and never with a wrong head. The
  only other line that ends the game is `quit`.

The sheet, reasons and hints:
- `why` and `hint` find a pair ruled out exactly when no winning arrangement has it.
- Every reason is true, with the right notes, ranges, stains and joints. One that goes through the bones
  of a part, or the other skeletons, leaves none out.
- Among the reasons that are worked out for a puzzle, each rests only on earlier rounds, so they never
  lead in a circle.
- A hint strikes only pairs that are ruled out, and restores only those that aren't. It changes the sheet
  unless that's already exactly right.
- `strike` and `unstrike` change just their own pair. Only they and hints change the sheet.
- Each accepted `why`, `hint`, `hint all` and `peek` counts as one request for help, and nothing else does.
- That count affects no move, and the sheet affects only `mount`. Neither affects whether a hall wins.

The proofs have these limits:
- They begin once a line has been read as a command, and stop before anything is put into words.
- They don't rule out a crash or a long wait while a puzzle is made, reasoned about or printed.
- They take the order of the layers from the code's own table, and a size is a whole number of centimeters.
- That a puzzle begins with a wrong head, and so isn't already won, is checked each time that one is made.

## What's only tested
`stet test --scripts` checks these on examples and on a sample of the seeds.

Puzzles:
- A puzzle and its reasons do get made, and promptly. A seed makes the same puzzle that it always has.
- The notes begin as NOTES.md says. Each later note rules out a real rival owner for a skull, and they stop
  once the skulls are settled.
- The spines begin where NOTES.md says, and the first screen blames a wrong head for its size.

Commands and the screen:
- Each line is read as the right command, and its answer is printed. That includes the words of each
  refusal, the rows of the sheet and the ending.
- Every note, joint, length and stain is on the screen. From those alone, the tests work out each implied
  size, verdict and `measure` table, find that each skull has one owner, and win.
- The two bones that are blamed for their sizes are the furthest apart. Distant stains and broken notes are
  still named when a skeleton has some other fault.
- Every line fits in 80 columns, and the exit codes are as NOTES.md says.

The sheet, reasons and hints:
- Each pair is in the right round, and gets the right one of its true reasons, in the right words.
- `why` and `hint` quote the same reasons every time, whatever was moved or struck.
- A hint picks the right pairs. A photograph is true, and following the photographs wins.
- A second `mount` is refused, and mounting a sheet with just the true owners wins.

## Finding your way in the source
| Where in src/ | What's there |
|-|-|
| anatomy, sizes, notes, verdict | Bones, the evidence, and whether one skeleton passes |
| hall, moves, mounting | Where the bones are, and how they move |
| pairs, arrangements, search | What it takes to win, and the search for a way to |
| dig, puzzle | How a seed becomes a puzzle |
| reasons, rounds, hints | Why pairs are ruled out, and what a hint or a photograph picks |
| main, command, game | Reading each line, and the state of the game |
| explain, guide, notebook, outline, refusals, sheet, wording | Putting things into words |
| models/ | Slow models for the tests, which read only the screen |
| support/ | The tests' samples, and their helpers for playing |

A module's tests are in its .tests file, and its longer proofs are in its _proof.stet file. A `spec fn`
states a rule for the claims, and never runs. It's kept apart from the code that it checks, as the models
are, so that one slip can't change both. NOTES.md has the rules that must always hold.
