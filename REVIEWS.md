# Reviews

## 2027-01-08, a second look (82f45e6)
No bug was found. This review looked where the one below didn't, and that one's four points still stand.

### For the owner to decide
Each of these follows the tickets and NOTES.md, but could mislead a player.

1. **`hint` takes back strikes that follow its own photograph.** With `--seed 10`, three `hint all` finish
   the sheet, and `hint` then shows neck 4 in A. Type `strike 4 B` and `strike 4 C`, so that `mount` will
   put it there. The next two hints unstrike both ("The evidence allows neck 4 on B"), and each counts as
   help. Should a hint leave alone the strikes that a photograph has justified?
2. **Some large puzzles begin with every skull on its own neck and spine.** With `--beasts 5 --seed 29`,
   a head is wrong only because its body is on the wrong stand. The first screen says "Spine 5 and spiny
   skull 15 imply animals of different sizes", though both are E's, and clash only by B's proportions.
   Of seeds 0 to 999, 69 begin so with five beasts, 45 with six, and none with three or four. A skull's
   owner is the stand's species, so the rule holds. Should a head also have to be on another's body?
3. **A photograph can send the player to take apart a skeleton that passes.** With `--seed 7`, A passes at
   the start, and `why 10 A` says that the evidence allows arm 10 there. Yet `peek` shows arm 10 in C,
   with no word that it could stay. Should it prefer a bone that has to move?

### What was tried
All of it ran on the built program. The model was written for this review, and reads only the screen.
- 1,600 games, 400 of each size, with 439,000 lines of `swap`, `detach`, `attach`, `undo`, strikes, hints,
  `peek`, `measure` and `look`, each played to a win. The model matched every refusal, outline, bench,
  verdict, table and ending, and the pairs that each hint picked. Its own search agreed with each finished
  sheet, including those with six beasts.
- The same games on the build from before `mount`, which printed the same bytes. Without their sheets and
  hints, they also matched the build from before the sheet, whose `hint` is today's `peek`.
- All 1,000,000 puzzles that can be picked when no option is given, 50,000 each with four and five beasts,
  and 100,000 with six, each with a hint. None crashed, took over 0.7 s or printed a line over 80 columns.
- 4,000 puzzles won by following the photographs alone. In 1,000 openings, a wrong head was always blamed
  for its size, and with three or four beasts no spine began on a stand that it's ruled out of.
- A real terminal, with erasing, an arrow key, a resize, stop and continue, Ctrl-C, Ctrl-D in mid-line and
  non-blocking input. Closed input and output, a last line with no newline, and replaying a random seed.
- Near misses for commands and options, and 100,000 moves that were then all undone (about 50 MB).

## 2027-01-08, after `mount` (f20b3d0)
No bug was found.

### For the owner to decide
The program does these on purpose, but each could cost a player something.

1. **`mount` benches a bone that doesn't fit, and doesn't say why.** With `--seed 5`, type `hint all`
   twice and then `mount`. Skull 9 has only A left, and the ticket says that it goes there. It lands on
   the bench, since its joint doesn't fit neck 6, and skull 8 stays on A. A second `mount` says only
   "That wouldn't change anything." This is NOTES.md's open question, and it's common. With nothing but
   `hint all` typed, some stage of the sheet benches a misfit in 229 of 1,000 puzzles with three or four
   beasts, and in 645 of 1,000 with five or six. No finished sheet did. Should `mount` name such bones?
2. **Two bones with just the same letter are settled as silently.** With `--seed 5`, strike 7 A, 7 B,
   9 A and 9 B. `mount` leaves skull 9 on C and benches skull 7, with no word of the conflict.
3. **Mounting a finished sheet seldom wins a large puzzle, and can bench a skull whose owner is known.**
   With `--seed 10`, three `hint all` finish the sheet. `mount` then benches skull 9, which has only A
   left, because every neck has several letters and A is left with none. That's as the ticket says. Of
   150 finished sheets of each size, `mount` won 100 with three beasts, 39 with four, 2 with five and
   2 with six.
4. **Nothing is saved.** `quit` or the end of input drops the hall and the sheet without asking. The seed
   brings back only the opening.

### What was tried
All of it ran on the built program. The model was written for this review, and reads only the screen.
- The ticket's eight cases.
- 240 games of random moves, strikes and undos, of every size, with about 9,000 mounts. Each refusal,
  hall, sheet, pass mark and choice of skeletons to print matched the model.
- 310 finished sheets with three to five beasts, against a separate search for winning halls. They struck
  just the pairs that no such hall has, and left each skull one owner.
- `why` for every pair of 160 puzzles, between moves, strikes and mounts. Each answer agreed with the
  finished sheet, its ranges were right, and no reasons led in a circle.
- 55,000 puzzles, including the lowest and highest seeds, each with every `measure` table and a hint.
  None crashed, took over 0.25 s or printed a line over 80 columns.
- Capitals, tabs, CRLF, NUL, bad UTF-8, huge numbers, extra words, a 50 MB line, wrong options, a folder
  as input, a full disk, playing through pipes, and piping the game into itself.
