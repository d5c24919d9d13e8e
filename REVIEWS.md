# Reviews

## 2027-01-08, after `mount` (f20b3d0)
No bug was found.

### For the owner to decide
The program does these on purpose, but each could cost a player something.

1. **`mount` benches a bone that doesn't fit, and doesn't say why.** With `--seed 5`, type `hint all`
   twice and then `mount`. Skull 9 has only A left, and the ticket says that it goes there. It lands on
   the bench, since its joint doesn't fit neck 6, and skull 8 stays on A. A second `mount` says only
   "That wouldn't change anything." This is NOTES.md's open question, and it's common. With nothing but
   `hint all` typed, some stage of the sheet benches a misfit in 229 of 1,000 puzzles with three or four
   beasts, and in 645 of 1,000 with five or six. No finished sheet did. Should `mount` name such bones?
2. **Two bones with just the same letter are settled as silently.** With `--seed 5`, strike 7 A, 7 B,
   9 A and 9 B. `mount` leaves skull 9 on C and benches skull 7, with no word of the conflict.
3. **Mounting a finished sheet seldom wins a large puzzle, and can bench a skull whose owner is known.**
   With `--seed 10`, three `hint all` finish the sheet. `mount` then benches skull 9, which has only A
   left, because every neck has several letters and A is left with none. That's as the ticket says. Of
   150 finished sheets of each size, `mount` won 100 with three beasts, 39 with four, 2 with five and
   2 with six.
4. **Nothing is saved.** `quit` or the end of input drops the hall and the sheet without asking. The seed
   brings back only the opening.

### What was tried
All of it ran on the built program. The model was written for this review, and reads only the screen.
- The ticket's eight cases.
- 240 games of random moves, strikes and undos, of every size, with about 9,000 mounts. Each refusal,
  hall, sheet, pass mark and choice of skeletons to print matched the model.
- 310 finished sheets with three to five beasts, against a separate search for winning halls. They struck
  just the pairs that no such hall has, and left each skull one owner.
- `why` for every pair of 160 puzzles, between moves, strikes and mounts. Each answer agreed with the
  finished sheet, its ranges were right, and no reasons led in a circle.
- 55,000 puzzles, including the lowest and highest seeds, each with every `measure` table and a hint.
  None crashed, took over 0.25 s or printed a line over 80 columns.
- Capitals, tabs, CRLF, NUL, bad UTF-8, huge numbers, extra words, a 50 MB line, wrong options, a folder
  as input, a full disk, playing through pipes, and piping the game into itself.
