# Notes

## Rules that must always hold
1. No move loses a bone or copies one. A socket never holds two bones, or one whose joint doesn't fit.
2. A move that fits is accepted, and a line that's refused changes nothing.
3. A skeleton passes only when one body size agrees with all its measurements. When I'm told that two
   bones imply animals of different sizes, no size suits them both.
4. I win as soon as every skeleton passes, never before, and never with a bone left over.
5. Every puzzle can be won, and the evidence on the screen leaves each skull only one possible owner.
6. Every puzzle begins with at least one wrong head, which fits its socket perfectly.
7. I'm told that a pair is ruled out exactly when no winning arrangement has it. Every reason is true,
   and asking why about the pairs that it rests on never leads in a circle.
8. No strike or request for help moves a bone, counts as a move, or stops a move or a win. The sheet
   decides only what `mount` does, and so whether that would change anything.
9. `mount` goes by my sheet and the hall, never by the answer. It leaves the sheet as it was, and no
   bone on a skeleton that I've struck for it. One `undo` brings back the hall exactly as it was.

## Other rules that a player would notice
A new puzzle:
- The notes begin with the proportions of each species' spine and three other parts. Any further note,
  whether a proportion, a joint or a layer, was added to rule out a rival owner for a skull.
- On the first screen, at least one wrong head is one of the two bones blamed for their sizes.
- With three or four beasts the spines begin on the right stands. With more, they may not.

Moves and verdicts:
- `attach` also takes a limb straight from another skeleton, and `swap` takes one from the bench.
- A move, `strike` or `unstrike` is refused if it would change nothing.
- The words "to" and "with" are ignored, except after `mount`, which takes no other word.
- If several bones clash in size or in stain, only the two that are furthest apart are named.

The sheet, reasons and hints:
- The sheet begins with no pair struck. `strike` and `unstrike` print that part's row without comment.
- Each round rules out all the pairs that it can from the evidence and earlier rounds alone, whatever
  was moved or struck. A pair's reason is the first that holds in its round:
  1. The bone goes against a field note.
  2. It has no partner of some other part, the first such in the notes' order. Each bone of that part
     is accounted for by the first that applies: size, stain, joint, or already ruled out there.
  3. Another skeleton needs it, having no other bone of that part left.
  4. Another bone of that part has nowhere else to go.
- When a round finds nothing and ruled-out pairs remain, it takes only the lowest, by number and then
  letter. Its reason is trial.
- A hint takes back one strike at a time, the lowest first. The next pair to strike is an unstruck one
  from the earliest round that has any, preferring a bone that's now mounted on that skeleton, and
  then the lowest.
- A photograph shows a skull only when no other bone is misplaced.

The ending and the terminal:
- The count of moves leaves out those that were refused or taken back.
- The count of requests for help leaves out those that were refused, and isn't printed if it's zero.
  `undo` changes neither that count nor the sheet.
- Every line fits in 80 columns.
- Winning, quitting and the end of input all exit with 0. A wrong option or a failed read exits with 2,
  and a closed pipe with 141. If output is lost, as on a full disk, the game goes on, and exits with
  101 when it ends.
