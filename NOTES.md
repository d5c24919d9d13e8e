# Notes

## Open questions about the spec
A sheet can ask `mount` for what rule 2 forbids. It keeps rule 2, and follows the rest of the sheet.
Should it refuse such a sheet instead, or say what it left out? Today:
- A bone whose joint doesn't fit what would hold it goes to the bench, as if it had nothing to hang
  from. It takes no other bone's place. This can happen with no wrong strike on the sheet.
- If several bones of one part have just the same letter, and fit there, the one that's already on that
  skeleton stays. If none is, the lowest number goes on. The others go to the bench.

## Rules that must always hold
1. No move loses a bone or copies one, and I can't win with a bone left over.
2. A socket never holds two bones, or one whose joint doesn't fit it.
3. A skeleton passes only when one body size agrees with all its measurements.
4. When I'm told that two bones imply animals of different sizes, no size suits them both.
5. Every puzzle can be won, and the evidence leaves each skull only one possible owner.
6. Every puzzle begins with at least one wrong head, which fits its socket perfectly.
7. A move that fits is accepted, and a line that's refused changes nothing.
8. I win as soon as every skeleton passes, and never before.
9. All the evidence that settles the skulls is on the screen.
10. I'm told that a pair (a bone and a skeleton) is ruled out exactly when no winning arrangement has
    it.
11. Every reason is true, and asking why about the pairs that it rests on never leads in a circle.
12. No strike or request for help moves a bone, counts as a move, or stops a move or a win. The
    sheet decides only what `mount` does, and so whether that would change anything.
13. After a `mount`, no bone is on a skeleton that I've struck for it.
14. `mount` goes by my sheet and the hall, never by the answer, and leaves the sheet as it was.
15. One `undo` brings back the hall exactly as it was before a `mount`.

## Other rules that a player would notice
- Body sizes are whole centimeters, so two bones that agree only at 466⅔ cm clash.
- Any arrangement that fits the evidence wins, even if two tails aren't on their true owners.
- A carcass lies in one layer, or across two that touch.
- A skull's owner is the species that's named on a stand. Spines can be moved like any other bone.
- The notes begin with the proportions of each species' spine and three other parts. Any further
  note, whether a proportion, a joint or a layer, was added to rule out a rival owner for a skull.
- On the first screen, at least one wrong head is one of the two bones blamed for their sizes.
- With three or four beasts the spines begin on the right stands. With more, they may not.
- If several bones clash in size or in stain, only the two that are furthest apart are named.
- `attach` also takes a limb straight from another skeleton, and `swap` takes one from the bench.
- The sheet begins with no pair struck. `strike` and `unstrike` print that part's row without comment,
  right or wrong, and are refused if they would change nothing.
- `mount` places each bone for itself, without its limb, by the letters that it has left:
  - With one letter, it goes on that skeleton, from wherever it is. With none, it goes to the bench.
  - With several, it stays where it is. But it leaves its skeleton for the bench if that pair is
    struck, or a bone with just that letter takes its place.
  - Whatever its letters, it goes to the bench if it's left with nothing to hang from.
- After a `mount`, every bone on the bench lies loose, even if taking a limb apart is all that it does.
- `mount` is one move, and no request for help. It follows a wrong strike without comment, and is refused
  if it would change nothing. It takes no other word, not even the "to" or "with" that others ignore.
- Pairs are ruled out in rounds, which neither moves nor strikes affect. Each round finds all that it
  can from the evidence and earlier rounds alone. A pair's reason is the first that holds in its round:
  1. The bone goes against a field note.
  2. It has no partner of some other part, the first such in the notes' order. Each bone of that part
     is accounted for by the first that applies: size, stain, joint, or already ruled out there.
  3. Another skeleton needs it, having no other bone of that part left.
  4. Another bone of that part has nowhere else to go.
- When a round finds nothing and ruled-out pairs remain, it takes only the lowest, by number and then
  letter. Its reason is trial.
- `hint` unstrikes the lowest struck pair that isn't ruled out. Failing that, it strikes and explains
  an unstruck pair from the earliest round that has any, preferring a bone that's now mounted on that
  skeleton, and then the lowest. Failing that, it says that nothing more can be ruled out, and shows
  the photograph. Where `hint` would strike one pair, `hint all` strikes the rest of that round.
- The photograph gives a misplaced bone's true owner, even where the evidence would allow another.
  Skulls come last.
- The ending counts each accepted `why`, `hint`, `hint all` and `peek`, unless there were none. `undo`
  changes neither that count nor the sheet.
- The count of moves leaves out those that were refused or taken back.
- Every line fits in 80 columns.
- Nothing is saved. Winning, quitting and the end of input all exit with 0. A wrong option or a
  failed read exits with 2, and a closed pipe with 141. If output is lost, as on a full disk, the game
  goes on, and exits with 101 when it ends.
