# Notes

## Open questions about the spec
- **Can a body size have a fraction?** Here it's whole centimeters, and the field notes say so. Two
  bones that agree only at 466⅔ cm clash, and in 1% to 3% of puzzles a skull is settled by so fine
  a margin. Exact sizes would need fractions on the screen, and would change those seeds' puzzles.
- **Must every bone go back to its true owner?** The spec promises one owner only for skulls. So any
  arrangement that agrees with all the evidence wins, even if two tails could have been exchanged.
- **What does a stain tell?** The spec doesn't say. Here a carcass lies in one layer, or across two
  that touch, so stains that are further apart fail a skeleton.
- **What is a skull's "owner"?** Here it's the species that's named on a stand. Spines can be moved
  like any other bone.

## Rules that must always hold
1. No move loses a bone or copies one, and I can't win with a bone left over.
2. A socket never holds two bones, or one whose joint doesn't fit it.
3. A skeleton passes only when one body size agrees with all its measurements.
4. When I'm told that two bones imply animals of different sizes, no size suits them both.
5. Every puzzle can be won, and the evidence leaves each skull only one possible owner.
6. Every puzzle begins with at least one wrong head, which fits its socket perfectly.
7. A move that fits is accepted, and a line that's refused changes nothing.
8. I win as soon as every skeleton passes, and never before.
9. All the evidence that settles the skulls is on the screen.

## Other rules that a player would notice
- The notes begin with the proportions of each species' spine and three other parts. Any further
  note, whether a proportion, a joint or a layer, was added to rule out a rival owner for a skull.
- On the first screen, at least one wrong head is one of the two bones blamed for their sizes.
- With three or four beasts the spines begin on the right stands. With more, they may not.
- If several bones clash in size or in stain, only the two that are furthest apart are named.
- `attach` also takes a limb straight from another skeleton, and `swap` takes one from the bench.
- A hint gives a bone's true owner, even where the evidence would allow another. Skulls come last.
- The count of moves leaves out those that were refused or taken back.
- Every line fits in 80 columns.
- Nothing is saved. Winning, quitting and the end of input all exit with 0. A wrong option or a
  failed read exits with 2, and a closed pipe with 141. If output is lost, as on a full disk, the game
  goes on, and exits with 101 when it ends.
