# Notes

## Open questions about the spec
- **Must every bone go back to its true owner?** The spec promises one owner only for skulls. So any
  arrangement that agrees with all the evidence wins, even if two tails could have been exchanged.
- **What does a stain tell?** The spec doesn't say. Here a carcass lies in one layer, or across two
  that touch, so stains that are further apart fail a skeleton.
- **What is a skull's "owner"?** Here it's the species that's named on a stand. Spines can be moved
  like any other bone.

## Rules that must always hold
1. No move loses a bone or copies one, and I can't win with a bone left over.
2. A socket never holds two bones, or one whose joint doesn't fit it.
3. A skeleton passes only when one body size agrees with all its measurements.
4. When I'm told that two bones imply animals of different sizes, no size suits them both.
5. Every puzzle can be won, and the evidence leaves each skull only one possible owner.
6. Every puzzle begins with at least one wrong head, which fits its socket perfectly.
7. A move that's refused changes nothing.
