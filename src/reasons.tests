import ./sizes { Share }
import ./support/samples { swapped_heads }

// In the sample, the ids of the spines are 0 and 1, the necks 2 and 3, and the tails 14 and 15.
fn reason(bone: BoneId, stand: Stand, earlier: [(BoneId, Stand)]) -> Reason? {
  sample = swapped_heads()
  known = Set.of(earlier.map(each => Pair { bone: each.0, stand: each.1 }))
  find(sample.hall.crate, sample.species, known, Pair { bone, stand })
}

test "a pair's reason is the first that holds" {
  expect reason(2, 0, []) is none
  expect reason(2, 0, [(3, 1)]) == :needed_elsewhere(1, [3])
  expect reason(2, 0, [(3, 1), (6, 0), (7, 0)])
    == :no_partner(:arm, [(6, :ruled_out), (7, :ruled_out)])
  expect reason(2, 0, [(6, 0), (7, 0), (0, 0), (1, 0)]) is some(:no_partner(:spine, _))
  expect reason(15, 0, [(6, 0), (7, 0)]) == :against_note(:jointed(:tail, :hinge))
}

test "a partner is kept away by size, stain, joint or an earlier round, in that order" {
  sample = swapped_heads()
  (spine, earlier) = (Pair { bone: 0, stand: 1 }, Set.of([Pair { bone: 15, stand: 1 }]))
  var crate = copy sample.hall.crate[..], measured = copy sample.species[1]
  crate[15].stain = :black
  measured.add(:proportion(:tail, Share { low: 20, high: 25 }))
  expect obstacle(crate, measured, earlier, spine, 15)
    == :size(SizeRange { smallest: 200, largest: 250 }, SizeRange { smallest: 400, largest: 500 })
  expect obstacle(crate, sample.species[1], earlier, spine, 15) == :stain
  crate[15].stain = :red
  expect obstacle(crate, sample.species[1], earlier, spine, 15) == :joint(15, 0)
  crate[15].shape = :hinge
  expect obstacle(crate, sample.species[1], earlier, spine, 15) == :ruled_out
  expect obstacle(crate, sample.species[1], Set(), spine, 15) is none
}
