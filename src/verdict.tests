import ./sizes { Share, SizeRange }

const whole: List<BoneId> = [0, 1, 2, 3, 4, 5, 6, 7]

// One bone of each part, in the order of the parts.
fn plain_bones() -> List<Bone> {
  Part.all.map(part => Bone { part, shape: :ball, sockets: [], length: 100, stain: :ochre })
}

fn noted_species() -> Species {
  var species = Species { name: "Aldodon" }
  species.add(:proportion(:spine, Share { low: 20, high: 25 }))
  species.add(:proportion(:skull, Share { low: 10, high: 15 }))
  species
}

test "a skull that's too large for the spine fails the skeleton, and both are named" {
  var crate = plain_bones()
  verdict = judge(noted_species(), crate, whole)
  expect not verdict.passes()
  expect verdict.sizing is :clash(small, large) and (small.bone, large.bone) == (0, 2)

  crate[2].length = 45
  mended = judge(noted_species(), crate, whole)
  expect mended.passes() and mended.sizing == :agreed(SizeRange { smallest: 400, largest: 450 })
}

test "a skeleton needs every part" {
  verdict = judge(Species { name: "Aldodon" }, plain_bones(), [0, 1, 3, 4, 5, 6])
  expect not verdict.passes() and verdict.missing == [:skull, :tail]
  expect judge(noted_species(), plain_bones(), []).missing.size == 8
}

test "stains may span two layers, but not three" {
  var crate = plain_bones()
  crate[7].stain = :white
  expect judge(Species { name: "Aldodon" }, crate, whole).passes()

  crate[3].stain = :red
  verdict = judge(Species { name: "Aldodon" }, crate, whole)
  expect not verdict.passes() and verdict.distant_stains == (7, 3)
}

test "of several stains that clash, the two that are furthest apart are named" {
  var crate = plain_bones()
  crate[1].stain = :red
  crate[4].stain = :black
  crate[6].stain = :white
  expect judge(Species { name: "Aldodon" }, crate, whole).distant_stains == (6, 4)
}

test "a remark rules out just the bones that it's about" {
  var crate = plain_bones()
  crate[7].stain = :white
  remarks: List<Remark> = [:never_in(:white), :jointed(:skull, :peg), :jointed(:neck, :ball)]
  verdict = judge(Species { name: "Aldodon", remarks }, crate, whole)
  expect not verdict.passes()
  expect verdict.contradictions == [(2, :jointed(:skull, :peg)), (7, :never_in(:white))]
}
