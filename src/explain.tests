import ./sizes { Share }
import ./support/samples { swapped_heads }

fn said(puzzle: Puzzle, stand: Stand) -> Text {
  verdict(puzzle, stand).map(line => line.trim()).join(" ")
}

test "a wrong head is explained by the two sizes" {
  expect said(swapped_heads(), 0)
    == "✗ Spine 1 and horned skull 6 imply animals of different sizes. "
      + "The 50 cm spine, as 20-25% of the body, makes that at most 250 cm, "
      + "but the 100 cm skull, as 22-25% of the body, makes that at least 400 cm."
}

test "a skeleton that passes gives its size" {
  var sample = swapped_heads()
  sample.hall.swap_limbs(4, 5)
  expect said(sample, 0) == "✓ Passes, at a body size of 200-227 cm."
}

test "missing parts are listed" {
  var sample = swapped_heads()
  sample.hall.move_limb(2, :bench)
  sample.hall.move_limb(14, :bench)
  expect said(sample, 0) == "✗ It has no neck, skull or tail."
}

test "a bone that goes against a remark is named" {
  var sample = swapped_heads()
  sample.hall.swap_limbs(4, 5)
  sample.hall.swap_limbs(0, 1)
  expect said(sample, 0)
    == "✗ Tail 16 goes against the notes. Every Aldrodon tail hung from a hinge joint."
}

test "distant stains name both layers" {
  var crate = copy swapped_heads().hall.crate[..]
  crate[4].stain = :black
  expect stain_clash(crate, 0, 4)
    == "Spine 1 lay in the ochre sand and domed skull 5 lay in the black shale, "
      + "and those layers don't touch."
}

test "a size is given as one number if only that one agrees" {
  var sample = swapped_heads()
  sample.hall.swap_limbs(4, 5)
  sample.species[0].add(:proportion(:tail, Share { low: 25, high: 28 }))
  expect said(sample, 0) == "✓ Passes, at a body size of 200 cm."
}
