import random
import ./dig
import ./support/samples { swapped_heads }

test "the notes give a table of proportions, and then the remarks" {
  var species = swapped_heads().species
  species[1].add(:remark(:never_in(:black)))
  expect page(species) == [
    "FIELD NOTES",
    "% of body size  spine  neck  skull  arm  claw  leg  foot  tail",
    "A Aldrodon      20-25  ?     22-25  ?    ?     ?    ?     ?",
    "B Brumopus      20-25  ?     22-25  ?    ?     ?    ?     ?",
    "* Body sizes are whole centimeters, and a range includes both of its ends.",
    "* From the top down, the layers are white chalk, ochre sand, red clay, black",
    "  shale. One carcass lies in one layer, or across two that touch.",
    "* Every Aldrodon tail hung from a hinge joint.",
    "* No Brumopus bone lay in the black shale.",
  ]
}

test "a comparison tries each bone on each species" {
  var sample = swapped_heads()
  sample.hall.move_limb(4, :bench)
  expect comparison(sample.species, sample.hall, :skull).last_items(3) == [
    "#  on   cm  stain  joint  as A     as B",
    "5  -    50  ochre  ball   200-227  200-227",
    "6  A   100  ochre  ball   400-454  400-454",
  ]

  expect comparison(sample.species, sample.hall, :tail).last_items(2)
    == ["15  A    50  ochre  hinge  ?        ?", "16  B   100  ochre  peg    no       ?"]
}

// Out of many digs, the longest bones are tried on the species with the least share for them.
test "even the largest sizes fit in 80 columns" (seed: u32, part: Part) {
  var rng = random.new(seed), bones = List<Bone>(), species = List<Species>()
  for _ in 0..20 {
    found = dig.excavate(edit rng, 6)
    bones += found.crate.filter(bone => bone.part == part)
    for beast in found.beasts {
      var noted = Species { name: beast.name }
      for fact in beast.facts.filter(fact => fact is :proportion(_, _)) { noted.add(fact) }
      species.push(noted)
    }
  }

  six = copy species.sorted_by(each => each.shares[part].low)[..6]
  longest = copy bones.sorted_by(bone => bone.length).last_items(6)
  for line in page(six) + comparison(six, Hall(longest, 6), part) { expect line.char_count() <= 80 }
}
