import ./samples { swapped_heads }

test "the notes give a table of proportions, and then the remarks" {
  var species = swapped_heads().species
  species[1].add(:remark(:never_in(:black)))
  expect page(species) == [
    "FIELD NOTES",
    "% of body size  spine  neck  skull  arm  claw  leg  foot  tail",
    "A Aldrodon      20-25  ?     22-25  ?    ?     ?    ?     ?",
    "B Brumopus      20-25  ?     22-25  ?    ?     ?    ?     ?",
    "* From the top down, the layers are white chalk, ochre sand, red clay, black",
    "  shale. One carcass lies in one layer, or across two that touch.",
    "* Every Aldrodon tail hung from a hinge joint.",
    "* No Brumopus bone lay in the black shale.",
  ]
}
