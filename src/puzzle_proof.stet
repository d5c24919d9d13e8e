// Why a player can't win with a wrong head: a solved hall is a restoration, and the search for
// rivals has shown that all restorations agree about the skulls.
part of puzzle

spec fn wearers(mounted: Museum) -> List<Stand> {
  claim result.size == mounted.crate.size
  claim every id, stand in result { stand == (mounted.stand_under(id) else 0) }

  range_list(0, mounted.crate.size).map(id => mounted.stand_under(id) else 0)
}

proof fn solved_is_restoration(species: [Species], mounted: Museum, worn_by: [Stand]) {
  require mounted.stand_count == species.size and worn_by.size == mounted.crate.size
  require every id, stand in worn_by { mounted.stand_under(id) == stand and stand < species.size }
  require every stand, each in species { is_sound(each, mounted, stand) }
  claim rivals.is_restoration(mounted.crate, species, worn_by)

  prove every stand in 0..species.size, part: Part {
    rivals.has_part(mounted.crate, worn_by, stand, part)
  }

  prove every a in 0..worn_by.size, b in 0..worn_by.size {
    if a != b and worn_by[a] == worn_by[b] {
      rivals.belong_together(mounted.crate[a], mounted.crate[b])
    }
  } by {
    prove is_sound(species[worn_by[a]], mounted, worn_by[a])
  }
}
