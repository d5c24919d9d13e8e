// Why the crate can be restored: only true facts are noted. And why a player can't win with a wrong
// head: a solved hall is a restoration, and the search for rivals has shown that all restorations
// agree about the skulls.
part of puzzle

spec fn notes_only_facts(species: Species, beast: dig.Beast) -> Bool {
  every part: Part {
    if species.shares.get(part) is some(share) { beast.facts.has(:proportion(part, share)) }
  } and every remark in species.remarks { beast.facts.has(:remark(remark)) }
}

proof fn true_notes_allow_owners(found: Dig, species: [Species]) {
  require dig.is_truthful(found) and species.size == found.beasts.size
  require every stand, each in species { notes_only_facts(each, found.beasts[stand]) }
  claim rivals.is_restoration(found.crate, species, found.owners)

  prove every stand in 0..species.size, id in 0..found.crate.size {
    if found.owners[id] == stand {
      verdict.suits(species[stand], found.crate[id], found.beasts[stand].size)
    }
  }
}

spec fn wearers(hall: Hall) -> List<Stand> {
  claim result.size == hall.crate.size
  claim every id, stand in result { stand == (hall.stand_under(id) else 0) }

  range_list(0, hall.crate.size).map(id => hall.stand_under(id) else 0)
}

pub proof fn restored_has_right_heads(puzzle: Puzzle) {
  claim if is_fair(puzzle) and is_restored(puzzle.species, puzzle.hall) {
    every id in 0..puzzle.hall.crate.size { not wears_wrongly(puzzle, id) }
  }

  if is_fair(puzzle) and is_restored(puzzle.species, puzzle.hall) {
    solved_is_restoration(puzzle.species, puzzle.hall, wearers(puzzle.hall))
  }
}

// Nobody wins with a pair that's ruled out.
pub proof fn restored_has_no_ruled_out_pair(species: [Species], hall: Hall, pair: Pair) {
  require hall.stand_count == species.size and is_restored(species, hall)
  require rivals.is_ruled_out(hall.crate, species, pair)
  claim hall.stand_under(pair.bone) != pair.stand

  solved_is_restoration(species, hall, wearers(hall))
}

proof fn solved_is_restoration(species: [Species], hall: Hall, worn_by: [Stand]) {
  require hall.stand_count == species.size and worn_by.size == hall.crate.size
  require every id, stand in worn_by { hall.stand_under(id) == stand and stand < species.size }
  require every stand, each in species { is_sound(each, hall, stand) }
  claim rivals.is_restoration(hall.crate, species, worn_by)

  prove every stand in 0..species.size, part: Part {
    rivals.has_part(hall.crate, worn_by, stand, part)
  }

  prove every a in 0..worn_by.size, b in 0..worn_by.size {
    if a != b and worn_by[a] == worn_by[b] { rivals.belong_together(hall.crate[a], hall.crate[b]) }
  } by {
    prove is_sound(species[worn_by[a]], hall, worn_by[a])
  }
}

// The other way round: a hall that's mounted as a restoration says is one that wins.
pub proof fn restoration_is_restored(species: [Species], hall: Hall, owners: [Stand]) {
  require rivals.is_restoration(hall.crate, species, owners)
  require every id, stand in owners { hall.stand_under(id) == stand }
  claim is_restored(species, hall)

  prove every stand in 0..species.size, part: Part { is_mounted(hall, stand, part) }
}
