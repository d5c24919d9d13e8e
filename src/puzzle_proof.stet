// Why a puzzle can be won: only true facts are noted. And why a player can't win with a wrong head:
// a winning hall has a winning arrangement, and the search for rivals has shown that all of those
// agree about the skulls.
part of puzzle

spec fn notes_only_facts(species: Species, beast: dig.Beast) -> Bool {
  every part: Part {
    if species.shares.get(part) is some(share) { beast.facts.has(:proportion(part, share)) }
  } and every remark in species.remarks { beast.facts.has(:remark(remark)) }
}

proof fn true_notes_allow_owners(found: Dig, species: [Species]) {
  require dig.is_truthful(found) and species.size == found.beasts.size
  require every stand, each in species { notes_only_facts(each, found.beasts[stand]) }
  claim is_winning_arrangement(found.crate, species, found.owners)

  prove every stand in 0..species.size, id in 0..found.crate.size {
    if found.owners[id] == stand {
      verdict.suits(species[stand], found.crate[id], found.beasts[stand].size)
    }
  }
}

spec fn wearers(hall: Hall) -> Arrangement {
  claim result.size == hall.crate.size
  claim every id, stand in result { stand == (hall.stand_under(id) else 0) }

  range_list(0, hall.crate.size).map(id => hall.stand_under(id) else 0)
}

pub proof fn winner_has_right_heads(puzzle: Puzzle) {
  claim if is_fair(puzzle) and is_winning_hall(puzzle.species, puzzle.hall) {
    every id in 0..puzzle.hall.crate.size { not wears_wrongly(puzzle, id) }
  }

  if is_fair(puzzle) and is_winning_hall(puzzle.species, puzzle.hall) {
    hall_wins_as_arrangement(puzzle.species, puzzle.hall, wearers(puzzle.hall))
  }
}

// Nobody wins with a pair that's ruled out.
pub proof fn winner_has_no_ruled_out_pair(species: [Species], hall: Hall, pair: Pair) {
  require hall.stand_count == species.size and is_winning_hall(species, hall)
  require is_ruled_out(hall.crate, species, pair)
  claim hall.stand_under(pair.bone) != pair.stand

  hall_wins_as_arrangement(species, hall, wearers(hall))
}

proof fn hall_wins_as_arrangement(species: [Species], hall: Hall, worn_by: [Stand]) {
  require hall.stand_count == species.size and worn_by.size == hall.crate.size
  require every id, stand in worn_by { hall.stand_under(id) == stand and stand < species.size }
  require every stand, each in species { is_sound(each, hall, stand) }
  claim is_winning_arrangement(hall.crate, species, worn_by)

  prove every stand in 0..species.size, part: Part { has_part(hall.crate, worn_by, stand, part) }

  prove every a in 0..worn_by.size, b in 0..worn_by.size {
    if a != b and worn_by[a] == worn_by[b] { belong_together(hall.crate[a], hall.crate[b]) }
  } by {
    prove is_sound(species[worn_by[a]], hall, worn_by[a])
  }
}

// The other way round: a hall that's mounted in a winning arrangement is one that wins.
pub proof fn arrangement_wins_as_hall(species: [Species], hall: Hall, owners: [Stand]) {
  require is_winning_arrangement(hall.crate, species, owners)
  require every id, stand in owners { hall.stand_under(id) == stand }
  claim is_winning_hall(species, hall)

  prove every stand in 0..species.size, part: Part { is_mounted(hall, stand, part) }
}
