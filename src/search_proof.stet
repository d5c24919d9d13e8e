// Why the search can't miss a winning arrangement, and why what it finds is one.
part of search

// The options are just what the notes allow, and the needs are all that there are.
spec fn Search.is_set_up_for(self, crate: [Bone], species: [Species]) -> Bool {
  every option in @options { is_genuine(crate, species, option) }
    and every id in 0..crate.size, stand in 0..species.size {
      if permits(species[stand], crate[id]) { offers(@options, id, stand) }
    }
    and every need in @needs { is_in_range(need, crate.size, species.size) }
    and every id in 0..crate.size { @needs.has(:owner(id)) }
    and every stand in 0..species.size, part: Part { @needs.has(:part(stand, part)) }
}

// These owners are a way to meet the needs from among the options.
spec fn completes(crate: [Bone], options: [Placement], needs: [Need], owners: [Stand]) -> Bool {
  every need in needs {
    any option in options { chooses(owners, option) and option.meets(need) }
  }
    and every a in options, b in options {
      if chooses(owners, a) and chooses(owners, b) and a != b {
        a.bone < crate.size and b.bone < crate.size and can_coexist(crate, a, b)
      }
    }
}

spec fn chooses(owners: [Stand], option: Placement) -> Bool {
  owners.get(option.bone) == option.stand
}

spec fn offers(options: [Placement], id: Int, stand: Int) -> Bool {
  any option in options { option.bone == id and option.stand == stand }
}

spec fn describes(option: Placement, species: Species, bone: Bone) -> Bool {
  option.part == bone.part
    and option.sizes == species.measure(option.bone, bone).map(each => each.sizes())
}

spec fn is_genuine(crate: [Bone], species: [Species], option: Placement) -> Bool {
  option.bone < crate.size
    and option.stand < species.size
    and permits(species[option.stand], crate[option.bone])
    and describes(option, species[option.stand], crate[option.bone])
}

spec fn is_in_range(need: Need, bone_count: Int, stand_count: Int) -> Bool {
  match need {
    :owner(id) => id < bone_count
    :part(stand, _) => stand < stand_count
  }
}

// A winning arrangement is among the answers that the search looks for.
proof fn arrangement_completes(
  crate: [Bone],
  species: [Species],
  options: [Placement],
  needs: [Need],
  owners: [Stand],
) {
  require is_winning_arrangement(crate, species, owners)
  require every option in options { is_genuine(crate, species, option) }
  require every need in needs { is_in_range(need, crate.size, species.size) }
  claim if every id, stand in owners { offers(options, id, stand) } {
    completes(crate, options, needs, owners)
  }

  prove if every id, stand in owners { offers(options, id, stand) } {
    every need in needs {
      any option in options { chooses(owners, option) and option.meets(need) }
    }
  } by {
    prove every need in needs {
      any option in options { chooses(owners, option) and option.meets(need) }
    } by {
      need_is_met(crate, species, options, owners, need)
    }
  }
}

proof fn need_is_met(
  crate: [Bone],
  species: [Species],
  options: [Placement],
  owners: [Stand],
  need: Need,
) {
  require is_winning_arrangement(crate, species, owners)
  require every option in options { is_genuine(crate, species, option) }
  require every id, stand in owners { offers(options, id, stand) }
  require is_in_range(need, crate.size, species.size)
  claim any option in options { chooses(owners, option) and option.meets(need) }

  match need {
    :owner(id) => prove offers(options, id, owners[id])
    :part(stand, part) => prove has_part(crate, owners, stand, part)
  }
}

spec fn is_met(found: [Placement], need: Need) -> Bool {
  any each in found { each.meets(need) }
}

spec fn all_coexist(crate: [Bone], found: [Placement]) -> Bool {
  every a in found, b in found {
    if a != b and a.bone < crate.size and b.bone < crate.size { can_coexist(crate, a, b) }
  }
}

proof fn found_placements_win(
  crate: [Bone],
  species: [Species],
  found: [Placement],
  owners: [Stand],
) {
  require all_coexist(crate, found) and every each in found { is_genuine(crate, species, each) }
  require every stand in 0..species.size, part: Part { is_met(found, :part(stand, part)) }
  require owners.size == crate.size and every id, stand in owners { offers(found, id, stand) }
  claim is_winning_arrangement(crate, species, owners)

  prove every each in found { chooses(owners, each) }

  prove every stand in 0..species.size, id in 0..crate.size {
    if owners[id] == stand {
      verdict.suits(species[stand], crate[id], least_size(found, stand))
    }
  } by {
    prove every each in found {
      verdict.suits(species[each.stand], crate[each.bone], least_size(found, each.stand))
    } by {
      suits_least_size(crate, species, found, each)
    }
  }
}

// The bone that sets the least size overlaps each of the others.
proof fn suits_least_size(crate: [Bone], species: [Species], found: [Placement], one: Placement) {
  require all_coexist(crate, found) and every each in found { is_genuine(crate, species, each) }
  require found.has(one)
  claim verdict.suits(species[one.stand], crate[one.bone], least_size(found, one.stand))

  if species[one.stand].measure(one.bone, crate[one.bone]) is some(measurement) {
    prove sizes.agrees(measurement, least_size(found, one.stand))
  }
}

// The least size that isn't too small for any bone on this stand.
spec fn least_size(found: [Placement], stand: Int) -> Int {
  claim every each in found {
    if each.stand == stand and each.sizes is some(range) { range.smallest <= result }
  }

  claim result == 0 or any each in found {
    each.stand == stand and each.sizes is some(range) and range.smallest == result
  }

  last = found.last() else return 0
  rest = least_size(found[..found.size - 1], stand)
  if last.stand == stand and last.sizes is some(range) { max(rest, range.smallest) } else { rest }
}
