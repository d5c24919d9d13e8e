// Why the search can't miss a rival.
part of rivals

// These owners are a way to meet the needs from among the options.
spec fn completes(crate: [Bone], options: [Placement], needs: [Need], owners: [Stand]) -> Bool {
  every need in needs {
    any option in options { chooses(owners, option) and option.meets(need) }
  }
    and every a in options, b in options {
      if chooses(owners, a) and chooses(owners, b) and a != b {
        a.bone < crate.size and b.bone < crate.size and can_coexist(crate, a, b)
      }
    }
}

spec fn chooses(owners: [Stand], option: Placement) -> Bool {
  owners.get(option.bone) == option.stand
}

spec fn offers(options: [Placement], id: Int, stand: Int) -> Bool {
  any option in options { option.bone == id and option.stand == stand }
}

spec fn describes(option: Placement, species: Species, bone: Bone) -> Bool {
  option.part == bone.part
    and option.sizes == species.measure(option.bone, bone).map(each => each.sizes())
}

spec fn is_genuine(crate: [Bone], species: [Species], option: Placement) -> Bool {
  option.bone < crate.size
    and option.stand < species.size
    and describes(option, species[option.stand], crate[option.bone])
}

spec fn is_in_range(need: Need, bone_count: Int, stand_count: Int) -> Bool {
  match need {
    :owner(id) => id < bone_count
    :part(stand, _) => stand < stand_count
  }
}

// A restoration is among the answers that the search looks for.
proof fn restoration_completes(
  crate: [Bone],
  species: [Species],
  options: [Placement],
  needs: [Need],
  owners: [Stand],
) {
  require is_restoration(crate, species, owners)
  require every option in options { is_genuine(crate, species, option) }
  require every need in needs { is_in_range(need, crate.size, species.size) }
  claim if every id, stand in owners { offers(options, id, stand) } {
    completes(crate, options, needs, owners)
  }

  prove if every id, stand in owners { offers(options, id, stand) } {
    every need in needs {
      any option in options { chooses(owners, option) and option.meets(need) }
    }
  } by {
    prove every need in needs {
      any option in options { chooses(owners, option) and option.meets(need) }
    } by {
      need_is_met(crate, species, options, owners, need)
    }
  }
}

proof fn need_is_met(
  crate: [Bone],
  species: [Species],
  options: [Placement],
  owners: [Stand],
  need: Need,
) {
  require is_restoration(crate, species, owners)
  require every option in options { is_genuine(crate, species, option) }
  require every id, stand in owners { offers(options, id, stand) }
  require is_in_range(need, crate.size, species.size)
  claim any option in options { chooses(owners, option) and option.meets(need) }

  match need {
    :owner(id) => prove offers(options, id, owners[id])
    :part(stand, part) => prove has_part(crate, owners, stand, part)
  }
}
