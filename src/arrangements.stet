// What it takes to win, and so what the evidence settles or rules out. These are rules for claims
// to use, and none of them runs.
import ./anatomy { Bone, Part, hangs_from, joins }
import ./hall { Stand }
import ./notes { Species, permits }
import ./pairs { Pair }
import ./verdict { suits }

// A stand for each bone, in the order of the crate.
pub type Arrangement = List<Stand>

// Giving each bone to `owners[id]` makes whole skeletons that agree with all of the evidence.
pub spec fn is_winning_arrangement(crate: [Bone], species: [Species], owners: [Stand]) -> Bool {
  owners.size == crate.size
    and every id, stand in owners { stand < species.size and permits(species[stand], crate[id]) }
    and every stand in 0..species.size, part: Part { has_part(crate, owners, stand, part) }
    and every a in 0..crate.size, b in 0..crate.size {
      if a != b and owners[a] == owners[b] { belong_together(crate[a], crate[b]) }
    }
    and every stand in 0..species.size {
      any size: Int {
        every id in 0..crate.size {
          if owners[id] == stand { suits(species[stand], crate[id], size) }
        }
      }
    }
}

pub spec fn has_part(crate: [Bone], owners: [Stand], stand: Int, part: Part) -> Bool {
  any id, bone in crate {
    owners.get(id) is some(owner) and owner == stand and bone.part == part
  }
}

// The two bones could be on one skeleton, as far as their parts, stains and joints go.
pub spec fn belong_together(a: Bone, b: Bone) -> Bool {
  a.part != b.part
    and Int(a.stain) - Int(b.stain) <= 1
    and if hangs_from(a.part, b.part) { joins(a, b) } else { true }
}

// Every winning arrangement gives each skull to its owner in `owners`.
pub spec fn settles_skulls(crate: [Bone], species: [Species], owners: [Stand]) -> Bool {
  every other: Arrangement {
    if is_winning_arrangement(crate, species, other) {
      every id, bone in crate {
        if bone.part == :skull { other.get(id) == owners.get(id) }
      }
    }
  }
}

// No winning arrangement has this bone on this skeleton.
pub spec fn is_ruled_out(crate: [Bone], species: [Species], pair: Pair) -> Bool {
  every owners: Arrangement {
    if is_winning_arrangement(crate, species, owners) { owners.get(pair.bone) != pair.stand }
  }
}

pub spec fn are_ruled_out(crate: [Bone], species: [Species], known: Set<Pair>) -> Bool {
  every pair in known { is_ruled_out(crate, species, pair) }
}
