// Why a true reason is enough to rule a pair out.
part of reasons

// A proof's lists can be of any length, but every bone in a real crate has an id.
pub spec fn has_ids(crate: [Bone]) -> Bool { BoneId.of(crate.size) is not none }

pub proof fn reason_suffices(crate: [Bone], species: [Species], pair: Pair, reason: Reason) {
  require has_ids(crate) and is_true(crate, species, pair, reason)
  require every other: Pair {
    if rests_on(pair, reason, other) { is_ruled_out(crate, species, other) }
  }

  claim is_ruled_out(crate, species, pair)

  prove every owners: Arrangement {
    if is_winning_arrangement(crate, species, owners) { owners.get(pair.bone) != pair.stand }
  } by {
    if reason is not :trial { reason_excludes(crate, species, pair, reason, owners) }
  }
}

proof fn reason_excludes(
  crate: [Bone],
  species: [Species],
  pair: Pair,
  reason: Reason,
  owners: [Stand],
) {
  require has_ids(crate) and is_true(crate, species, pair, reason)
  require reason is not :trial and is_winning_arrangement(crate, species, owners)
  require every other: Pair {
    if rests_on(pair, reason, other) { owners.get(other.bone) != other.stand }
  }

  claim owners.get(pair.bone) != pair.stand

  match reason {
    :no_partner(part, _) => {
      prove has_part(crate, owners, pair.stand, part)
      prove every id in 0..crate.size {
        if owners[id] == pair.stand {
          not rests_on(pair, reason, Pair { bone: id, stand: pair.stand })
        }
      }
    }
    :needed_elsewhere(stand, lost) => {
      prove has_part(crate, owners, stand, crate[pair.bone].part)
      prove every bone in lost { rests_on(pair, reason, Pair { bone, stand }) }
    }
    :crowded_out(bone, _) => prove not rests_on(pair, reason, Pair { bone, stand: owners[bone] })
    :against_note(_) | :trial => {}
  }
}
