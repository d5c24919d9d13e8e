// Finds why a bone can't be on a skeleton, from the evidence and the pairs already ruled out.
part reasons_proof

import ./anatomy { Bone, BoneId, Part, bones_of, hangs_from, joins }
import ./arrangements { Arrangement, has_part, is_ruled_out, is_winning_arrangement }
import ./hall { Stand }
import ./notes { Remark, Species, goes_against }
import ./pairs { Pair }
import ./sizes { SizeRange }
import ./verdict { suits }

pub type Reason =
  | against_note(Remark)
  | no_partner(Part, List<(BoneId, Obstacle)>)
  | needed_elsewhere(by: Stand, lost: List<BoneId>)
  | crowded_out(by: BoneId, lost: List<Stand>)
  | trial

// What keeps another bone from being this one's partner.
pub type Obstacle =
  | size(own: SizeRange, other: SizeRange)
  | stain
  | joint(hanging: BoneId, holder: BoneId)
  | ruled_out

// All that the reason says of the evidence is so, and it leaves no bone or skeleton out.
pub spec fn is_true(crate: [Bone], species: [Species], pair: Pair, reason: Reason) -> Bool {
  crate.get(pair.bone) is some(own) and species.get(pair.stand) is some(noted) and match reason {
    :against_note(remark) => noted.remarks.has(remark) and goes_against(own, remark)
    :no_partner(part, accounts) =>
      part != own.part and accounts_for(crate, noted, pair.bone, part, accounts)
    :needed_elsewhere(stand, lost) => is_other_stand(species.size, pair.stand, stand)
      and every id: BoneId { lost.has(id) == is_other_bone(crate, pair.bone, id) }
    :crowded_out(id, lost) => is_other_bone(crate, pair.bone, id) and every stand: Stand {
      lost.has(stand) == is_other_stand(species.size, pair.stand, stand)
    }
    :trial => is_ruled_out(crate, species, pair)
  }
}

// The pair's reason says that the other pair is ruled out.
pub spec fn rests_on(pair: Pair, reason: Reason, other: Pair) -> Bool {
  match reason {
    :no_partner(_, accounts) => other.stand == pair.stand and accounts.has((other.bone, :ruled_out))
    :needed_elsewhere(stand, lost) => other.stand == stand and lost.has(other.bone)
    :crowded_out(id, lost) => other.bone == id and lost.has(other.stand)
    :against_note(_) | :trial => false
  }
}

spec fn accounts_for(
  crate: [Bone],
  species: Species,
  own: BoneId,
  part: Part,
  accounts: [(BoneId, Obstacle)],
) -> Bool {
  every (id, found) in accounts {
    keeps_apart(crate, species, own, id, found) and crate[id].part == part
  }
    and every id, bone in crate {
      if bone.part == part {
        any account in accounts { account.0 == id }
      }
    }
}

spec fn keeps_apart(
  crate: [Bone],
  species: Species,
  a: BoneId,
  b: BoneId,
  found: Obstacle,
) -> Bool {
  a < crate.size and b < crate.size and match found {
    :size(own, other) => every size: Int {
      suits(species, crate[a], size) == (own.smallest <= size <= own.largest)
        and suits(species, crate[b], size) == (other.smallest <= size <= other.largest)
        and not (suits(species, crate[a], size) and suits(species, crate[b], size))
    }
    :stain => (Int(crate[a].stain) - Int(crate[b].stain)).abs() >= 2
    :joint(hanging, holder) => ((hanging, holder) == (a, b) or (hanging, holder) == (b, a))
      and hangs_from(crate[hanging].part, crate[holder].part)
      and not joins(crate[hanging], crate[holder])
    :ruled_out => true  // This is left to `rests_on`.
  }
}

spec fn is_other_bone(crate: [Bone], own: BoneId, id: BoneId) -> Bool {
  id != own and id < crate.size and own < crate.size and crate[id].part == crate[own].part
}

spec fn is_other_stand(stand_count: Int, own: Stand, stand: Stand) -> Bool {
  stand != own and stand < stand_count
}

// Returns the first reason that holds, short of trial.
pub fn find(crate: [Bone], species: [Species], earlier: Set<Pair>, pair: Pair) -> Reason? {
  claim if result is some(reason) { is_true(crate, species, pair, reason) }
  claim if result is some(reason) {
    every other: Pair {
      if rests_on(pair, reason, other) { earlier.has(other) }
    }
  }

  against_note(crate[pair.bone], species[pair.stand])
    else no_partner(crate, species[pair.stand], earlier, pair)
    else needed_elsewhere(crate, species.size, earlier, pair)
    else crowded_out(crate, species.size, earlier, pair)
}

fn against_note(bone: Bone, species: Species) -> Reason? {
  :against_note(try species.remarks.first_where(remark => not remark.allows(bone)))
}

fn no_partner(crate: [Bone], species: Species, earlier: Set<Pair>, pair: Pair) -> Reason? {
  for part in Part.all {
    if part == crate[pair.bone].part { continue }
    if obstacles(crate, species, earlier, pair, part) is some(found) {
      return :no_partner(part, found)
    }
  }

  none
}

// Returns none if any bone of this part could be the partner.
fn obstacles(
  crate: [Bone],
  species: Species,
  earlier: Set<Pair>,
  pair: Pair,
  part: Part,
) -> List<(BoneId, Obstacle)>? {
  claim if result is some(accounts) {
    accounts_for(crate, species, pair.bone, part, accounts) and every (id, each) in accounts {
      if each is :ruled_out { earlier.has(Pair { bone: id, stand: pair.stand }) }
    }
  }

  var found = List<(BoneId, Obstacle)>()
  for id, bone in crate {
    if bone.part == part {
      found.push((id, try obstacle(crate, species, earlier, pair, id)))
    }
  }

  found
}

fn obstacle(
  crate: [Bone],
  species: Species,
  earlier: Set<Pair>,
  pair: Pair,
  id: BoneId,
) -> Obstacle? {
  claim if result is some(found) { keeps_apart(crate, species, pair.bone, id, found) }
  claim if result is some(:ruled_out) { earlier.has(Pair { bone: id, stand: pair.stand }) }

  (own, other) = (crate[pair.bone], crate[id])
  if species.measure(pair.bone, own) is some(a) and species.measure(id, other) is some(b) {
    if not a.sizes().overlaps(b.sizes()) { return :size(a.sizes(), b.sizes()) }
  }

  if not own.stain.touches(other.stain) { return :stain }
  if own.part.parent == other.part and not own.fits(other) { return :joint(pair.bone, id) }
  if other.part.parent == own.part and not other.fits(own) { return :joint(id, pair.bone) }
  if earlier.has(Pair { bone: id, stand: pair.stand }) { :ruled_out } else { none }
}

fn needed_elsewhere(crate: [Bone], stand_count: Size, earlier: Set<Pair>, pair: Pair) -> Reason? {
  lost = other_bones(crate, pair.bone)
  for stand in other_stands(stand_count, pair.stand) {
    if lost.all(bone => earlier.has(Pair { bone, stand })) { return :needed_elsewhere(stand, lost) }
  }

  none
}

fn crowded_out(crate: [Bone], stand_count: Size, earlier: Set<Pair>, pair: Pair) -> Reason? {
  lost = other_stands(stand_count, pair.stand)
  for bone in other_bones(crate, pair.bone) {
    if lost.all(stand => earlier.has(Pair { bone, stand })) { return :crowded_out(bone, lost) }
  }

  none
}

// Lists the other bones of the same part.
fn other_bones(crate: [Bone], id: BoneId) -> List<BoneId> {
  claim every other: BoneId { result.has(other) == is_other_bone(crate, id, other) }

  bones_of(crate, crate[id].part).filter(other => other != id)
}

fn other_stands(stand_count: Size, stand: Stand) -> List<Stand> {
  claim every other: Stand {
    result.has(other) == is_other_stand(stand_count, stand, other)
  }

  List.filled_by(stand_count, each => Stand(each)).filter(other => other != stand)
}
