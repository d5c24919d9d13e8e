// Finds why a bone can't be on a skeleton, from the evidence and the pairs already ruled out.
import ./anatomy { Bone, BoneId, Part, bones_of }
import ./museum { Stand }
import ./notes { Remark, Species }
import ./pairs { Pair }
import ./sizes { SizeRange }

pub type Reason =
  | against_note(Remark)
  | no_partner(Part, List<(BoneId, Obstacle)>)
  | needed_elsewhere(by: Stand, lost: List<BoneId>)
  | crowded_out(by: BoneId, lost: List<Stand>)
  | trial

// What keeps another bone from being this one's partner.
pub type Obstacle =
  | size(own: SizeRange, other: SizeRange)
  | stain
  | joint(hanging: BoneId, holder: BoneId)
  | ruled_out

// Returns the first reason that holds, short of trial.
pub fn find(crate: [Bone], species: [Species], earlier: Set<Pair>, pair: Pair) -> Reason? {
  against_note(crate[pair.bone], species[pair.stand])
    else no_partner(crate, species[pair.stand], earlier, pair)
    else needed_elsewhere(crate, species.size, earlier, pair)
    else crowded_out(crate, species.size, earlier, pair)
}

fn against_note(bone: Bone, species: Species) -> Reason? {
  :against_note(try species.remarks.first_where(remark => not remark.allows(bone)))
}

fn no_partner(crate: [Bone], species: Species, earlier: Set<Pair>, pair: Pair) -> Reason? {
  for part in Part.all {
    if part == crate[pair.bone].part { continue }
    if obstacles(crate, species, earlier, pair, part) is some(found) {
      return :no_partner(part, found)
    }
  }

  none
}

// Returns none if any bone of this part could be the partner.
fn obstacles(
  crate: [Bone],
  species: Species,
  earlier: Set<Pair>,
  pair: Pair,
  part: Part,
) -> List<(BoneId, Obstacle)>? {
  var found = List<(BoneId, Obstacle)>()
  for id, bone in crate {
    if bone.part == part {
      found.push((id, try obstacle(crate, species, earlier, pair, id)))
    }
  }

  found
}

fn obstacle(
  crate: [Bone],
  species: Species,
  earlier: Set<Pair>,
  pair: Pair,
  id: BoneId,
) -> Obstacle? {
  (own, other) = (crate[pair.bone], crate[id])
  if species.measure(pair.bone, own) is some(a) and species.measure(id, other) is some(b) {
    if not a.sizes().overlaps(b.sizes()) { return :size(a.sizes(), b.sizes()) }
  }

  if not own.stain.touches(other.stain) { return :stain }
  if own.part.parent == other.part and not own.fits(other) { return :joint(pair.bone, id) }
  if other.part.parent == own.part and not other.fits(own) { return :joint(id, pair.bone) }
  if earlier.has(Pair { bone: id, stand: pair.stand }) { :ruled_out } else { none }
}

fn needed_elsewhere(crate: [Bone], stand_count: Size, earlier: Set<Pair>, pair: Pair) -> Reason? {
  lost = other_bones(crate, pair.bone)
  for stand in other_stands(stand_count, pair.stand) {
    if lost.all(bone => earlier.has(Pair { bone, stand })) { return :needed_elsewhere(stand, lost) }
  }

  none
}

fn crowded_out(crate: [Bone], stand_count: Size, earlier: Set<Pair>, pair: Pair) -> Reason? {
  lost = other_stands(stand_count, pair.stand)
  for bone in other_bones(crate, pair.bone) {
    if lost.all(stand => earlier.has(Pair { bone, stand })) { return :crowded_out(bone, lost) }
  }

  none
}

// Lists the other bones of the same part.
fn other_bones(crate: [Bone], id: BoneId) -> List<BoneId> {
  bones_of(crate, crate[id].part).filter(other => other != id)
}

fn other_stands(stand_count: Size, stand: Stand) -> List<Stand> {
  List.filled_by(stand_count, each => Stand(each)).filter(other => other != stand)
}
