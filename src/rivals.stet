// Searches for a way to mount the crate that agrees with the evidence, but gives a skull to some
// other beast than its own.
import ./anatomy { Bone, BoneId, Part }
import ./museum { Stand }
import ./notes { Species }
import ./sizes { SizeRange }

// One bone on one stand, with the body sizes that it would imply there.
pub data Placement { bone: BoneId, part: Part, stand: Stand, sizes: SizeRange? }

// Every bone needs an owner, and every stand needs each part.
type Need = owner(BoneId) | part(Stand, Part)

// Returns none if the evidence leaves each skull no owner but the one in `owners`.
pub fn find_rival(crate: [Bone], species: [Species], owners: [Stand]) -> List<Placement>? {
  require owners.size == crate.size

  options = allowed_placements(crate, species)
  needs = all_needs(crate.size, species.size)
  for id, bone in crate {
    if bone.part != :skull { continue }
    others = options.filter(option => option.bone != id or option.stand != owners[id])
    if search(crate, others, needs) is some(rival) { return rival }
  }

  none
}

fn allowed_placements(crate: [Bone], species: [Species]) -> List<Placement> {
  var options = List<Placement>()
  for id, bone in crate {
    for stand, each in species {
      if each.allows(bone) { options.push(placement(each, stand, id, bone)) }
    }
  }

  options
}

fn placement(species: Species, stand: Stand, id: BoneId, bone: Bone) -> Placement {
  sizes = species.measure(id, bone).map(measurement => measurement.sizes())
  Placement { bone: id, part: bone.part, stand, sizes }
}

fn all_needs(bone_count: Size, stand_count: Size) -> List<Need> {
  var needs = List<Need>()
  for id in 0..bone_count { needs.push(:owner(id)) }
  for stand in 0..stand_count {
    for part in Part.all { needs.push(:part(stand, part)) }
  }

  needs
}

// Backtracks, always from the need that has the fewest options left.
fn search(crate: [Bone], options: [Placement], needs: [Need]) -> List<Placement>? {
  need = needs.min_by(each => options.count(option => option.meets(each))) else return []
  for choice in options {
    if not choice.meets(need) { continue }
    options_left = options.filter(option => can_coexist(crate, choice, option))
    needs_left = needs.filter(each => not choice.meets(each))
    if search(crate, options_left, needs_left) is some(rest) { return rest + [choice] }
  }

  none
}

fn Placement.meets(self, need: Need) -> Bool {
  match need {
    :owner(id) => @bone == id
    :part(stand, part) => @stand == stand and @part == part
  }
}

// Testing bones in pairs is enough, since ranges that all overlap each other have a size in common.
fn can_coexist(crate: [Bone], a: Placement, b: Placement) -> Bool {
  if a.bone == b.bone { return false }
  if a.stand != b.stand { return true }

  (first, second) = (crate[a.bone], crate[b.bone])
  if a.part == b.part or not first.stain.touches(second.stain) { return false }
  if a.part.parent == b.part and not first.fits(second) { return false }
  if b.part.parent == a.part and not second.fits(first) { return false }
  if a.sizes is some(one) and b.sizes is some(other) { one.overlaps(other) } else { true }
}
