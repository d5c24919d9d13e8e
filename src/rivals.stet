// Searches for a way to mount the crate that agrees with the evidence, but gives a skull to some
// other beast than its own.
import ./anatomy { Bone, BoneId, Part }
import ./museum { Stand }
import ./notes { Species }
import ./sizes { SizeRange }

// One bone on one stand, with the body sizes that it would imply there.
pub data Placement { bone: BoneId, part: Part, stand: Stand, sizes: SizeRange? }

// Every bone needs an owner, and every stand needs each part.
type Need = owner(BoneId) | part(Stand, Part)

// Returns none if the evidence leaves each skull no owner but the one in `owners`.
pub fn find_rival(crate: [Bone], species: [Species], owners: [Stand]) -> List<Placement>? {
  require owners.size == crate.size

  options = allowed_placements(crate, species)
  needs = all_needs(crate.size, species.size)
  var dead_ends = List.filled(needs.size, 0)
  for id, bone in crate {
    if bone.part != :skull { continue }
    others = options.filter(option => option.bone != id or option.stand != owners[id])
    if search(crate, others, needs, edit dead_ends) is some(rival) { return rival }
  }

  none
}

fn allowed_placements(crate: [Bone], species: [Species]) -> List<Placement> {
  var options = List<Placement>()
  for id, bone in crate {
    for stand, each in species {
      if each.allows(bone) { options.push(placement(each, stand, id, bone)) }
    }
  }

  options
}

fn placement(species: Species, stand: Stand, id: BoneId, bone: Bone) -> Placement {
  sizes = species.measure(id, bone).map(measurement => measurement.sizes())
  Placement { bone: id, part: bone.part, stand, sizes }
}

fn all_needs(bone_count: Size, stand_count: Size) -> List<Need> {
  var needs = List<Need>()
  for id in 0..bone_count { needs.push(:owner(id)) }
  for stand in 0..stand_count {
    for part in Part.all { needs.push(:part(stand, part)) }
  }

  needs
}

// Finds placements that meet every need, by backtracking.
fn search(
  crate: [Bone],
  options: [Placement],
  needs: [Need],
  edit dead_ends: List<Int>,
) -> List<Placement>? {
  need = most_pressing(crate.size, options, needs, dead_ends) else return []
  for choice in options {
    if not choice.meets(need) { continue }
    options_left = options.filter(option => can_coexist(crate, choice, option))
    needs_left = needs.filter(each => not choice.meets(each))
    if search(crate, options_left, needs_left, edit dead_ends) is some(rest) {
      return rest + [choice]
    }
  }

  dead_ends[need.position(crate.size)] += 1
  none
}

// Picks a need that has few options, and has often been a dead end. Without the second, a search
// that must fail at the tails tries every way of mounting the arms first, which can take minutes.
fn most_pressing(bone_count: Size, options: [Placement], needs: [Need], dead_ends: [Int]) -> Need? {
  var counts = List.filled(dead_ends.size, 0)
  for option in options {
    counts[Need.owner(option.bone).position(bone_count)] += 1
    counts[Need.part(option.stand, option.part).position(bone_count)] += 1
  }

  needs.min_by(need => {
    at = need.position(bone_count)
    if counts[at] <= 1 { F64(counts[at] - 2) } else { F64(counts[at]) / F64(1 + dead_ends[at]) }
  })
}

// Returns the need's position in `all_needs`.
fn Need.position(self, bone_count: Size) -> Int {
  match self {
    :owner(id) => id
    :part(stand, part) => bone_count + stand * Part.all.size + Int(part)
  }
}

fn Placement.meets(self, need: Need) -> Bool {
  match need {
    :owner(id) => @bone == id
    :part(stand, part) => @stand == stand and @part == part
  }
}

// Testing bones in pairs is enough, since ranges that all overlap each other have a size in common.
fn can_coexist(crate: [Bone], a: Placement, b: Placement) -> Bool {
  if a.bone == b.bone { return false }
  if a.stand != b.stand { return true }

  (first, second) = (crate[a.bone], crate[b.bone])
  if a.part == b.part or not first.stain.touches(second.stain) { return false }
  if a.part.parent == b.part and not first.fits(second) { return false }
  if b.part.parent == a.part and not second.fits(first) { return false }
  if a.sizes is some(one) and b.sizes is some(other) { one.overlaps(other) } else { true }
}
