// Searches for a winning arrangement: one that gives a skull another owner, or has a given pair.
//
// The order of this search settles which puzzle a seed makes, since each field note is picked to
// rule out the first rival that's found. If you change the order of the skulls, options or needs,
// their scores, or how long dead ends are remembered, every claim will still hold, but seeds will
// make other puzzles. A test in puzzle.tests catches that.
part search_proof

import ./anatomy { Bone, BoneId, Part }
import ./arrangements {
  Arrangement, are_ruled_out, has_part, is_ruled_out, is_winning_arrangement, settles_skulls,
}
import ./hall { Stand }
import ./notes { Species, permits }
import ./pairs { Pair }
import ./sizes { SizeRange }
import ./verdict

// One bone on one stand, with the body sizes that it would imply there.
data Placement { bone: BoneId, part: Part, stand: Stand, sizes: SizeRange? }

// Every bone needs an owner, and every stand needs each part.
type Need = owner(BoneId) | part(Stand, Part)

// `dead_ends` counts how often each need couldn't be met, and carries over from one `find` to the
// next.
data Search { options: List<Placement>, needs: List<Need>, dead_ends: List<Int> }

// Returns a rival, which is a winning arrangement that gives some skull another owner than `owners`
// does. Returns none if there isn't one.
pub fn find_rival(crate: [Bone], species: [Species], owners: [Stand]) -> Arrangement? {
  require owners.size == crate.size
  claim if result is none { settles_skulls(crate, species, owners) }

  var search = Search(crate, species)
  for id, bone in crate {
    invariant every other: Arrangement {
      every earlier in 0..id {
        if crate[earlier].part == :skull and is_winning_arrangement(crate, species, other) {
          other.get(earlier) == owners.get(earlier)
        }
      }
    }

    if bone.part != :skull { continue }
    owned = Pair { bone: id, stand: owners[id] }
    if search.find(crate, species, pair => pair != owned) is some(rival) { return rival }
  }

  none
}

// Returns a winning arrangement that has this pair, if there is one. Leaving out the pairs that are
// known to be ruled out only makes the search quicker.
pub fn find_with_pair(
  crate: [Bone],
  species: [Species],
  ruled_out: Set<Pair>,
  pair: Pair,
) -> Arrangement? {
  require pair.bone < crate.size
  claim if result is none and are_ruled_out(crate, species, ruled_out) {
    is_ruled_out(crate, species, pair)
  }

  claim if result is some(owners) {
    is_winning_arrangement(crate, species, owners) and owners[pair.bone] == pair.stand
  }

  var search = Search(crate, species)
  search.find(crate, species, each => {
    (each.bone != pair.bone or each.stand == pair.stand) and not ruled_out.has(each)
  })
}

fn Search.new(crate: [Bone], species: [Species]) -> Search {
  claim result.is_set_up_for(crate, species)

  needs = all_needs(crate.size, species.size)
  dead_ends = List.filled(needs.size, 0)
  Search { options: allowed_placements(crate, species), needs, dead_ends }
}

// Returns a winning arrangement that has only pairs that it may use, if there is one.
fn Search.find(
  edit self,
  crate: [Bone],
  species: [Species],
  may_use: fn(Pair) -> Bool,
) -> Arrangement? {
  proved require @is_set_up_for(crate, species)
  claim @is_set_up_for(crate, species)
  claim if result is some(owners) {
    is_winning_arrangement(crate, species, owners)
      and every bone, stand in owners { may_use(Pair { bone, stand }) }
  }

  claim if result is none {
    every owners: Arrangement {
      if is_winning_arrangement(crate, species, owners) {
        any bone in 0..crate.size { not may_use(Pair { bone, stand: owners[bone] }) }
      }
    }
  }

  options = @options.filter(option => may_use(Pair { bone: option.bone, stand: option.stand }))
  prove every owners: Arrangement {
    if is_winning_arrangement(crate, species, owners)
        and every bone in 0..crate.size { may_use(Pair { bone, stand: owners[bone] }) } {
      completes(crate, options, @needs, owners)
    }
  } by {
    arrangement_completes(crate, species, options, @needs, owners)
  }

  found = try backtrack(crate, options, @needs, edit @dead_ends)
  stands = stands_in(found, crate.size)
  proof found_placements_win(crate, species, found, stands)
  stands
}

fn stands_in(found: [Placement], bone_count: Size) -> Arrangement {
  claim result.size == bone_count and every id, stand in result { offers(found, id, stand) }

  List.filled_by(bone_count, id => {
    found.first_where(each => each.bone == id)?.stand else panic("every bone needs an owner")
  })
}

fn allowed_placements(crate: [Bone], species: [Species]) -> List<Placement> {
  claim every option in result { is_genuine(crate, species, option) }
  claim every id in 0..crate.size, stand in 0..species.size {
    if permits(species[stand], crate[id]) { offers(result, id, stand) }
  }

  var options = List<Placement>()
  for id, bone in crate {
    for stand, each in species {
      if each.allows(bone) { options.push(placement(each, stand, id, bone)) }
    }
  }

  options
}

fn placement(species: Species, stand: Stand, id: BoneId, bone: Bone) -> Placement {
  claim result.bone == id and result.stand == stand and describes(result, species, bone)

  sizes = species.measure(id, bone).map(measurement => measurement.sizes())
  Placement { bone: id, part: bone.part, stand, sizes }
}

fn all_needs(bone_count: Size, stand_count: Size) -> List<Need> {
  claim every need in result { is_in_range(need, bone_count, stand_count) }
  claim every id in 0..bone_count { result.has(:owner(id)) }
  claim every stand in 0..stand_count, part: Part { result.has(:part(stand, part)) }

  var needs = List<Need>()
  for id in 0..bone_count { needs.push(:owner(id)) }
  for stand in 0..stand_count {
    for part in Part.all { needs.push(:part(stand, part)) }
  }

  needs
}

// Finds placements that meet every need.
fn backtrack(
  crate: [Bone],
  options: [Placement],
  needs: [Need],
  edit dead_ends: List<Int>,
) -> List<Placement>? {
  claim if result is none {
    every owners: Arrangement { not completes(crate, options, needs, owners) }
  }

  claim if result is some(found) {
    every each in found { options.has(each) }
      and every each in needs { is_met(found, each) }
      and all_coexist(crate, found)
  }

  need = most_pressing(crate.size, options, needs, dead_ends) else return []
  for at, choice in options {
    // No way to meet the needs makes one of the choices that have been tried.
    invariant every owners: Arrangement {
      every tried in options[..at] {
        if tried.meets(need) and chooses(owners, tried) {
          not completes(crate, options, needs, owners)
        }
      }
    }

    if not choice.meets(need) { continue }
    options_left = options.filter(option => can_coexist(crate, choice, option))
    needs_left = needs.filter(each => not choice.meets(each))
    if backtrack(crate, options_left, needs_left, edit dead_ends) is some(rest) {
      return rest + [choice]
    }

    // What was pruned is of no use to owners that make this choice.
    prove every owners: Arrangement {
      if chooses(owners, choice) { not completes(crate, options, needs, owners) }
    }
  }

  dead_ends[need.position(crate.size)] += 1
  none
}

// Picks the first of the needs that have the lowest score.
fn most_pressing(bone_count: Size, options: [Placement], needs: [Need], dead_ends: [Int]) -> Need? {
  var counts = List.filled(dead_ends.size, 0)
  for option in options {
    counts[Need.owner(option.bone).position(bone_count)] += 1
    counts[Need.part(option.stand, option.part).position(bone_count)] += 1
  }

  needs.min_by(need => {
    at = need.position(bone_count)
    score(counts[at], dead_ends[at])
  })
}

// A need with no option ends this branch at once, and one with a single option takes no guess. So
// those come first, in that order, and are scored below zero, where no ratio can reach them.
// Next is a need that has few options, and has often been a dead end. Without the dead ends, a
// search that must fail at the tails tries every way of mounting the arms first, which can take
// minutes.
fn score(option_count: Int, dead_end_count: Int) -> F64 {
  if option_count > 1 { return F64(option_count) / F64(1 + dead_end_count) }
  if option_count == 0 { -2.0 } else { -1.0 }
}

// Returns the need's position in `all_needs`.
fn Need.position(self, bone_count: Size) -> Int {
  match self {
    :owner(id) => id
    :part(stand, part) => bone_count + stand * Part.all.size + Int(part)
  }
}

fn Placement.meets(self, need: Need) -> Bool {
  match need {
    :owner(id) => @bone == id
    :part(stand, part) => @stand == stand and @part == part
  }
}

// Testing bones in pairs is enough, since ranges that all overlap each other have a size in common.
fn can_coexist(crate: [Bone], a: Placement, b: Placement) -> Bool {
  if a.bone == b.bone { return false }
  if a.stand != b.stand { return true }

  (first, second) = (crate[a.bone], crate[b.bone])
  if a.part == b.part or not first.stain.touches(second.stain) { return false }
  if a.part.parent == b.part and not first.fits(second) { return false }
  if b.part.parent == a.part and not second.fits(first) { return false }
  if a.sizes is some(one) and b.sizes is some(other) { one.overlaps(other) } else { true }
}
