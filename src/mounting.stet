// Makes the hall follow the player's sheet. Nothing here is given the notes or the true owners.
// `before` is always the hall before the mount, and `after` is the one that it makes.
part mounting_proof

import ./anatomy { BoneId, Part }
import ./hall { Hall, Place, Refusal, Stand, has_same_bones }
import ./pairs { Pair }

// A bone's bid for its place on a skeleton. Of two bids for one place, the lower wins.
data Bid { part: Int, has_other_letters: Bool, is_newcomer: Bool, bone: BoneId, stand: Stand }

Bid is Ordered

// The bone has this letter left, and no other. This is the rule that `only_letter` is checked
// against.
spec fn has_just(before: Hall, struck: Set<Pair>, bone: BoneId, stand: Stand) -> Bool {
  stand < before.stand_count and every each in 0..before.stand_count {
    struck.has(Pair { bone, stand: each }) == (each != stand)
  }
}

// The sheet sends the bone to this skeleton, or lets it stay there.
spec fn is_bound_for(before: Hall, struck: Set<Pair>, bone: BoneId, stand: Stand) -> Bool {
  has_just(before, struck, bone, stand)
    or (before.stand_under(bone) == stand and not struck.has(Pair { bone, stand }))
}

// A bone with just that letter comes first, then the one that's there, and then the lower number.
spec fn gives_way(before: Hall, struck: Set<Pair>, stand: Stand, bone: BoneId, to: BoneId) -> Bool {
  has_just(before, struck, to, stand)
    and (not has_just(before, struck, bone, stand)
      or before.stand_under(to) == stand
      or (before.stand_under(bone) != stand and to < bone))
}

// The bone is on the skeleton that it's bound for. Or else it's loose on the bench, and that
// skeleton has no place that it fits, or has a bone there that it gives way to.
pub spec fn is_placed_by_sheet(before: Hall, struck: Set<Pair>, after: Hall, id: BoneId) -> Bool {
  bone = after.crate.get(id) else return false
  if after.stand_under(id) is some(stand) { return is_bound_for(before, struck, id, stand) }
  after.places[id] == :bench and every stand in 0..after.stand_count, place: Place {
    if is_bound_for(before, struck, id, stand)
        and after.is_place_for(bone.part, stand, place)
        and after.would_hold(place, id) {
      any other, held_by in after.places {
        held_by == place
          and after.crate[other].part == bone.part
          and gives_way(before, struck, stand, id, other)
      }
    }
  }
}

// This is the rule that `mount` is checked against.
pub spec fn follows_sheet(before: Hall, struck: Set<Pair>, after: Hall) -> Bool {
  every id in 0..after.crate.size { is_placed_by_sheet(before, struck, after, id) }
}

pub fn mount(edit hall: Hall, struck: Set<Pair>) {
  claim hall.crate == (old hall).crate and hall.stand_count == (old hall).stand_count
  claim fails == follows_sheet(old hall, struck, old hall)
  claim if succeeds { follows_sheet(old hall, struck, hall) } else { identical(hall, old hall) }

  // No bone is left on a skeleton that's struck for it, even if the mount is refused.
  claim every pair in struck { hall.stand_under(pair.bone) != pair.stand }

  // A bone that the sheet leaves in doubt is never put on a skeleton that it wasn't on.
  claim every id in 0..hall.crate.size, other in 0..hall.stand_count {
    if hall.stand_under(id) is some(stand) and (old hall).stand_under(id) != stand {
      other == stand or struck.has(Pair { bone: id, stand: other })
    }
  }

  after = hall_by_sheet(hall, struck)
  proof only_one_hall_follows(hall, struck, hall, after)
  if after.places == hall.places { fail Refusal.nothing_to_do }
  hall = after
}

fn hall_by_sheet(before: Hall, struck: Set<Pair>) -> Hall {
  claim has_same_bones(result, before) and follows_sheet(before, struck, result)
  claim never panics
  claim terminates

  var after = before.emptied()
  queue = bids(before, struck)
  for at, bid in queue {
    invariant has_same_bones(after, before) and has_met(before, struck, after, queue, at)

    spec so_far = after

    // A bone stays on the bench if it doesn't fit, or a better bid has taken the place.
    if after.place_for(before.crate[bid.bone].part, bid.stand) is some(place) {
      after.move_limb(bid.bone, place) catch _ {}
    }

    proof one_more_bid(before, struck, so_far, after, queue, at)
  }

  after
}

// Each part comes after the one that it hangs from, so a bone's holder is settled before it is.
fn bids(before: Hall, struck: Set<Pair>) -> List<Bid> {
  claim is_queue(before, struck, result)

  var found = List<Bid>()
  for bone in 0..before.crate.size {
    invariant every id in 0..bone, stand in 0..before.stand_count {
      if is_bound_for(before, struck, id, stand) {
        any bid in found { bid.bone == id }
      }
    }

    if bid_of(before, struck, bone) is some(bid) { found.push(bid) }
  }

  found.sort()
  proof sorted_bids_are_queue(before, struck, found)
  found
}

// Returns none if the bone is bound for the bench.
fn bid_of(before: Hall, struck: Set<Pair>, bone: BoneId) -> Bid? {
  require bone < before.crate.size
  claim if result is some(bid) {
    bid.bone == bone and is_true_bid(before, struck, bid)
  } else {
    every stand in 0..before.stand_count { not is_bound_for(before, struck, bone, stand) }
  }

  (only, now) = (only_letter(before, struck, bone), before.stand_of(bone))
  stand = try (only else now)
  if struck.has(Pair { bone, stand }) { return none }
  Bid {
    part: Int(before.crate[bone].part),
    has_other_letters: only is none,
    is_newcomer: now != stand,
    bone,
    stand,
  }
}

// Returns none if the bone has several letters left, or none.
fn only_letter(before: Hall, struck: Set<Pair>, bone: BoneId) -> Stand? {
  claim if result is some(stand) { has_just(before, struck, bone, stand) }
  claim every stand in 0..before.stand_count {
    if has_just(before, struck, bone, stand) { result == stand }
  }

  var only: Stand? = none
  for stand in 0..before.stand_count {
    invariant if only is some(found) { found < stand }
    invariant every each in 0..stand { struck.has(Pair { bone, stand: each }) == (only != each) }

    if struck.has(Pair { bone, stand }) { continue }
    if only is some(first) {
      prove not struck.has(Pair { bone, stand: first })
      return none
    }

    only = stand
  }

  only
}
