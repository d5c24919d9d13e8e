// Why meeting the bids in order gives the hall that the sheet calls for, and why there's only one.
// `so_far` is the new hall while it's being filled, and `next` is that hall after one more bid.
part of mounting

spec fn is_true_bid(before: Hall, struck: Set<Pair>, bid: Bid) -> Bool {
  before.crate.get(bid.bone) is some(bone)
    and bid.part == Int(bone.part)
    and bid.stand < before.stand_count
    and is_bound_for(before, struck, bid.bone, bid.stand)
    and bid.has_other_letters == not has_just(before, struck, bid.bone, bid.stand)
    and bid.is_newcomer == (before.stand_under(bid.bone) != bid.stand)
}

// Each bone that's bound for a skeleton has a bid there.
spec fn are_all_bids(before: Hall, struck: Set<Pair>, queue: [Bid]) -> Bool {
  every bid in queue { is_true_bid(before, struck, bid) }
    and every id in 0..before.crate.size, stand in 0..before.stand_count {
      if is_bound_for(before, struck, id, stand) {
        any bid in queue { bid.bone == id }
      }
    }
}

spec fn may_follow(before: Hall, struck: Set<Pair>, later: Bid, earlier: Bid) -> Bool {
  earlier.part <= later.part
    and if earlier.part == later.part
        and earlier.stand == later.stand
        and earlier.bone != later.bone {
          gives_way(before, struck, later.stand, later.bone, earlier.bone)
        } else {
          true
        }
}

spec fn is_queue(before: Hall, struck: Set<Pair>, queue: [Bid]) -> Bool {
  are_all_bids(before, struck, queue)
    and every b in 0..queue.size, a in 0..b { may_follow(before, struck, queue[b], queue[a]) }
}

// The bones of the first `count` bids are placed, and the others are loose on the bench.
spec fn has_met(before: Hall, struck: Set<Pair>, so_far: Hall, queue: [Bid], count: Int) -> Bool {
  0 <= count <= queue.size
    and every at in 0..count { is_placed_by_sheet(before, struck, so_far, queue[at].bone) }
    and every id, place in so_far.places {
      place == :bench or any at in 0..count { queue[at].bone == id }
    }
}

// A mounted bone is in the one place that its skeleton has for that part.
proof fn bone_has_one_place(hall: Hall, id: BoneId, stand: Stand) {
  require id < hall.crate.size and hall.stand_under(id) == stand
  claim stand < hall.stand_count and hall.would_hold(hall.places[id], id)
  claim every place: Place {
    hall.is_place_for(hall.crate[id].part, stand, place) == (place == hall.places[id])
  }

  claim every other, bone in hall.crate {
    if bone.part == hall.crate[id].part and hall.stand_under(other) == stand { other == id }
  }
}

proof fn sorted_bids_are_queue(before: Hall, struck: Set<Pair>, queue: [Bid]) {
  require are_all_bids(before, struck, queue)
  require every b in 0..queue.size, a in 0..b { queue[a] <= queue[b] }
  claim is_queue(before, struck, queue)
}

// The bone is moved to its place on that skeleton, if there is one and it can be.
spec fn has_tried(so_far: Hall, bid: Bid, next: Hall) -> Bool {
  bone = so_far.crate.get(bid.bone) else return false
  now = next.places.get(bid.bone) else return false
  every id, place in next.places { id == bid.bone or place == so_far.places.get(id) }
    and if now == so_far.places[bid.bone] {
      every place: Place {
        not (so_far.is_place_for(bone.part, bid.stand, place)
          and so_far.can_move_limb(bid.bone, place))
      }
    } else {
      so_far.is_place_for(bone.part, bid.stand, now)
    }
}

// Each bone is loose on the bench, or on the skeleton that it's bound for.
spec fn is_grounded(before: Hall, struck: Set<Pair>, so_far: Hall) -> Bool {
  every id, place in so_far.places {
    if place != :bench {
      so_far.stand_under(id) is some(stand) and is_bound_for(before, struck, id, stand)
    }
  }
}

proof fn one_more_bid(
  before: Hall,
  struck: Set<Pair>,
  so_far: Hall,
  next: Hall,
  queue: [Bid],
  at: Int,
) {
  require has_same_bones(so_far, before) and has_same_bones(next, before)
  require is_queue(before, struck, queue)
    and at < queue.size
    and has_met(before, struck, so_far, queue, at)
  require has_tried(so_far, queue[at], next)
  claim has_met(before, struck, next, queue, at + 1)

  bid = queue[at]
  prove is_grounded(before, struck, so_far)
  prove every id, place in so_far.places {
    if place != :bench
        and id != bid.bone
        and before.crate[id].part == before.crate[bid.bone].part
        and so_far.stand_under(id) == bid.stand {
      gives_way(before, struck, bid.stand, bid.bone, id)
    }
  } by {
    prove every earlier in 0..at {
      if queue[earlier].bone == id and so_far.stand_under(id) == bid.stand {
        queue[earlier].stand == bid.stand and may_follow(before, struck, bid, queue[earlier])
      }
    }
  }

  bidder_is_placed(before, struck, so_far, next, bid)
  prove every earlier in 0..at {
    is_placed_by_sheet(before, struck, next, queue[earlier].bone)
  } by {
    if queue[earlier].bone != bid.bone {
      earlier_stays_placed(before, struck, so_far, next, bid, queue[earlier].bone)
    }
  }
}

proof fn bidder_is_placed(before: Hall, struck: Set<Pair>, so_far: Hall, next: Hall, bid: Bid) {
  require has_same_bones(so_far, before) and has_same_bones(next, before)
  require is_true_bid(before, struck, bid)
    and has_tried(so_far, bid, next)
    and is_grounded(before, struck, so_far)
  require every id, bone in before.crate {
    if id != bid.bone
        and bone.part == before.crate[bid.bone].part
        and so_far.stand_under(id) == bid.stand {
      gives_way(before, struck, bid.stand, bid.bone, id)
    }
  }

  claim is_placed_by_sheet(before, struck, next, bid.bone)
}

proof fn earlier_stays_placed(
  before: Hall,
  struck: Set<Pair>,
  so_far: Hall,
  next: Hall,
  bid: Bid,
  id: BoneId,
) {
  require has_same_bones(so_far, before) and has_same_bones(next, before)
  require is_true_bid(before, struck, bid)
    and has_tried(so_far, bid, next)
    and is_grounded(before, struck, so_far)
  require id < before.crate.size and id != bid.bone and Int(before.crate[id].part) <= bid.part
  require is_placed_by_sheet(before, struck, so_far, id)
  claim is_placed_by_sheet(before, struck, next, id)
}

// The sheet and the hall settle where every bone goes, so nothing else can affect it.
pub proof fn only_one_hall_follows(before: Hall, struck: Set<Pair>, a: Hall, b: Hall) {
  require has_same_bones(a, before) and has_same_bones(b, before)
  claim if follows_sheet(before, struck, a) and follows_sheet(before, struck, b) {
    a.places == b.places
  }

  if follows_sheet(before, struck, a) and follows_sheet(before, struck, b) {
    prove every id in 0..before.crate.size { a.places[id] == b.places[id] } by {
      places_agree(before, struck, a, b, Part.all.size)
    }
  }
}

spec fn agree_before(a: Hall, b: Hall, part: Int) -> Bool {
  every id, bone in a.crate {
    if Int(bone.part) < part { a.places.get(id) == b.places.get(id) }
  }
}

proof fn places_agree(before: Hall, struck: Set<Pair>, a: Hall, b: Hall, part: Int) {
  require has_same_bones(a, before) and has_same_bones(b, before)
  require follows_sheet(before, struck, a) and follows_sheet(before, struck, b)
  decreases part
  claim agree_before(a, b, part)

  if part > 0 {
    places_agree(before, struck, a, b, part - 1)
    prove every id, bone in before.crate {
      if Int(bone.part) == part - 1 { a.places[id] == b.places[id] }
    } by {
      if Int(before.crate[id].part) == part - 1 {
        if a.stand_under(id) is some(stand) { bone_lands_alike(before, struck, a, b, id, stand) }
        if b.stand_under(id) is some(stand) { bone_lands_alike(before, struck, b, a, id, stand) }
      }
    }
  }
}

// If two halls that follow the sheet agree on the earlier parts, a bone that one of them mounts is
// in the same place in the other.
proof fn bone_lands_alike(
  before: Hall,
  struck: Set<Pair>,
  a: Hall,
  b: Hall,
  id: BoneId,
  stand: Stand,
) {
  require has_same_bones(a, before) and has_same_bones(b, before)
  require follows_sheet(before, struck, a) and follows_sheet(before, struck, b)
  require id < before.crate.size and a.stand_under(id) == stand
  require agree_before(a, b, Int(before.crate[id].part))
  claim b.places[id] == a.places[id]

  (part, place) = (before.crate[id].part, a.places[id])
  bone_has_one_place(a, id, stand)
  prove b.is_place_for(part, stand, place) and b.would_hold(place, id)
  prove is_bound_for(before, struck, id, stand) and is_placed_by_sheet(before, struck, b, id)
  if b.stand_under(id) is some(other_stand) {
    prove other_stand == stand
  } else {
    // Two bones can't each give way to the other.
    if before.stand_under(id) == stand { bone_has_one_place(before, id, stand) }
    prove every other, held_by in b.places {
      if held_by == place and before.crate[other].part == part {
        not gives_way(before, struck, stand, id, other)
      }
    } by {
      if b.places[other] == place
          and before.crate[other].part == part
          and gives_way(before, struck, stand, id, other) {
        prove a.would_hold(place, other) and is_placed_by_sheet(before, struck, a, other)
        prove a.stand_under(other) is none
      }
    }
  }
}
