// Why meeting the bids in order gives the hall that the sheet calls for, and why there's only one.
part of mounting

spec fn is_true_bid(hall: Museum, struck: Set<Pair>, bid: Bid) -> Bool {
  hall.crate.get(bid.bone) is some(bone)
    and bid.part == Int(bone.part)
    and bid.stand < hall.stand_count
    and is_bound_for(hall, struck, bid.bone, bid.stand)
    and bid.has_other_letters == not has_just(hall, struck, bid.bone, bid.stand)
    and bid.is_newcomer == (hall.stand_under(bid.bone) != bid.stand)
}

// Each bone that's bound for a skeleton has a bid there.
spec fn are_all_bids(hall: Museum, struck: Set<Pair>, queue: [Bid]) -> Bool {
  every bid in queue { is_true_bid(hall, struck, bid) }
    and every id in 0..hall.crate.size, stand in 0..hall.stand_count {
      if is_bound_for(hall, struck, id, stand) {
        any bid in queue { bid.bone == id }
      }
    }
}

spec fn may_follow(hall: Museum, struck: Set<Pair>, later: Bid, earlier: Bid) -> Bool {
  earlier.part <= later.part
    and if earlier.part == later.part
        and earlier.stand == later.stand
        and earlier.bone != later.bone {
          gives_way(hall, struck, later.stand, later.bone, earlier.bone)
        } else {
          true
        }
}

spec fn is_queue(hall: Museum, struck: Set<Pair>, queue: [Bid]) -> Bool {
  are_all_bids(hall, struck, queue)
    and every b in 0..queue.size, a in 0..b { may_follow(hall, struck, queue[b], queue[a]) }
}

// The bones of the first `count` bids are placed, and the others are loose on the bench.
spec fn has_met(
  hall: Museum,
  struck: Set<Pair>,
  mounted: Museum,
  queue: [Bid],
  count: Int,
) -> Bool {
  0 <= count <= queue.size
    and every at in 0..count { is_placed_by_sheet(hall, struck, mounted, queue[at].bone) }
    and every id, place in mounted.places {
      place == :bench or any at in 0..count { queue[at].bone == id }
    }
}

// A mounted bone is in the one place that its skeleton has for that part.
proof fn is_in_its_place(hall: Museum, id: BoneId, stand: Stand) {
  require id < hall.crate.size and hall.stand_under(id) == stand
  claim stand < hall.stand_count and hall.would_hold(hall.places[id], id)
  claim every place: Place {
    hall.is_place_for(hall.crate[id].part, stand, place) == (place == hall.places[id])
  }

  claim every other, bone in hall.crate {
    if bone.part == hall.crate[id].part and hall.stand_under(other) == stand { other == id }
  }
}

proof fn sorted_bids_are_queue(hall: Museum, struck: Set<Pair>, queue: [Bid]) {
  require are_all_bids(hall, struck, queue)
  require every b in 0..queue.size, a in 0..b { queue[a] <= queue[b] }
  claim is_queue(hall, struck, queue)
}

// The bone is moved to its place on that skeleton, if there is one and it can be.
spec fn has_tried(before: Museum, bid: Bid, after: Museum) -> Bool {
  bone = before.crate.get(bid.bone) else return false
  now = after.places.get(bid.bone) else return false
  every id, place in after.places { id == bid.bone or place == before.places.get(id) }
    and if now == before.places[bid.bone] {
      every place: Place {
        not (before.is_place_for(bone.part, bid.stand, place)
          and before.can_move_limb(bid.bone, place))
      }
    } else {
      before.is_place_for(bone.part, bid.stand, now)
    }
}

// Each bone is loose on the bench, or on the skeleton that it's bound for.
spec fn is_grounded(hall: Museum, struck: Set<Pair>, mounted: Museum) -> Bool {
  every id, place in mounted.places {
    if place != :bench {
      mounted.stand_under(id) is some(stand) and is_bound_for(hall, struck, id, stand)
    }
  }
}

proof fn one_more_bid(
  hall: Museum,
  struck: Set<Pair>,
  before: Museum,
  after: Museum,
  queue: [Bid],
  at: Int,
) {
  require has_same_bones(before, hall) and has_same_bones(after, hall)
  require is_queue(hall, struck, queue)
    and at < queue.size
    and has_met(hall, struck, before, queue, at)
  require has_tried(before, queue[at], after)
  claim has_met(hall, struck, after, queue, at + 1)

  bid = queue[at]
  prove is_grounded(hall, struck, before)
  prove every id, place in before.places {
    if place != :bench
        and id != bid.bone
        and hall.crate[id].part == hall.crate[bid.bone].part
        and before.stand_under(id) == bid.stand {
      gives_way(hall, struck, bid.stand, bid.bone, id)
    }
  } by {
    prove every earlier in 0..at {
      if queue[earlier].bone == id and before.stand_under(id) == bid.stand {
        queue[earlier].stand == bid.stand and may_follow(hall, struck, bid, queue[earlier])
      }
    }
  }

  bidder_is_placed(hall, struck, before, after, bid)
  prove every earlier in 0..at { is_placed_by_sheet(hall, struck, after, queue[earlier].bone) } by {
    if queue[earlier].bone != bid.bone {
      earlier_stays_placed(hall, struck, before, after, bid, queue[earlier].bone)
    }
  }
}

proof fn bidder_is_placed(
  hall: Museum,
  struck: Set<Pair>,
  before: Museum,
  after: Museum,
  bid: Bid,
) {
  require has_same_bones(before, hall) and has_same_bones(after, hall)
  require is_true_bid(hall, struck, bid)
    and has_tried(before, bid, after)
    and is_grounded(hall, struck, before)
  require every id, bone in hall.crate {
    if id != bid.bone
        and bone.part == hall.crate[bid.bone].part
        and before.stand_under(id) == bid.stand {
      gives_way(hall, struck, bid.stand, bid.bone, id)
    }
  }

  claim is_placed_by_sheet(hall, struck, after, bid.bone)
}

proof fn earlier_stays_placed(
  hall: Museum,
  struck: Set<Pair>,
  before: Museum,
  after: Museum,
  bid: Bid,
  id: BoneId,
) {
  require has_same_bones(before, hall) and has_same_bones(after, hall)
  require is_true_bid(hall, struck, bid)
    and has_tried(before, bid, after)
    and is_grounded(hall, struck, before)
  require id < hall.crate.size and id != bid.bone and Int(hall.crate[id].part) <= bid.part
  require is_placed_by_sheet(hall, struck, before, id)
  claim is_placed_by_sheet(hall, struck, after, id)
}

// The sheet and the hall settle where every bone goes, so nothing else can affect it.
pub proof fn only_one_hall_follows(hall: Museum, struck: Set<Pair>, a: Museum, b: Museum) {
  require has_same_bones(a, hall) and has_same_bones(b, hall)
  claim if follows_sheet(hall, struck, a) and follows_sheet(hall, struck, b) {
    a.places == b.places
  }

  if follows_sheet(hall, struck, a) and follows_sheet(hall, struck, b) {
    prove every id in 0..hall.crate.size { a.places[id] == b.places[id] } by {
      places_agree(hall, struck, a, b, Part.all.size)
    }
  }
}

spec fn agree_before(a: Museum, b: Museum, part: Int) -> Bool {
  every id, bone in a.crate {
    if Int(bone.part) < part { a.places.get(id) == b.places.get(id) }
  }
}

proof fn places_agree(hall: Museum, struck: Set<Pair>, a: Museum, b: Museum, part: Int) {
  require has_same_bones(a, hall) and has_same_bones(b, hall)
  require follows_sheet(hall, struck, a) and follows_sheet(hall, struck, b)
  decreases part
  claim agree_before(a, b, part)

  if part > 0 {
    places_agree(hall, struck, a, b, part - 1)
    prove every id, bone in hall.crate {
      if Int(bone.part) == part - 1 { a.places[id] == b.places[id] }
    } by {
      if Int(hall.crate[id].part) == part - 1 {
        if a.stand_under(id) is some(stand) { is_mounted_alike(hall, struck, a, b, id, stand) }
        if b.stand_under(id) is some(stand) { is_mounted_alike(hall, struck, b, a, id, stand) }
      }
    }
  }
}

proof fn is_mounted_alike(
  hall: Museum,
  struck: Set<Pair>,
  a: Museum,
  b: Museum,
  id: BoneId,
  stand: Stand,
) {
  require has_same_bones(a, hall) and has_same_bones(b, hall)
  require follows_sheet(hall, struck, a) and follows_sheet(hall, struck, b)
  require id < hall.crate.size and a.stand_under(id) == stand
  require agree_before(a, b, Int(hall.crate[id].part))
  claim b.places[id] == a.places[id]

  (part, place) = (hall.crate[id].part, a.places[id])
  is_in_its_place(a, id, stand)
  prove b.is_place_for(part, stand, place) and b.would_hold(place, id)
  prove is_bound_for(hall, struck, id, stand) and is_placed_by_sheet(hall, struck, b, id)
  if b.stand_under(id) is some(other_stand) {
    prove other_stand == stand
  } else {
    // Two bones can't each give way to the other.
    if hall.stand_under(id) == stand { is_in_its_place(hall, id, stand) }
    prove every other, held_by in b.places {
      if held_by == place and hall.crate[other].part == part {
        not gives_way(hall, struck, stand, id, other)
      }
    } by {
      if b.places[other] == place
          and hall.crate[other].part == part
          and gives_way(hall, struck, stand, id, other) {
        prove a.would_hold(place, other) and is_placed_by_sheet(hall, struck, a, other)
        prove a.stand_under(other) is none
      }
    }
  }
}
