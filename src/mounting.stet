// Makes the hall follow the player's sheet. Nothing here is given the notes or the true owners.
import ./anatomy { BoneId }
import ./museum { Museum, Place, Refusal, Stand }
import ./pairs { Pair }

// A bone's bid for its place on a skeleton. Of two bids for one place, the lower wins.
data Bid { has_other_letters: Bool, is_newcomer: Bool, bone: BoneId, stand: Stand }

Bid is Ordered

// The bone has this letter left, and no other.
spec fn has_just(hall: Museum, struck: Set<Pair>, bone: BoneId, stand: Stand) -> Bool {
  stand < hall.stand_count and every each in 0..hall.stand_count {
    struck.has(Pair { bone, stand: each }) == (each != stand)
  }
}

// The sheet sends the bone to this skeleton, or lets it stay there.
spec fn is_bound_for(hall: Museum, struck: Set<Pair>, bone: BoneId, stand: Stand) -> Bool {
  has_just(hall, struck, bone, stand)
    or (hall.stand_under(bone) == stand and not struck.has(Pair { bone, stand }))
}

// A bone with just that letter comes first, then the one that's there, and then the lower number.
spec fn gives_way(hall: Museum, struck: Set<Pair>, stand: Stand, bone: BoneId, to: BoneId) -> Bool {
  has_just(hall, struck, to, stand)
    and (not has_just(hall, struck, bone, stand)
      or hall.stand_under(to) == stand
      or (hall.stand_under(bone) != stand and to < bone))
}

// The bone is on the skeleton that it's bound for. Or else it's loose on the bench, and that
// skeleton has no place that it fits, or has a bone there that it gives way to.
pub spec fn is_placed_by_sheet(
  before: Museum,
  struck: Set<Pair>,
  after: Museum,
  id: BoneId,
) -> Bool {
  bone = after.crate.get(id) else return false
  if after.stand_under(id) is some(stand) { return is_bound_for(before, struck, id, stand) }
  after.places[id] == :bench and every stand in 0..after.stand_count, place: Place {
    if is_bound_for(before, struck, id, stand)
        and after.is_place_for(bone.part, stand, place)
        and after.would_hold(place, id) {
      any other, held_by in after.places {
        held_by == place
          and after.crate[other].part == bone.part
          and gives_way(before, struck, stand, id, other)
      }
    }
  }
}

pub spec fn follows_sheet(before: Museum, struck: Set<Pair>, after: Museum) -> Bool {
  every id in 0..after.crate.size { is_placed_by_sheet(before, struck, after, id) }
}

pub fn mount(edit hall: Museum, struck: Set<Pair>) {
  claim hall.crate == (old hall).crate and hall.stand_count == (old hall).stand_count
  claim fails == follows_sheet(old hall, struck, old hall)
  claim if succeeds { follows_sheet(old hall, struck, hall) } else { identical(hall, old hall) }

  var mounted = hall.emptied()

  // Each part comes after the one that it hangs from, so a bone's holder is settled before it is.
  for bid in bids(hall, struck).sorted_by(bid => (Int(hall.crate[bid.bone].part), bid)) {
    place = mounted.place_for(hall.crate[bid.bone].part, bid.stand) else continue

    // A bone stays on the bench if it doesn't fit, or a better bid has taken the place.
    mounted.move_limb(bid.bone, place) catch _ {}
  }

  if mounted.places == hall.places { fail Refusal.nothing_to_do }
  hall = mounted
}

fn bids(hall: Museum, struck: Set<Pair>) -> List<Bid> {
  List.filled_by(hall.crate.size, id => BoneId(id)).filter_map(bone => bid_of(hall, struck, bone))
}

// Returns none if the bone is bound for the bench.
fn bid_of(hall: Museum, struck: Set<Pair>, bone: BoneId) -> Bid? {
  letters = List
    .filled_by(hall.stand_count, stand => Stand(stand))
    .filter(stand => not struck.has(Pair { bone, stand }))
  now = hall.stand_of(bone)
  stand = if letters is [only] { only } else { try now }
  if not letters.has(stand) { return none }
  Bid { has_other_letters: letters.size > 1, is_newcomer: now != stand, bone, stand }
}
