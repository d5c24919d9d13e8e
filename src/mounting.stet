// Makes the hall follow the player's sheet. Nothing here is given the notes or the true owners.
import ./anatomy { BoneId }
import ./museum { Museum, Place, Refusal, Stand }
import ./pairs { Pair }

// A bone's bid for its place on a skeleton. Of two bids for one place, the lower wins.
data Bid { has_other_letters: Bool, is_newcomer: Bool, bone: BoneId, stand: Stand }

Bid is Ordered

pub fn mount(edit hall: Museum, struck: Set<Pair>) {
  var mounted = hall.emptied()

  // Each part comes after the one that it hangs from, so a bone's holder is settled before it is.
  for bid in bids(hall, struck).sorted_by(bid => (Int(hall.crate[bid.bone].part), bid)) {
    place = mounted.place_for(hall.crate[bid.bone].part, bid.stand) else continue

    // A bone stays on the bench if it doesn't fit, or a better bid has taken the place.
    mounted.move_limb(bid.bone, place) catch _ {}
  }

  if mounted.places == hall.places { fail Refusal.nothing_to_do }
  hall = mounted
}

fn bids(hall: Museum, struck: Set<Pair>) -> List<Bid> {
  List.filled_by(hall.crate.size, id => BoneId(id)).filter_map(bone => bid_of(hall, struck, bone))
}

// Returns none if the bone is bound for the bench.
fn bid_of(hall: Museum, struck: Set<Pair>, bone: BoneId) -> Bid? {
  letters = List
    .filled_by(hall.stand_count, stand => Stand(stand))
    .filter(stand => not struck.has(Pair { bone, stand }))
  now = hall.stand_of(bone)
  stand = if letters is [only] { only } else { try now }
  if not letters.has(stand) { return none }
  Bid { has_other_letters: letters.size > 1, is_newcomer: now != stand, bone, stand }
}
