// The moves that a player can type: when each is legal, and what it does to the hall.
import ./anatomy { BoneId }
import ./hall { Hall, Place, Refusal, Stand }
import ./mounting
import ./pairs { Pair }

// Whether a move takes along what hangs from the bone.
pub type Reach = limb | alone

pub type Target = stand(Stand) | bone(BoneId)

pub type Move = swap(BoneId, BoneId, Reach) | detach(BoneId, Reach) | attach(BoneId, Target) | mount

// Every bone and stand that the move names is one of the hall's.
pub spec fn is_within(move: Move, hall: Hall) -> Bool {
  match move {
    :swap(a, b, _) | :attach(a, :bone(b)) => a < hall.crate.size and b < hall.crate.size
    :detach(id, _) => id < hall.crate.size
    :attach(id, :stand(onto)) => id < hall.crate.size and onto < hall.stand_count
    :mount => true
  }
}

// The move is accepted. This and `leads_to` are the rules that `apply` is checked against.
pub spec fn is_legal(move: Move, hall: Hall, struck: Set<Pair>) -> Bool {
  match move {
    :swap(a, b, :limb) => hall.can_swap_limbs(a, b)
    :swap(a, b, :alone) => hall.can_swap_bones(a, b)
    :detach(id, :limb) => hall.can_move_limb(id, :bench)
    :detach(id, :alone) => hall.can_detach_bone(id)
    :attach(id, :bone(holder)) => hall.can_move_limb(id, :socket(holder))
    :attach(id, :stand(stand)) => hall.crate.get(id) is some(bone) and any place: Place {
      hall.is_place_for(bone.part, stand, place) and hall.can_move_limb(id, place)
    }
    :mount => not mounting.follows_sheet(hall, struck, hall)
  }
}

// Every bone is where the move puts it.
pub spec fn leads_to(move: Move, before: Hall, struck: Set<Pair>, after: Hall) -> Bool {
  every each, now in after.places {
    match move {
      :swap(a, b, :limb) => now == before.after_swap_limbs(a, b, each)
      :swap(a, b, :alone) => now == before.after_swap_bones(a, b, each)
      :detach(id, :limb) => now == before.after_move_limb(id, :bench, each)
      :detach(id, :alone) => now == before.after_detach_bone(id, each)
      :attach(id, :bone(holder)) => now == before.after_move_limb(id, :socket(holder), each)
      :attach(id, :stand(stand)) => if each == id {
        before.crate.get(id) is some(bone) and before.is_place_for(bone.part, stand, now)
      } else {
        now == before.places.get(each)
      }
      :mount => mounting.is_placed_by_sheet(before, struck, after, each)
    }
  }
}

// `struck` is the player's sheet, which only a mount reads.
pub fn apply(edit hall: Hall, move: Move, struck: Set<Pair>) {
  proved require is_within(move, hall)
  claim never panics
  claim succeeds == is_legal(move, old hall, struck)
  claim if succeeds { leads_to(move, old hall, struck, hall) } else { identical(hall, old hall) }

  claim hall.crate == (old hall).crate and hall.stand_count == (old hall).stand_count

  // A bone that's attached to a skeleton ends up on that skeleton.
  claim if succeeds and move is :attach(id, :stand(stand)) { hall.stand_under(id) == stand }

  match move {
    :swap(a, b, :limb) => hall.swap_limbs(a, b)
    :swap(a, b, :alone) => hall.swap_bones(a, b)
    :detach(id, :limb) => hall.move_limb(id, :bench)
    :detach(id, :alone) => hall.detach_bone(id)
    :attach(id, :bone(holder)) => hall.move_limb(id, :socket(holder))
    :attach(id, :stand(stand)) => {
      place = hall.place_for(hall.crate[id].part, stand) else fail Refusal.no_holder(id, stand)
      hall.move_limb(id, place)
    }
    :mount => mounting.mount(edit hall, struck)
  }
}
