// Why every game can be won, whatever has been played so far. The moves here are made just as
// `play` makes them, with the player's own sheet, though only a mount would read it.
part of game

// The program never calls this. It's the proof: these moves are all accepted, and win.
pub fn Game.winning_hall(self) -> Hall {
  claim succeeds and is_winning_hall(@puzzle.species, result)
  claim never panics
  claim terminates

  @hall_for(@puzzle.owners)
}

// Any winning arrangement can be mounted. So a pair that isn't ruled out can be won with.
fn Game.hall_for(self, owners: [Stand]) -> Hall {
  proved require is_winning_arrangement(@puzzle.hall.crate, @puzzle.species, owners)
  claim succeeds and is_winning_hall(@puzzle.species, result)
  claim succeeds and every id, owner in owners { result.stand_under(id) == owner }
  claim never panics
  claim terminates

  var hall = copy @puzzle.hall
  clear_stands(edit hall, @struck)
  for at, part in Part.all {
    for id, owner in owners {
      invariant has_same_bones(hall, @puzzle.hall) and is_rebuilt_to(hall, owners, at, id)

      if hall.crate[id].part != part { continue }
      spec before = hall
      proof next_bone_fits(hall, @struck, @puzzle.species, owners, id)
      moves.apply(edit hall, :attach(id, :stand(owner)), @struck)
      proof others_stay(before, hall, id)
    }
  }

  proof puzzle.arrangement_wins_as_hall(@puzzle.species, hall, owners)
  hall
}

fn clear_stands(edit hall: Hall, struck: Set<Pair>) {
  claim succeeds
    and has_same_bones(hall, old hall)
    and every place in hall.places { place == :bench }

  for id in 0..hall.crate.size {
    if hall.places[id] != :bench { moves.apply(edit hall, :detach(id, :limb), struck) }
  }
}

// The bones of earlier parts, and this part's bones before `next`, are on their owners. The rest
// are on the bench.
spec fn is_rebuilt_to(hall: Hall, owners: [Stand], part: Int, next: Int) -> Bool {
  owners.size == hall.crate.size and every id, bone in hall.crate {
    if Int(bone.part) < part or (Int(bone.part) == part and id < next) {
      hall.stand_under(id) == owners[id]
    } else {
      hall.places[id] == :bench
    }
  }
}

proof fn next_bone_fits(
  hall: Hall,
  struck: Set<Pair>,
  species: [Species],
  owners: [Stand],
  id: BoneId,
) {
  require hall.stand_count == species.size and is_winning_arrangement(hall.crate, species, owners)
  require id < hall.crate.size and is_rebuilt_to(hall, owners, Int(hall.crate[id].part), id)
  claim is_legal(:attach(id, :stand(owners[id])), hall, struck)

  (part, owner) = (hall.crate[id].part, owners[id])
  if part.parent is some(parent) {
    prove has_part(hall.crate, owners, owner, parent)
    prove every holder, bone in hall.crate {
      if owners[holder] == owner and bone.part == parent {
        hall.is_place_for(part, owner, :socket(holder)) and hall.can_move_limb(id, :socket(holder))
      }
    }
  } else {
    prove hall.is_place_for(part, owner, :stand(owner)) and hall.can_move_limb(id, :stand(owner))
  }
}

// Moving a bone from the bench takes no bone off a skeleton.
proof fn others_stay(before: Hall, after: Hall, id: BoneId) {
  require has_same_bones(before, after) and before.places.get(id) == Place.bench
  require every other, now in after.places { other == id or now == before.places[other] }
  claim every other in 0..before.crate.size {
    if before.stand_under(other) is some(stand) { after.stand_under(other) == stand }
  }
}
