// Bones and a small puzzle that are written by hand, for tests that shouldn't depend on a seed.
import ../anatomy { Bone, Part, Shape, Socket }
import ../arrangements { Arrangement }
import ../hall { Hall }
import ../notes { Species }
import ../puzzle { Puzzle }
import ../sizes { Share }

pub fn bone(part: Part, shape: Shape, take sockets: List<Socket> = []) -> Bone {
  Bone { part, shape, sockets, length: 50, stain: :red }
}

// The crate of two beasts whose bones all fit each other. Every bone of the second is twice as
// long. A bone's id is twice its part's position, plus its owner.
pub fn twins() -> List<Bone> {
  List.filled_by(16, id => {
    (part, is_large) = (Part.all[id / 2], id % 2 == 1)
    Bone {
      part,
      shape: if part == :spine { :cradle } else { :ball },
      sockets: part.children().map(child => Socket { part: child, shape: :ball }),
      length: if is_large { 100 } else { 50 },
      stain: :ochre,
      look: if part != :skull { "" } else if is_large { "horned" } else { "domed" },
    }
  })
}

pub fn twin_owners() -> Arrangement { List.filled_by(16, id => id % 2) }

// The twins wear each other's heads, and are otherwise right. As the player counts, A owns the odd
// bones and B the even ones. Their tails have been given different joints.
pub fn swapped_heads() -> Puzzle {
  var crate = twins()
  for owner, shape in [Shape.hinge, :peg] {
    crate[2 * Int(Part.tail) + owner].shape = shape
    for edit socket in crate[owner].sockets {
      if socket.part == :tail { socket.shape = shape }
    }
  }

  var hall = Hall(crate, 2)
  for id, each in crate {
    stand = if each.part == :skull { 1 - id % 2 } else { id % 2 }
    hall.move_limb(id, hall.place_for(each.part, stand) else panic("holders come first"))
  }

  var species: List<Species> = [Species { name: "Aldrodon" }, Species { name: "Brumopus" }]
  for edit each in species {
    each.add(:proportion(:spine, Share { low: 20, high: 25 }))
    each.add(:proportion(:skull, Share { low: 22, high: 25 }))
  }

  species[0].add(:remark(:jointed(:tail, :hinge)))
  Puzzle { species, owners: twin_owners(), hall: hall }
}
