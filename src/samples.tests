// A small puzzle that's written by hand, so that tests of the wording don't depend on a seed.
import ./anatomy { Bone, Length, Part, Socket }
import ./hall { Hall }
import ./notes { Species }
import ./puzzle { Puzzle }
import ./sizes { Share }

// Two beasts that wear each other's heads, and are otherwise right. As the player counts, A owns
// the odd bones and B the even ones, which are twice as long. Only their tails' joints differ.
pub fn swapped_heads() -> Puzzle {
  crate = List.filled_by(16, id => sample_bone(Part.all[id / 2], is_large: id % 2 == 1))
  var hall = Hall(crate, 2)
  for id, bone in crate {
    stand = if bone.part == :skull { 1 - id % 2 } else { id % 2 }
    hall.move_limb(id, hall.place_for(bone.part, stand) else panic("holders come first"))
  }

  var species: List<Species> = [Species { name: "Aldrodon" }, Species { name: "Brumopus" }]
  for edit each in species {
    each.add(:proportion(:spine, Share { low: 20, high: 25 }))
    each.add(:proportion(:skull, Share { low: 22, high: 25 }))
  }

  species[0].add(:remark(:jointed(:tail, :hinge)))
  Puzzle { species, owners: List.filled_by(16, id => id % 2), hall: hall }
}

fn sample_bone(part: Part, is_large: Bool) -> Bone {
  socket_for = Part.all.map(each => Socket {
    part: each,
    shape: if each != :tail { :ball } else if is_large { :peg } else { :hinge },
  })

  Bone {
    part,
    shape: if part == :spine { :cradle } else { socket_for[Int(part)].shape },
    sockets: part.children().map(child => socket_for[Int(child)]),
    length: if is_large { 100 } else { 50 },
    stain: :ochre,
    look: if part != :skull { "" } else if is_large { "horned" } else { "domed" },
  }
}
