// Bones, and the body plan that every beast shares.

// Each part comes after the one that it hangs from.
pub table Part | parent: Part? | plural: Str {
  spine        | none          | "spines"
  neck         | :spine        | "necks"
  skull        | :neck         | "skulls"
  arm          | :spine        | "arms"
  claw         | :arm          | "claws"
  leg          | :spine        | "legs"
  foot         | :leg          | "feet"
  tail         | :spine        | "tails"
}

// A spine rests in its stand's cradle. The other shapes join one bone to another.
pub type Shape = cradle | ball | hinge | saddle | peg

// The layers of the quarry, from the top down, and the stain that each one leaves.
pub table Stain | layer: Str {
  white         | "chalk"
  ochre         | "sand"
  red           | "clay"
  black         | "shale"
}

pub type Length = Int where 12 <= it <= 1000  // In centimeters.

// A bone's position in the crate. The player sees it counted from 1.
pub type BoneId = Size

pub data Socket { part: Part, shape: Shape }

pub data Bone {
  part: Part,
  shape: Shape,  // The end that goes into another bone's socket.
  sockets: List<Socket>,
  length: Length,
  stain: Stain,
  look: Text = "",  // A word such as "horned", which is no evidence of anything.
}

pub fn Part.children(self) -> List<Part> { Part.all.filter(part => part.parent == self) }

pub fn bones_of(crate: [Bone], part: Part) -> List<BoneId> {
  claim every id in result { id < crate.size and crate[id].part == part }
  claim every id, bone in crate {
    if bone.part == part { result.has(id) }
  }

  var ids = List<BoneId>()
  for id, bone in crate {
    if bone.part == part { ids.push(id) }
  }

  ids
}

// The body plan as claims state it. It's apart from the table, so that a slip in either is caught.
pub spec fn hangs_from(part: Part, holder: Part) -> Bool {
  match holder {
    :spine => part is :neck | :arm | :leg | :tail
    :neck => part is :skull
    :arm => part is :claw
    :leg => part is :foot
    :skull | :claw | :foot | :tail => false
  }
}

// A socket takes one kind of part, with one shape of joint. This is the rule that `fits` is checked
// against.
pub spec fn joins(bone: Bone, holder: Bone) -> Bool {
  hangs_from(bone.part, holder.part)
    and any socket in holder.sockets { socket.part == bone.part and socket.shape == bone.shape }
}

pub fn Bone.fits(self, holder: Bone) -> Bool {
  claim result == joins(self, holder)

  @part.parent == holder.part and holder.sockets.has(Socket { part: @part, shape: @shape })
}

// One carcass lies in one layer, or across two that touch.
pub fn Stain.touches(self, other: Stain) -> Bool { (Int(self) - Int(other)).abs() <= 1 }
