// The field notes on a species.
import ./anatomy { Bone, BoneId, Part, Shape, Stain }
import ./sizes { Measurement, Share }

// Anything that the notes say besides a proportion.
pub type Remark = never_in(Stain) | jointed(Part, Shape)

pub type Note = proportion(Part, Share) | remark(Remark)

pub data Species { name: Text, shares: Map<Part, Share> = Map(), remarks: List<Remark> = [] }

// The bone shows the remark to be false of it. This is the rule that `Remark.allows` is checked
// against.
pub spec fn goes_against(bone: Bone, remark: Remark) -> Bool {
  remark == :never_in(bone.stain)
    or (remark is :jointed(part, shape) and part == bone.part and shape != bone.shape)
}

// No remark forbids the bone. This is the rule that `Species.allows` is checked against.
pub spec fn permits(species: Species, bone: Bone) -> Bool {
  not any remark in species.remarks { goes_against(bone, remark) }
}

// The note holds for this bone, in an animal of this size.
pub spec fn is_true_of(note: Note, bone: Bone, size: Int) -> Bool {
  match note {
    :proportion(part, share) =>
      part != bone.part or share.low * size <= 100 * bone.length <= share.high * size
    :remark(remark) => not goes_against(bone, remark)
  }
}

pub fn Remark.allows(self, bone: Bone) -> Bool {
  claim result == not goes_against(bone, self)

  match self {
    :never_in(stain) => bone.stain != stain
    :jointed(part, shape) => bone.part != part or bone.shape == shape
  }
}

pub fn Species.allows(self, bone: Bone) -> Bool {
  claim result == permits(self, bone)

  @remarks.all(remark => remark.allows(bone))
}

pub fn Species.add(edit self, note: Note) {
  match note {
    :proportion(part, share) => @shares[part] = share
    :remark(remark) => @remarks.push(remark)
  }
}

// Returns none if the notes give no proportion for this part, and so any length will do.
pub fn Species.measure(self, id: BoneId, bone: Bone) -> Measurement? {
  share = try @shares.get(bone.part)
  Measurement { bone: id, length: bone.length, share }
}
