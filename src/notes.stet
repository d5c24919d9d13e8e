// The field notes on a species.
import ./anatomy { Bone, BoneId, Part, Shape, Stain }
import ./sizes { Measurement, Share }

// Anything that the notes say besides a proportion.
pub type Remark = never_in(Stain) | jointed(Part, Shape)

pub type Note = proportion(Part, Share) | remark(Remark)

pub data Species { name: Text, shares: Map<Part, Share> = Map(), remarks: List<Remark> = [] }

pub fn Remark.allows(self, bone: Bone) -> Bool {
  match self {
    :never_in(stain) => bone.stain != stain
    :jointed(part, shape) => bone.part != part or bone.shape == shape
  }
}

pub fn Species.allows(self, bone: Bone) -> Bool { @remarks.all(remark => remark.allows(bone)) }

pub fn Species.add(edit self, note: Note) {
  match note {
    :proportion(part, share) => @shares[part] = share
    :remark(remark) => @remarks.push(remark)
  }
}

// Returns none if the notes give no proportion for this part, and so any length will do.
pub fn Species.measure(self, id: BoneId, bone: Bone) -> Measurement? {
  share = try @shares.get(bone.part)
  Measurement { bone: id, length: bone.length, share }
}
