// Judges one skeleton against the evidence.
import ./anatomy { Bone, BoneId, Part }
import ./notes { Remark, Species, goes_against, permits }
import ./sizes { Measurement, Sizing }

pub data Verdict {
  missing: List<Part>,
  sizing: Sizing,
  distant_stains: (BoneId, BoneId)?,  // The upper bone, and then the lower.
  contradictions: List<(BoneId, Remark)>,
}

pub fn Verdict.passes(self) -> Bool {
  @missing.is_empty()
    and @sizing is not :clash(_, _)
    and @distant_stains is none
    and @contradictions.is_empty()
}

// The bone is within the proportion that the notes give for its part, if they give one.
pub spec fn suits(species: Species, bone: Bone, size: Int) -> Bool {
  if species.shares.get(bone.part) is some(share) {
    share.low * size <= 100 * bone.length <= share.high * size
  } else {
    true
  }
}

// It has the bone's real length, and the proportion that the notes give for that part.
spec fn is_quoted_truly(measurement: Measurement, species: Species, crate: [Bone]) -> Bool {
  crate.get(measurement.bone) is some(bone)
    and measurement.length == bone.length
    and species.shares.get(bone.part) == measurement.share
}

pub fn judge(species: Species, crate: [Bone], skeleton: [BoneId]) -> Verdict {
  require every id in skeleton { id < crate.size }

  // A skeleton passes exactly when it's whole, its stains touch, the notes allow its bones, and
  // there's no clash of sizes.
  claim result.passes()
    == (result.sizing is not :clash(_, _)
      and every part: Part {
        any id in skeleton { crate[id].part == part }
      }
      and every a in skeleton, b in skeleton { Int(crate[a].stain) - Int(crate[b].stain) <= 1 }
      and every id in skeleton { permits(species, crate[id]) })

  // So it passes only when one body size agrees with all its measurements. If none does, that's
  // explained as a clash, whatever else is wrong with the skeleton.
  claim if result.sizing is not :clash(_, _) {
    any size: Int {
      every id in skeleton { suits(species, crate[id], size) }
    }
  }

  // Two bones are blamed for their sizes only if they're in this skeleton, and no size suits them
  // both: the first always implies the smaller animal. The figures that explain it are their own.
  claim if result.sizing is :clash(small, large) {
    skeleton.has(small.bone)
      and skeleton.has(large.bone)
      and is_quoted_truly(small, species, crate)
      and is_quoted_truly(large, species, crate)
      and every a: Int, b: Int {
        if suits(species, crate[small.bone], a) and suits(species, crate[large.bone], b) { a < b }
      }
  }

  // The sizes that are given for a skeleton are just those that suit all of its bones.
  claim if result.sizing is :agreed(range) {
    every size: Int {
      (range.smallest <= size <= range.largest)
        == every id in skeleton { suits(species, crate[id], size) }
    }
  }

  // Two bones are blamed for their stains only if a whole layer lies between them. They're the
  // highest and the lowest in this skeleton.
  claim if result.distant_stains is some((upper, lower)) {
    skeleton.has(upper)
      and skeleton.has(lower)
      and Int(crate[lower].stain) - Int(crate[upper].stain) >= 2
      and every id in skeleton {
        Int(crate[upper].stain) <= Int(crate[id].stain) <= Int(crate[lower].stain)
      }
  }

  // A bone is blamed for a remark only if it's in this skeleton, and goes against the real notes.
  claim every (id, remark) in result.contradictions {
    skeleton.has(id) and species.remarks.has(remark) and goes_against(crate[id], remark)
  }

  // The parts that are called missing are just those that are.
  claim every part: Part {
    result.missing.has(part) == every id in skeleton { crate[id].part != part }
  }

  Verdict {
    missing: Part.all.filter(part => not skeleton.any(id => crate[id].part == part)),
    sizing: sizing(species, crate, skeleton),
    distant_stains: distant_stains(crate, skeleton),
    contradictions: contradictions(species, crate, skeleton),
  }
}

fn sizing(species: Species, crate: [Bone], skeleton: [BoneId]) -> Sizing {
  require every id in skeleton { id < crate.size }
  claim if result is :unmeasured {
    every id in skeleton { suits(species, crate[id], 1) }
  }

  claim if result is :agreed(range) {
    every id in skeleton { suits(species, crate[id], range.smallest) }
  }

  measurements = skeleton.filter_map(id => species.measure(id, crate[id]))
  found = sizes.reconcile(measurements)
  prove if found is :agreed(range) {
    every id in skeleton {
      if species.measure(id, crate[id]) is some(each) {
        measurements.has(each) and sizes.agrees(each, range.smallest)
      }
    }
  }

  found
}

fn contradictions(species: Species, crate: [Bone], skeleton: [BoneId]) -> List<(BoneId, Remark)> {
  require every id in skeleton { id < crate.size }
  claim result.is_empty() == every id in skeleton { permits(species, crate[id]) }

  skeleton.filter_map(id => {
    (id, try species.remarks.first_where(remark => not remark.allows(crate[id])))
  })
}

fn distant_stains(crate: [Bone], skeleton: [BoneId]) -> (BoneId, BoneId)? {
  upper = try skeleton.min_by(id => Int(crate[id].stain))
  lower = try skeleton.max_by(id => Int(crate[id].stain))
  if crate[upper].stain.touches(crate[lower].stain) { none } else { (upper, lower) }
}
