// A bone and a skeleton, which is what the sheet strikes and what a reason is about.
import ./anatomy { BoneId }
import ./hall { Stand }

pub data Pair { bone: BoneId, stand: Stand }

// The lowest pair has the lowest number, and then the lowest letter.
pub Pair is Ordered

pub spec fn Pair.is_within(self, bone_count: Int, stand_count: Int) -> Bool {
  @bone < bone_count and @stand < stand_count
}

pub fn all(bone_count: Size, stand_count: Size) -> List<Pair> {
  claim every pair: Pair { result.has(pair) == pair.is_within(bone_count, stand_count) }

  var pairs = List<Pair>()
  for bone in 0..bone_count {
    for stand in 0..stand_count { pairs.push(Pair { bone, stand }) }
  }

  pairs
}
