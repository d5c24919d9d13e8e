// Why the crate still holds whole beasts after it has been jumbled.
part of dig

// This is `is_truthful`, of bones that are paired with their owners.
spec fn are_remains(beasts: [Beast], found: [(Bone, Stand)]) -> Bool {
  every (bone, stand) in found { stand < beasts.size and could_own(beasts[stand], bone) }
    and every stand in 0..beasts.size, part: Part { includes(found, stand, part) }
    and every a in 0..found.size, b in 0..found.size {
      if a != b { get_along(found[a], found[b]) }
    }
}

spec fn includes(found: [(Bone, Stand)], stand: Int, part: Part) -> Bool {
  any (bone, owner) in found { owner == stand and bone.part == part }
}

spec fn get_along(a: (Bone, Stand), b: (Bone, Stand)) -> Bool {
  a.1 != b.1 or belong_together(a.0, b.0)
}

proof fn reordered_remains(beasts: [Beast], now: [(Bone, Stand)], before: [(Bone, Stand)]) {
  require is_permutation(now, before) and are_remains(beasts, before)
  claim are_remains(beasts, now)
}

// There's one bone for each part, in order, and they fit together.
spec fn is_whole(bones: [Bone]) -> Bool {
  bones.size == Part.all.size
    and every at, bone in bones { Int(bone.part) == at }
    and every a in bones, b in bones { a.part == b.part or belong_together(a, b) }
}

// `joints` has the shape of each part's joint.
spec fn has_joints(bone: Bone, joints: [Shape]) -> Bool {
  joints.size == Part.all.size and bone.shape == joints[Int(bone.part)] and every child: Part {
    if hangs_from(child, bone.part) {
      bone.sockets.has(Socket { part: child, shape: joints[Int(child)] })
    }
  }
}

proof fn one_more_beast(beasts: [Beast], beast: Beast, found: [(Bone, Stand)], bones: [Bone]) {
  require beasts.size < 6 and are_remains(beasts, found) and is_whole(bones)
  require every bone in bones { could_own(beast, bone) }
  claim are_remains(beasts + [beast], found + bones.map(bone => (bone, Stand(beasts.size))))

  all = found + bones.map(bone => (bone, Stand(beasts.size)))
  prove every part: Part { includes(all, beasts.size, part) } by {
    prove all[found.size + Int(part)].0.part == part
  }
}
