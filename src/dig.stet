// Invents the beasts, their bones, and everything that could truthfully be noted about them.
part dig_proof

import random { Rng }
import ./anatomy { Bone, Part, Shape, Socket, Stain, hangs_from }
import ./arrangements { Arrangement, belong_together, has_part }
import ./hall { Stand }
import ./notes { Note, is_true_of }
import ./sizes { Share }

pub type BeastCount = Int where 3 <= it <= 6

pub data Beast { name: Text, size: Int, facts: List<Note> }

// The crate is sorted by part, and shuffled within each, so a bone's number gives nothing away.
pub data Dig { beasts: List<Beast>, crate: List<Bone>, owners: Arrangement }

// Each beast's own bones make a whole skeleton, and every fact about it is true of them all.
pub spec fn is_truthful(dig: Dig) -> Bool {
  dig.owners.size == dig.crate.size
    and every id, stand in dig.owners {
      stand < dig.beasts.size and could_own(dig.beasts[stand], dig.crate[id])
    }
    and every stand in 0..dig.beasts.size, part: Part {
      has_part(dig.crate, dig.owners, stand, part)
    }
    and every a in 0..dig.crate.size, b in 0..dig.crate.size {
      if a != b and dig.owners[a] == dig.owners[b] { belong_together(dig.crate[a], dig.crate[b]) }
    }
}

pub spec fn could_own(beast: Beast, bone: Bone) -> Bool {
  every fact in beast.facts { is_true_of(fact, bone, beast.size) }
}

// Each name begins with its stand's letter.
const name_stems: List<List<Text>> = [
  ["Aldro", "Ambla", "Arcto", "Astro"],
  ["Brumo", "Bathy", "Borbo", "Brachy"],
  ["Crago", "Cyclo", "Campto", "Corvo"],
  ["Dorno", "Drepa", "Dolicho", "Dumbro"],
  ["Elmo", "Eury", "Erebo", "Embolo"],
  ["Fenno", "Falci", "Fulgo", "Frondo"],
]

const name_endings: List<Text> = ["don", "saurus", "therium", "gnathus", "ceras", "pus", "suchus"]

const skull_looks: List<Text> = [
  "horned", "beaked", "crested", "tusked", "domed", "frilled", "spiny",
]

const joint_shapes: List<Shape> = [:ball, :hinge, :saddle, :peg]

// The least and the most that a species' proportion can begin at. These and the sizes are close
// enough together that many bones would pass on a wrong beast.
table usual_share(part: Part) -> (Int, Int) {
  :spine => (30, 42)
  :neck  => (14, 24)
  :skull => (12, 19)
  :arm   => (16, 25)
  :claw  => (9, 14)
  :leg   => (24, 36)
  :foot  => (10, 15)
  :tail  => (26, 42)
}

const smallest_body = 400
const largest_body = 560

pub fn excavate(edit rng: Rng, beast_count: BeastCount) -> Dig {
  claim result.beasts.size == beast_count and is_truthful(result)

  // Each joint comes in just two shapes, so some beasts always share one.
  shapes = Part.all.map(_ => rng.sample(joint_shapes, 2))
  endings = rng.sample(name_endings, beast_count)
  looks = rng.sample(skull_looks, beast_count)
  var beasts = List<Beast>(), found = List<(Bone, Stand)>()
  for stand in 0..beast_count {
    invariant beasts.size == stand and are_remains(beasts, found)

    spec earlier = beasts
    size = rng.between(smallest_body, largest_body)
    (bones, facts) = invent_beast(edit rng, size, shapes, looks[stand])
    beasts.push(Beast { name: "{pick(edit rng, name_stems[stand])}{endings[stand]}", size, facts })
    proof one_more_beast(earlier, beasts[stand], found, bones)
    found.append(bones.map(bone => (bone, Stand(stand))))
  }

  rng.shuffle(edit found)
  spec shuffled = found
  found.sort_by(((bone, _)) => Int(bone.part))
  proof reordered_remains(beasts, found, shuffled)
  Dig { beasts, crate: found.map(((bone, _)) => bone), owners: found.map(((_, stand)) => stand) }
}

// `shapes` has the choices for each part's joint.
fn invent_beast(
  edit rng: Rng,
  size: Int,
  shapes: [List<Shape>],
  look: Str,
) -> (List<Bone>, List<Note>) {
  require smallest_body <= size <= largest_body
  claim is_whole(result.0)
  claim every bone in result.0, fact in result.1 { is_true_of(fact, bone, size) }

  top_layer = rng.below(Stain.all.size - 1)
  stains = Stain.all[top_layer..top_layer + 2]
  joints = Part.all.map(part => {
    if part == :spine { Shape.cradle } else { pick(edit rng, shapes[Int(part)]) }
  })

  var bones = List<Bone>(), facts = List<Note>()
  for at, part in Part.all {
    invariant bones.size == at and every id, bone in bones {
      Int(bone.part) == id and stains.has(bone.stain) and has_joints(bone, joints)
    }

    invariant every fact in facts {
      if fact is :proportion(noted, _) { Int(noted) < at }
    }

    invariant every fact in facts {
      if fact is :remark(remark) {
        remark is :jointed(noted, shape) and shape == joints[Int(noted)]
      }
    }

    invariant every bone in bones, fact in facts { is_true_of(fact, bone, size) }

    share = invent_share(edit rng, part)
    bones.push(Bone {
      part,
      shape: joints[Int(part)],
      sockets: part.children().map(child => Socket { part: child, shape: joints[Int(child)] }),
      length: rng.between((share.low * size).ceil_div(100), share.high * size / 100),
      stain: pick(edit rng, stains),
      look: if part == :skull { look } else { "" },
    })

    facts.push(:proportion(part, share))
    if part != :spine { facts.push(:remark(:jointed(part, joints[Int(part)]))) }
  }

  for stain in Stain.all {
    invariant every bone in bones, fact in facts { is_true_of(fact, bone, size) }

    if not stains.has(stain) { facts.push(:remark(:never_in(stain))) }
  }

  (bones, facts)
}

fn invent_share(edit rng: Rng, part: Part) -> Share {
  (least, most) = usual_share(part)
  low = rng.between(least, most)
  Share { low, high: low + max(3, low / 6) }
}

pub fn pick<T: Copy>(edit rng: Rng, choices: [T]) -> T {
  require not choices.is_empty()

  choices[rng.below(choices.size)]
}
