// Invents the beasts, their bones, and everything that could truthfully be noted about them.
import random { Rng }
import ./anatomy { Bone, Length, Part, Shape, Socket, Stain }
import ./museum { Stand }
import ./notes { Note }
import ./sizes { Share }

pub type BeastCount = Int where 3 <= it <= 6

pub data Beast { name: Text, facts: List<Note> }

// The crate is sorted by part, and shuffled within each, so a bone's number gives nothing away.
pub data Dig { beasts: List<Beast>, crate: List<Bone>, owners: List<Stand> }

// Each name begins with its stand's letter.
const name_stems: List<List<Text>> = [
  ["Aldro", "Ambla", "Arcto", "Astro"],
  ["Brumo", "Bathy", "Borbo", "Brachy"],
  ["Crago", "Cyclo", "Campto", "Corvo"],
  ["Dorno", "Drepa", "Dolicho", "Dumbro"],
  ["Elmo", "Eury", "Erebo", "Embolo"],
  ["Fenno", "Falci", "Fulgo", "Frondo"],
]

const name_endings: List<Text> = ["don", "saurus", "therium", "gnathus", "ceras", "pus", "suchus"]

const skull_looks: List<Text> = [
  "horned", "beaked", "crested", "tusked", "domed", "frilled", "spiny",
]

const joint_shapes: List<Shape> = [:ball, :hinge, :saddle, :peg]

// The least and the most that a species' proportion can begin at. These and the sizes are close
// enough together that many bones would pass on a wrong beast.
table usual_share(part: Part) -> (Int, Int) {
  :spine => (30, 42)
  :neck  => (14, 24)
  :skull => (12, 19)
  :arm   => (16, 25)
  :claw  => (9, 14)
  :leg   => (24, 36)
  :foot  => (10, 15)
  :tail  => (26, 42)
}

const smallest_body = 400
const largest_body = 560

pub fn excavate(edit rng: Rng, beast_count: BeastCount) -> Dig {
  // Each joint comes in just two shapes, so some beasts always share one.
  shapes = Part.all.map(_ => rng.sample(joint_shapes, 2))
  endings = rng.sample(name_endings, beast_count)
  looks = rng.sample(skull_looks, beast_count)
  var beasts = List<Beast>(), found = List<(Bone, Stand)>()
  for stand in 0..beast_count {
    (bones, facts) = invent_beast(edit rng, shapes, looks[stand])
    beasts.push(Beast { name: "{pick(edit rng, name_stems[stand])}{endings[stand]}", facts })
    for bone in bones { found.push((bone, stand)) }
  }

  rng.shuffle(edit found)
  found.sort_by(((bone, _)) => Int(bone.part))
  Dig { beasts, crate: found.map(((bone, _)) => bone), owners: found.map(((_, stand)) => stand) }
}

// `shapes` has the choices for each part's joint.
fn invent_beast(edit rng: Rng, shapes: [List<Shape>], look: Str) -> (List<Bone>, List<Note>) {
  size = rng.between(smallest_body, largest_body)
  top_layer = rng.below(Stain.all.size - 1)
  stains = Stain.all[top_layer..top_layer + 2]
  joints = Part.all.map(part => {
    if part == :spine { Shape.cradle } else { pick(edit rng, shapes[Int(part)]) }
  })

  var bones = List<Bone>(), facts = List<Note>()
  for part in Part.all {
    share = invent_share(edit rng, part)
    bones.push(Bone {
      part,
      shape: joints[Int(part)],
      sockets: part.children().map(child => Socket { part: child, shape: joints[Int(child)] }),
      length: rng.between((share.low * size).ceil_div(100), share.high * size / 100),
      stain: pick(edit rng, stains),
      look: if part == :skull { look } else { "" },
    })

    facts.push(:proportion(part, share))
    if part != :spine { facts.push(:remark(:jointed(part, joints[Int(part)]))) }
  }

  for stain in Stain.all {
    if not stains.has(stain) { facts.push(:remark(:never_in(stain))) }
  }

  (bones, facts)
}

fn invent_share(edit rng: Rng, part: Part) -> Share {
  (least, most) = usual_share(part)
  low = rng.between(least, most)
  Share { low, high: low + max(3, low / 6) }
}

pub fn pick<T: Copy>(edit rng: Rng, choices: [T]) -> T {
  require not choices.is_empty()

  choices[rng.below(choices.size)]
}
