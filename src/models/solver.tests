// A model of the search for winning arrangements. It solves a puzzle from the screen alone, a whole
// skeleton at a time. It calls none of the program.
import ./referee
import ./screen { Screen, SeenBone, SeenSpecies }

// The numbers of a skeleton's bones, in the order of the parts.
pub type Skeleton = List<Int>

// Lists the skeletons that would pass on each stand.
pub fn candidates(seen: Screen) -> List<List<Skeleton>> {
  seen.species.map(species => passing_skeletons(seen, species))
}

// Picks a candidate for each stand, so that no two share a bone.
pub fn solve(choices: [List<Skeleton>]) -> List<Skeleton>? {
  picked = try pick_apart(choices.map(each => each.map(skeleton => bone_set(skeleton))))
  List.filled_by(choices.size, stand => {
    copy choices[stand].first_where(each => picked[stand] == bone_set(each))
      else panic("it was picked")
  })
}

fn bone_set(skeleton: Skeleton) -> u64 { skeleton.sum(number => u64(1) << number) }

fn pick_apart(choices: [List<u64>]) -> List<u64>? {
  stand = choices.find_min_by(each => each.size) else return []

  // There's no use going on if too few bones are on offer.
  var offered = u64(0)
  for each in choices {
    for bones in each { offered |= bones }
  }

  if offered.count_ones() < 8 * choices.size { return none }
  others = choices[..stand] + choices[stand + 1..]
  for bones in choices[stand] {
    var picked =
      pick_apart(others.map(each => each.filter(other => (other & bones) == 0))) else continue
    picked.insert(stand, bones)
    return picked
  }

  none
}

// Returns the lines that take the hall apart, and mount it in this way.
pub fn commands(seen: Screen, solution: [Skeleton]) -> List<Text> {
  var lines = seen.bones.map(bone => "detach {bone.number}")
  for at, skeleton in solution {
    for number in skeleton { lines.push("attach {number} to {seen.species[at].letter}") }
  }

  lines
}

// Testing bones in pairs is enough, since ranges that all overlap each other have a size in common.
fn passing_skeletons(seen: Screen, species: SeenSpecies) -> List<Skeleton> {
  var skeletons: List<Skeleton> = [[]]
  for part in seen.parts {
    bones =
      seen.bones.filter(bone => bone.part == part and referee.broken_remark(species, bone) is none)
    skeletons = skeletons.flat_map(skeleton => {
      bones
        .filter(bone => {
          skeleton.all(number => can_share_a_beast(seen, species, seen.bones[number - 1], bone))
        })
        .map(bone => skeleton + [bone.number])
    })
  }

  skeletons
}

// The later bone's part comes after the earlier one's, so only it can hang from the other.
fn can_share_a_beast(
  seen: Screen,
  species: SeenSpecies,
  earlier: SeenBone,
  later: SeenBone,
) -> Bool {
  if earlier.sockets.get(later.part) is some(shape) and later.joint != shape { return false }
  (referee.depth(seen, earlier) - referee.depth(seen, later)).abs() <= 1
    and referee.have_a_common_size(seen, species, earlier, later)
}
