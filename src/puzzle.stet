// Makes a puzzle from a seed: the field notes, and the museum's mistaken mounts.
part puzzle_proof

import random { Rng }
import ./anatomy { BoneId, Part }
import ./arrangements {
  Arrangement, belong_together, has_part, is_ruled_out, is_winning_arrangement, settles_skulls,
}
import ./dig { BeastCount, Dig, pick }
import ./hall { Hall, Stand }
import ./notes { Note, Species, permits }
import ./pairs { Pair }
import ./search
import ./verdict { Verdict }

pub data Puzzle { species: List<Species>, owners: Arrangement, hall: Hall }

// The notes begin with the proportions of each species' spine and this many other parts.
const opening_proportions = 3

// With this many beasts, the museum may have put whole skeletons on the wrong stands.
const mislabeling_from = 5

// Some crates have no skull that could be mounted wrongly and be given away by its size.
const jumbles_per_dig = 20

// The true owners agree with all of the evidence, and no other owner of a skull does.
pub spec fn is_fair(puzzle: Puzzle) -> Bool {
  puzzle.hall.stand_count == puzzle.species.size
    and is_winning_arrangement(puzzle.hall.crate, puzzle.species, puzzle.owners)
    and settles_skulls(puzzle.hall.crate, puzzle.species, puzzle.owners)
}

// This bone is a skull, and is mounted on a beast that isn't its owner. This is the rule that
// `is_wrong_head` follows in code.
pub spec fn wears_wrongly(puzzle: Puzzle, id: Int) -> Bool {
  puzzle.hall.crate.get(id) is some(bone)
    and bone.part == :skull
    and puzzle.hall.stand_under(id) is some(stand)
    and puzzle.owners.get(id) != stand
}

// The skeleton on this stand is whole, and agrees with all of the evidence. This is the rule that
// a stand's `verdict` is checked against.
spec fn is_sound(species: Species, hall: Hall, stand: Stand) -> Bool {
  crate = hall.crate
  every part: Part { is_mounted(hall, stand, part) }
    and every a in 0..crate.size, b in 0..crate.size {
      if hall.stand_under(a) == stand and hall.stand_under(b) == stand {
        Int(crate[a].stain) - Int(crate[b].stain) <= 1
      }
    }
    and every id, bone in crate {
      if hall.stand_under(id) == stand { permits(species, bone) }
    }
    and any size: Int {
      every id, bone in crate {
        if hall.stand_under(id) == stand { verdict.suits(species, bone, size) }
      }
    }
}

spec fn is_mounted(hall: Hall, stand: Stand, part: Part) -> Bool {
  any id, bone in hall.crate { hall.stand_under(id) == stand and bone.part == part }
}

// No bone is left over, and every skeleton is sound. This is the rule that `is_won` is checked
// against. It's `is_winning_arrangement` said of a hall, as puzzle_proof.stet shows.
pub spec fn is_winning_hall(species: [Species], hall: Hall) -> Bool {
  every id in 0..hall.crate.size { hall.stand_under(id) is not none }
    and every stand, each in species { is_sound(each, hall, stand) }
}

pub fn generate(seed: u32, beast_count: BeastCount) -> Puzzle {
  // The puzzle can be won, and the evidence leaves each skull exactly one possible owner.
  claim is_fair(result) and result.species.size == beast_count

  // Every bone begins on a skeleton.
  claim not result.hall.places.has(:bench)

  // At least one beast wears the wrong head.
  claim any id in 0..result.hall.crate.size { wears_wrongly(result, id) }

  // So there's something to do.
  claim not is_winning_hall(result.species, result.hall)

  var rng = random.new(seed)
  loop {
    found = dig.excavate(edit rng, beast_count)
    species = write_notes(edit rng, found) else continue
    for _ in 0..jumbles_per_dig {
      made = Puzzle { species, owners: found.owners, hall: jumble(edit rng, found) }
      proof winner_has_right_heads(made)
      if made.shows_a_wrong_head() { return made }
    }
  }
}

// Adds one true note after another, each of which rules out a rival, until there's no rival left.
// Which rival the search finds first decides the next note, and so is part of what a seed means.
// Returns none if the beasts are so alike that no note rules one out.
fn write_notes(edit rng: Rng, found: Dig) -> List<Species>? {
  proved require dig.is_truthful(found)
  claim if result is some(noted) {
    noted.size == found.beasts.size
      and is_winning_arrangement(found.crate, noted, found.owners)
      and settles_skulls(found.crate, noted, found.owners)
  }

  var species = found.beasts.map(beast => opening_notes(edit rng, beast))
  while search.find_rival(found.crate, species, found.owners) is some(rival) {
    // Only true facts are noted, so no note can rule out the true owners.
    invariant species.size == found.beasts.size
      and every stand, each in species { notes_only_facts(each, found.beasts[stand]) }

    (stand, note) = try rng.choice(refutations(found, species, rival))
    species[stand].add(note)
  }

  proof true_notes_allow_owners(found, species)
  species
}

fn opening_notes(edit rng: Rng, beast: dig.Beast) -> Species {
  claim notes_only_facts(result, beast)

  parts = rng.sample(Part.all.filter(part => part != :spine), opening_proportions)
  var species = Species { name: beast.name }
  for fact in beast.facts {
    if fact is :proportion(part, _) and (part == :spine or parts.has(part)) { species.add(fact) }
  }

  species
}

// Lists the facts that would fail one of the rival's skeletons if they were in the notes.
fn refutations(found: Dig, species: [Species], rival: [Stand]) -> List<(Stand, Note)> {
  claim every (stand, note) in result {
    stand < found.beasts.size and found.beasts[stand].facts.has(note)
  }

  var refuting = List<(Stand, Note)>()
  for stand, beast in found.beasts {
    var skeleton = List<BoneId>()
    for id, owner in rival {
      if owner == stand { skeleton.push(id) }
    }

    for fact in beast.facts {
      var amended = copy species[stand]
      amended.add(fact)
      if not verdict.judge(amended, found.crate, skeleton).passes() { refuting.push((stand, fact)) }
    }
  }

  refuting
}

// Mounts every bone on its owner.
fn true_hall(found: Dig) -> Hall {
  claim result.crate[..] == found.crate and result.stand_count == found.beasts.size
  claim not result.places.has(:bench)

  var hall = Hall(found.crate, found.beasts.size)
  for id, bone in found.crate {
    place = hall.place_for(bone.part, found.owners[id]) else panic("holders come first")
    hall.move_limb(id, place) catch _ { panic("a beast's own bones fit together") }
  }

  hall
}

// Makes the museum's mistakes by the player's own moves, so every bone still fits its socket.
fn jumble(edit rng: Rng, found: Dig) -> Hall {
  claim result.crate[..] == found.crate and result.stand_count == found.beasts.size
  claim not result.places.has(:bench)

  var hall = true_hall(found), swaps = 0
  movable = Part.all.filter(part => part != :spine or found.beasts.size >= mislabeling_from)
  while swaps < 2 * found.beasts.size {
    alike = hall.bones_of(pick(edit rng, movable))
    (a, b) = (pick(edit rng, alike), pick(edit rng, alike))

    // A swap that doesn't fit is refused, and another is tried.
    (if rng.chance(0.5) { hall.swap_limbs(a, b) } else { hall.swap_bones(a, b) }) catch _ {
      continue
    }

    swaps += 1
  }

  hall
}

// A wrong head is one of the two bones in a clash of sizes, which gives the player a place to
// begin.
fn Puzzle.shows_a_wrong_head(self) -> Bool {
  claim if result {
    any id in 0..@hall.crate.size { wears_wrongly(self, id) }
  }

  for stand in 0..@species.size {
    :clash(small, large) = @verdict(stand).sizing else continue
    if @is_wrong_head(small.bone) or @is_wrong_head(large.bone) { return true }
  }

  false
}

fn Puzzle.is_wrong_head(self, id: BoneId) -> Bool {
  @hall.crate[id].part == :skull and @hall.stand_of(id) is some(stand) and stand != @owners[id]
}

pub fn Puzzle.verdict(self, stand: Stand) -> Verdict {
  require stand < @species.size
  claim result.passes() == is_sound(@species[stand], @hall, stand)

  // What's proved of the bones and parts that `judge` blames holds here too.
  claim result == verdict.judge(@species[stand], @hall.crate, @hall.skeleton(stand))

  skeleton = @hall.skeleton(stand)

  // `judge` speaks of the listed bones, and `is_sound` of those on the stand. Without this step,
  // the proof can take a minute.
  prove every part: Part {
    is_mounted(@hall, stand, part) == any id in skeleton { @hall.crate[id].part == part }
  }

  verdict.judge(@species[stand], @hall.crate, skeleton)
}

pub fn Puzzle.is_won(self) -> Bool {
  // The player wins exactly when every skeleton passes and no bone is left over.
  claim result == is_winning_hall(@species, @hall)

  // Nobody wins with a wrong head, though winning never looks at the true owners.
  claim if result and is_fair(self) {
    every id in 0..@hall.crate.size { not wears_wrongly(self, id) }
  }

  if @hall.places.has(:bench) { return false }
  for stand in 0..@species.size {
    invariant every earlier in 0..stand { is_sound(@species[earlier], @hall, earlier) }

    if not @verdict(stand).passes() { return false }
  }

  proof winner_has_right_heads(self)
  true
}
