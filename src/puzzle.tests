import crc

test "a puzzle begins with every bone mounted, and a wrong head" (seed: u32, count: BeastCount) {
  puzzle = generate(seed, count)
  expect not puzzle.is_won()
  for stand in 0..count {
    expect puzzle.hall.skeleton(stand).map(id => puzzle.hall.crate[id].part) == Part.all
  }

  expect puzzle.hall.bones_of(:skull).any(id => puzzle.hall.stand_of(id) != puzzle.owners[id])
}

test "a puzzle is won by giving every bone to its owner" (seed: u32, count: BeastCount) {
  var puzzle = generate(seed, count)
  for id in 0..puzzle.owners.size {
    puzzle.hall.detach_bone(id) catch :nothing_to_do {}
  }

  for id, stand in puzzle.owners {
    expect not puzzle.is_won()
    place = puzzle.hall.place_for(puzzle.hall.crate[id].part, stand) else panic("no holder")
    puzzle.hall.move_limb(id, place)
  }

  expect puzzle.is_won()
}

test "the first screen explains a wrong head by its size" (seed: u32) {
  puzzle = generate(seed, 3)
  expect puzzle.hall.bones_of(:skull).any(id => {
    stand = puzzle.hall.stand_of(id) else panic("every bone is mounted")
    stand != puzzle.owners[id]
      and puzzle.verdict(stand).sizing is :clash(small, large)
      and (small.bone == id or large.bone == id)
  })
}

test "a seed always makes the same puzzle" {
  expect generate(7, 4) == generate(7, 4) and generate(7, 4) != generate(8, 4)
}

// Players share puzzles by their seeds. If this fails, the code draws random numbers or searches
// for rivals in another order than it did.
test "seeds make the puzzles that they always have" {
  var described = ""
  for count in 3..=6 {
    for seed in 0..25 {
      puzzle = generate(u32(seed), count)
      hall = puzzle.hall
      described.add("{puzzle.species} {puzzle.owners} {hall.crate[..]} {hall.places}\n")
    }
  }

  expect crc.crc32(0, described) == 4206199258
}

test "the notes begin with the proportions of the spine and three other parts" (seed: u32) {
  var rng = random.new(seed)
  for beast in dig.excavate(edit rng, 3).beasts {
    noted = opening_notes(edit rng, beast)
    expect noted.shares.size == 4 and noted.shares.has(:spine) and noted.remarks.is_empty()
  }
}

test "a rival passes on every stand, and each note that's offered rules it out" (
  seed: u32,
  count: BeastCount,
) {
  var rng = random.new(seed)
  found = dig.excavate(edit rng, count)
  species = found.beasts.map(beast => opening_notes(edit rng, beast))
  rival = search.find_rival(found.crate, species, found.owners) else return
  expect any id, bone in found.crate { bone.part == :skull and rival[id] != found.owners[id] }

  var puzzle = Puzzle { species, owners: found.owners, hall: Hall(found.crate, count) }
  for id, stand in rival {
    place = puzzle.hall.place_for(found.crate[id].part, stand) else panic("no holder")
    puzzle.hall.move_limb(id, place)
  }

  expect puzzle.is_won()
  for (stand, note) in refutations(found, species, rival) {
    var amended = copy puzzle
    amended.species[stand].add(note)
    expect not amended.is_won()
  }
}

fn has_a_misplaced_spine(puzzle: Puzzle) -> Bool {
  puzzle.hall.bones_of(:spine).any(id => puzzle.hall.stand_of(id) != puzzle.owners[id])
}

test "spines begin on the wrong stands only with five beasts or more" {
  count = each(3..=6)
  expect List
      .filled_by(20, seed => generate(u32(seed), count))
      .any(puzzle => has_a_misplaced_spine(puzzle))
    == (count >= 5)
}

fn added_notes(opening: Species, noted: Species) -> List<Note> {
  var added = noted.remarks.map(remark => Note.remark(remark))
  for part, share in noted.shares {
    if not opening.shares.has(part) { added.push(:proportion(part, share)) }
  }

  added
}

test "notes stop being added as soon as the skulls are settled" (seed: u32) {
  var rng = random.new(seed)
  found = dig.excavate(edit rng, 3)
  var same_rng = copy rng
  opening = found.beasts.map(beast => opening_notes(edit same_rng, beast))
  species = write_notes(edit rng, found) else return

  var added = List<(Int, Note)>()
  for stand, noted in species {
    for note in added_notes(opening[stand], noted) { added.push((stand, note)) }
  }

  // Without whichever note came last, there's still a rival.
  expect added.is_empty() or added.any(last => {
    var earlier = copy opening
    for (stand, note) in added.filter(other => other != last) { earlier[stand].add(note) }
    search.find_rival(found.crate, earlier, found.owners) is not none
  })
}
