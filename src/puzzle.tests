test "a puzzle begins with every bone mounted, and a wrong head" (seed: u32, count: BeastCount) {
  puzzle = generate(seed, count)
  expect not puzzle.is_solved()
  for stand in 0..count {
    expect puzzle.museum.skeleton(stand).map(id => puzzle.museum.crate[id].part) == Part.all
  }

  expect puzzle.museum.bones_of(:skull).any(id => puzzle.museum.stand_of(id) != puzzle.owners[id])
}

test "a puzzle is won by giving every bone to its owner" (seed: u32, count: BeastCount) {
  var puzzle = generate(seed, count)
  for id in 0..puzzle.owners.size {
    puzzle.museum.detach_bone(id) catch :nothing_to_do {}
  }

  for id, stand in puzzle.owners {
    expect not puzzle.is_solved()
    place = puzzle.museum.place_for(puzzle.museum.crate[id].part, stand) else panic("no holder")
    puzzle.museum.move_limb(id, place)
  }

  expect puzzle.is_solved()
}

test "the first screen explains a wrong head by its size" (seed: u32) {
  puzzle = generate(seed, 3)
  expect puzzle.museum.bones_of(:skull).any(id => {
    stand = puzzle.museum.stand_of(id) else panic("every bone is mounted")
    stand != puzzle.owners[id]
      and puzzle.verdict(stand).sizing is :clash(small, large)
      and (small.bone == id or large.bone == id)
  })
}

test "a seed always makes the same puzzle" {
  expect generate(7, 4) == generate(7, 4) and generate(7, 4) != generate(8, 4)
}
