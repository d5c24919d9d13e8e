import ./puzzle

// These tests count bones from 1, as the player does. The hall begins like this:
//
//      spine  neck  skull  arm  claw  leg  foot  tail
//   A    2     6      8    12    15   16    19    23
//   B    3     4      7    11    13   18    20    22
//   C    1     5      9    10    14   17    21    24
fn opening_hall() -> Hall { puzzle.generate(5, 3).hall }

// Returns a sheet on which these bones have just these letters left, and the others have all three.
fn leaving(rows: [(Int, Str)]) -> Set<Pair> {
  var struck = Set<Pair>()
  for (number, letters) in rows {
    for stand, letter in ["A", "B", "C"] {
      if not letters.contains(letter) { struck.add(Pair { bone: number - 1, stand }) }
    }
  }

  struck
}

// Mounts that sheet, and names the bones that changed skeletons, with a dash for the bench.
fn shifts(rows: [(Int, Str)], take before: Hall = opening_hall()) -> Text {
  var after = copy before, shifted = List<Text>()
  mount(edit after, leaving(rows))
  for id in 0..24 {
    now = after.stand_of(id)
    expect now is not none or after.places[id] == :bench
    if now != before.stand_of(id) {
      shifted.push("{id + 1}{now.map(stand => "ABC"[stand..stand + 1]) else "-"}")
    }
  }

  shifted.join(" ")
}

test "a bone with one letter takes the place of one with several, and the claw there stays" {
  expect shifts([(10, "B")]) == "10B 11- 14-"
}

test "a bone with no letter, or struck where it is, goes to the bench with all that it held up" {
  expect shifts([(17, each("", "AB"))]) == "17- 21-"
  expect shifts([(1, each("", "AB"))]) == "1- 5- 9- 10- 14- 17- 21- 24-"
}

test "a sheet that the hall already follows is refused" {
  expect shifts([(9, each("C", "AC", "ABC"))]) fails :nothing_to_do
}

test "a spine changes stands alone, and the bones that fit the new one stay" {
  expect shifts([(1, "A"), (2, "C")]) == "1A 2C"
}

test "a limb on the bench comes apart, even if nothing is struck" {
  var hall = opening_hall()
  hall.move_limb(16, :bench)
  expect shifts([], hall) == ""
}

test "a bone that doesn't fit goes to the bench, and takes no other's place" {
  expect shifts([(22, "A")]) == "22-"
}

test "a bone that doesn't fit its new holder goes to the bench" {
  expect shifts([(11, "A"), (12, "B")]) == "11A 12B 13- 15-"
}

test "of two bones with just one letter, the one that's there stays, or else the lower goes on" {
  expect shifts([(10, "B"), (11, "B")]) == "10- 14-"
  expect shifts([(10, "A"), (11, "A")]) == "10A 11- 12- 13- 14- 15-"
}

test "a bone that doesn't fit gives way to another with the same letter" {
  expect shifts([(22, "C"), (23, "C")]) == "22- 23C 24-"
}
