// Tests that the printed notes, outlines, verdicts and tables agree with the puzzle and each other.
import random
import ./anatomy { Part, Stain }
import ./dig { BeastCount }
import ./models/referee
import ./models/screen { Saying, Screen }
import ./puzzle { Puzzle }
import ./support/player { random_line, read_screen, say, seeded }

fn expect_whole_evidence(seen: Screen, held: Puzzle) {
  expect seen.species.size == held.species.size
  for stand, species in held.species {
    noted = seen.species[stand]
    expect noted.letter == "ABCDEF"[stand..stand + 1] and noted.name == species.name
    shares =
      species.shares.map((part, share) => (Text(part.name), (Int(share.low), Int(share.high))))
    expect noted.shares == Map.of_pairs(shares)
    expect noted.remarks.map(remark => remark.says) == species.remarks.map(remark => match remark {
      :never_in(stain) => Saying.never_in(stain.name)
      :jointed(part, shape) => Saying.jointed(part.name, shape.name)
    })
  }

  expect seen.layers.map(((stain, _)) => stain) == Stain.all.map(stain => Text(stain.name))
  expect seen.bones.size == held.hall.crate.size
  for id, bone in held.hall.crate {
    shown = seen.bones[id]
    expect shown.number == id + 1 and shown.part == bone.part.name
    expect shown.length == bone.length and shown.stain == bone.stain.name
    expect (shown.joint else "cradle") == bone.shape.name
    expect shown.sockets
      == Map.of(bone.sockets, each => (Text(each.part.name), Text(each.shape.name)))
    expect shown.letter == held.hall.stand_of(id).map(stand => seen.species[stand].letter)
    expect shown.holder == if held.hall.places[id] is :socket(holder) { holder + 1 } else { none }
  }
}

test "every note, joint, length and stain can be read from the screen" (
  seed: u32,
  count: BeastCount,
) {
  var game = seeded(seed, count), rng = random.new(seed)
  expect_whole_evidence(screen.read(game.opening()), game.puzzle)
  for _ in 0..3 {
    for _ in 0..6 { _ = game.respond(random_line(edit rng, count)) }
    expect_whole_evidence(read_screen(edit game), game.puzzle)
  }
}

test "every size and fault that's printed follows from the printed evidence" (
  seed: u32,
  count: BeastCount,
) {
  var game = seeded(seed, count), rng = random.new(seed)
  referee.expect_true_verdicts(screen.read(game.opening()))
  for part in Part.all {
    for _ in 0..2 { _ = game.respond(random_line(edit rng, count)) }
    seen = read_screen(edit game)
    referee.expect_true_verdicts(seen)
    table = game.respond("measure {part.name}").last_items(count + 1)
    expect table.map(row => screen.words(row).join(" ")) == referee.measurements(seen, part.name)
  }
}

// A 154 cm spine at 33% and a 70 cm skull at 15% both suit an animal of 466⅔ cm.
test "bones that clash only in whole centimeters come with that rule" {
  said = screen.words(seeded(250).opening().join(" ")).join(" ")
  expect said.contains("Spine 1 and tusked skull 9 imply animals of different sizes.")
  expect said.contains("Body sizes are whole centimeters")
}

test "a head is wrong on the wrong stand, even on its own neck and spine" {
  var game = seeded(29, 5)
  first = screen.read(game.opening())
  expect game.puzzle.owners[4] == game.puzzle.owners[14]
  expect first.species[1].verdict[0]
    == "✗ Spine 5 and spiny skull 15 imply animals of different sizes. "
      + "The 183 cm spine, as 41-47% of the body, makes that at most 446 cm, "
      + "but the 81 cm skull, as 12-15% of the body, makes that at least 540 cm."
  expect first.marks == "A ✗ B ✗ C ✓ D ✗ E ✗"
  expect say(edit game, "peek") == "An old photograph of the dig shows spine 1 in the Brumodon (B)."
}

test "a table with sizes over 1000 cm fits in 80 columns" {
  var game = seeded(2574, 6)
  table = game.respond("measure neck")
  expect table.any(line => line.contains("900-1092"))
  for line in table { expect line.char_count() <= 80 }
}
