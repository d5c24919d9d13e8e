import random
import ./anatomy { Stain }
import ./dig { BeastCount }
import ./models/referee
import ./models/screen { Saying, Screen }
import ./support/player { every_form, random_line, read_screen, say, seeded, type_all }
import ./support/samples { swapped_heads }
import ./wording { bone_name }

test "swapping the heads wins" {
  var game = Game(swapped_heads())
  lines = game.respond("swap 5 6")
  expect game.is_over
  expect lines.last_items(6) == [
    "Skeletons:  A ✓   B ✓",
    "",
    "Every skeleton passes, and every beast has its own head.",
    "  The Aldrodon was domed.",
    "  The Brumopus was horned.",
    "You restored the hall in 1 move.",
  ]
}

test "the game isn't won until the last bone is back on" {
  var game = Game(swapped_heads())
  for line in ["detach 3", "detach 6 alone", "attach 5 to 3", "attach 6 to B", "detach 16"] {
    expect say(edit game, line).contains("On the bench")
  }

  expect say(edit game, "attach 3 to A").ends_with("A ✓   B ✗") and not game.is_over
  expect say(edit game, "attach 16 to B").ends_with("in 7 moves.") and game.is_over
}

test "a move shows only the skeletons that it changed" {
  var game = Game(swapped_heads())
  answer = say(edit game, "detach 16")
  expect answer.contains("Brumopus") and not answer.contains("Aldrodon")
}

test "a refused move says why" {
  var game = Game(swapped_heads())
  expect say(edit game, "swap 15 16")
    == "Tail 15 has a hinge joint, and won't fit the peg socket of spine 2."
  expect say(edit game, "attach 5 to A")
    == "Horned skull 6 is already there. Detach it first, or swap the two."
  expect say(edit game, "attach 5 to 15") == "Tail 15 has no socket for domed skull 5."
  expect say(edit game, "swap 1 3") == "Spine 1 and neck 3 are different parts."
  expect say(edit game, "swap 1 1") == "That wouldn't change anything."
  expect say(edit game, "detach 17") == "Name a bone by its number, from 1 to 16."
  expect say(edit game, "look c") == "Name a skeleton by its letter, from A to B."
  expect game == Game(swapped_heads())

  _ = game.respond("detach 3")
  expect say(edit game, "attach 5 to A") == "A has no neck to hold domed skull 5."
}

test "the count at the end leaves out moves that were refused or taken back" {
  var game = Game(swapped_heads())
  type_all(edit game, [
    "undo", "swap 15 16", "detach 3", "dance", "hint", "undo", "detach 9", "attach 9 7",
  ])

  expect say(edit game, "swap 5 6")
    .ends_with("You restored the hall in 3 moves. You asked for help 1 time.")
}

test "undo takes back moves, and not refusals" {
  var game = Game(swapped_heads())
  type_all(edit game, ["detach 3 alone", "swap 15 16", "swap 1 2", "undo", "undo"])

  expect game == Game(swapped_heads())
  expect say(edit game, "undo") == "There's no move to take back."
}

test "whatever is played, the outlines show every bone exactly once" (seed: u8, choice: u32) {
  var game = seeded(seed), rng = random.new(choice)
  for _ in 0..rng.below(100) { _ = game.respond(random_line(edit rng, 3, every_form)) }
  drawn = game.respond("look").filter(line => line.contains(" cm  "))
  expect drawn.size == 24
  for id in 0..24 {
    expect drawn.count(line => line.contains(" {bone_name(game.puzzle.hall.crate, id)} ")) == 1
  }
}

test "a mistake says what to type" {
  var game = Game(swapped_heads())
  expect say(edit game, "dance") == "That isn't a command. Type \"help\" for a list."
  expect say(edit game, "undo 2") == "Type \"undo\" to take back a move."
  expect say(edit game, "measure wing")
    == "You can measure a spine, neck, skull, arm, claw, leg, foot or tail."
}

test "any line is answered without control characters" (line: Text) {
  var game = Game(swapped_heads())
  expect say(edit game, line).char_list().all(c => not c.is_unsafe_to_print())
}

test "the moves in the proof win the sample" {
  var game = Game(swapped_heads())
  _ = game.respond("swap 1 2")
  expect game.winning_hall().skeleton(0) == [0, 2, 4, 6, 8, 10, 12, 14]
}

fn expect_whole_evidence(seen: Screen, held: Puzzle) {
  expect seen.species.size == held.species.size
  for stand, species in held.species {
    noted = seen.species[stand]
    expect noted.letter == "ABCDEF"[stand..stand + 1] and noted.name == species.name
    shares =
      species.shares.map((part, share) => (Text(part.name), (Int(share.low), Int(share.high))))
    expect noted.shares == Map.of_pairs(shares)
    expect noted.remarks.map(remark => remark.says) == species.remarks.map(remark => match remark {
      :never_in(stain) => Saying.never_in(stain.name)
      :jointed(part, shape) => Saying.jointed(part.name, shape.name)
    })
  }

  expect seen.layers.map(((stain, _)) => stain) == Stain.all.map(stain => Text(stain.name))
  expect seen.bones.size == held.hall.crate.size
  for id, bone in held.hall.crate {
    shown = seen.bones[id]
    expect shown.number == id + 1 and shown.part == bone.part.name
    expect shown.length == bone.length and shown.stain == bone.stain.name
    expect (shown.joint else "cradle") == bone.shape.name
    expect shown.sockets
      == Map.of(bone.sockets, each => (Text(each.part.name), Text(each.shape.name)))
    expect shown.letter == held.hall.stand_of(id).map(stand => seen.species[stand].letter)
    expect shown.holder == if held.hall.places[id] is :socket(holder) { holder + 1 } else { none }
  }
}

test "every note, joint, length and stain can be read from the screen" (
  seed: u32,
  count: BeastCount,
) {
  var game = seeded(seed, count), rng = random.new(seed)
  expect_whole_evidence(screen.read(game.opening()), game.puzzle)
  for _ in 0..3 {
    for _ in 0..6 { _ = game.respond(random_line(edit rng, count)) }
    expect_whole_evidence(read_screen(edit game), game.puzzle)
  }
}

test "every size and fault that's printed follows from the printed evidence" (
  seed: u32,
  count: BeastCount,
) {
  var game = seeded(seed, count), rng = random.new(seed)
  referee.expect_true_verdicts(screen.read(game.opening()))
  for part in Part.all {
    for _ in 0..2 { _ = game.respond(random_line(edit rng, count)) }
    seen = read_screen(edit game)
    referee.expect_true_verdicts(seen)
    table = game.respond("measure {part.name}").last_items(count + 1)
    expect table.map(row => screen.words(row).join(" ")) == referee.measurements(seen, part.name)
  }
}

test "a move prints the skeletons that it changed, as look does" (seed: u32, count: BeastCount) {
  var game = seeded(seed, count), rng = random.new(seed)
  for _ in 0..8 {
    (before, moves) = (read_screen(edit game), game.history.size)
    answer = game.respond(if rng.chance(0.2) { "undo" } else { random_line(edit rng, count) })
    if game.history.size == moves or game.is_over { continue }

    after = read_screen(edit game)
    var expected = List<Text>()
    for species in after.species {
      changed = after.bones.any(bone => {
        (bone.letter == species.letter) != (before.bones[bone.number - 1].letter == species.letter)
      })

      if changed { expected += game.respond("look {species.letter}") + [""] }
    }

    whole = game.respond("look")
    rest = whole.find_where(line => line.starts_with("On the bench")) else whole.size - 1
    expect answer == expected + whole[rest..]
  }
}

// A 154 cm spine at 33% and a 70 cm skull at 15% both suit an animal of 466⅔ cm.
test "bones that clash only in whole centimeters come with that rule" {
  said = screen.words(seeded(250).opening().join(" ")).join(" ")
  expect said.contains("Spine 1 and tusked skull 9 imply animals of different sizes.")
  expect said.contains("Body sizes are whole centimeters")
}

test "a table with sizes over 1000 cm fits in 80 columns" {
  var game = seeded(2574, 6)
  table = game.respond("measure neck")
  expect table.any(line => line.contains("900-1092"))
  for line in table { expect line.char_count() <= 80 }
}

test "help gives the rules and every command" {
  var game = Game(swapped_heads())
  lines = game.respond("help")
  expect lines[0].starts_with("A skeleton passes when")
  expect lines.filter(line => line.starts_with("  ")).map(line => screen.words(line)[0]).join(" ")
    == "swap detach attach mount undo look measure notes sheet strike unstrike why hint peek help quit"
}

test "the ending counts why, hint and peek, whatever they answered or was undone" {
  var game = Game(swapped_heads())
  type_all(edit game, [
    "help", "strike 1 A", "hint", "hint 2", "detach 3", "hint all", "undo", "undo",
  ])

  request = each("why 1 A", "hint", "peek")
  for _ in 0..998 { _ = game.respond(request) }
  expect say(edit game, "swap 5 6").ends_with("in 1 move. You asked for help 1,000 times.")
}

test "a head is wrong on the wrong stand, even on its own neck and spine" {
  var game = seeded(29, 5)
  first = screen.read(game.opening())
  expect game.puzzle.owners[4] == game.puzzle.owners[14]
  expect first.species[1].verdict[0]
    == "✗ Spine 5 and spiny skull 15 imply animals of different sizes. "
      + "The 183 cm spine, as 41-47% of the body, makes that at most 446 cm, "
      + "but the 81 cm skull, as 12-15% of the body, makes that at least 540 cm."
  expect first.marks == "A ✗ B ✗ C ✓ D ✗ E ✗"
  expect say(edit game, "peek") == "An old photograph of the dig shows spine 1 in the Brumodon (B)."
}
