import random
import ./anatomy { Stain }
import ./dig { BeastCount }
import ./models/reasoner { SeenPair }
import ./models/referee
import ./models/screen { Saying, Screen }
import ./support/player {
  every_form, first_number, random_line, read_screen, say, seeded, struck_names, type_all,
}
import ./support/samples { swapped_heads }
import ./wording { bone_name }

test "swapping the heads wins" {
  var game = Game(swapped_heads())
  lines = game.respond("swap 5 6")
  expect game.is_over
  expect lines.last_items(6) == [
    "Skeletons:  A ✓   B ✓",
    "",
    "Every skeleton passes, and every beast has its own head.",
    "  The Aldrodon was domed.",
    "  The Brumopus was horned.",
    "You restored the hall in 1 move.",
  ]
}

test "the game isn't won until the last bone is back on" {
  var game = Game(swapped_heads())
  for line in ["detach 3", "detach 6 alone", "attach 5 to 3", "attach 6 to B", "detach 16"] {
    expect say(edit game, line).contains("On the bench")
  }

  expect say(edit game, "attach 3 to A").ends_with("A ✓   B ✗") and not game.is_over
  expect say(edit game, "attach 16 to B").ends_with("in 7 moves.") and game.is_over
}

test "a move shows only the skeletons that it changed" {
  var game = Game(swapped_heads())
  answer = say(edit game, "detach 16")
  expect answer.contains("Brumopus") and not answer.contains("Aldrodon")
}

test "a refused move says why" {
  var game = Game(swapped_heads())
  expect say(edit game, "swap 15 16")
    == "Tail 15 has a hinge joint, and won't fit the peg socket of spine 2."
  expect say(edit game, "attach 5 to A")
    == "Horned skull 6 is already there. Detach it first, or swap the two."
  expect say(edit game, "attach 5 to 15") == "Tail 15 has no socket for domed skull 5."
  expect say(edit game, "swap 1 3") == "Spine 1 and neck 3 are different parts."
  expect say(edit game, "swap 1 1") == "That wouldn't change anything."
  expect say(edit game, "detach 17") == "Name a bone by its number, from 1 to 16."
  expect say(edit game, "look c") == "Name a skeleton by its letter, from A to B."
  expect game == Game(swapped_heads())

  _ = game.respond("detach 3")
  expect say(edit game, "attach 5 to A") == "A has no neck to hold domed skull 5."
}

test "the count at the end leaves out moves that were refused or taken back" {
  var game = Game(swapped_heads())
  type_all(edit game, [
    "undo", "swap 15 16", "detach 3", "dance", "hint", "undo", "detach 9", "attach 9 7",
  ])

  expect say(edit game, "swap 5 6")
    .ends_with("You restored the hall in 3 moves. You asked for help 1 time.")
}

test "undo takes back moves, and not refusals" {
  var game = Game(swapped_heads())
  type_all(edit game, ["detach 3 alone", "swap 15 16", "swap 1 2", "undo", "undo"])

  expect game == Game(swapped_heads())
  expect say(edit game, "undo") == "There's no move to take back."
}

test "a photograph names a skull only when the other bones are right" {
  var game = Game(swapped_heads())
  expect say(edit game, "peek")
    == "An old photograph of the dig shows domed skull 5 in the Aldrodon (A)."
  _ = game.respond("detach 16")
  expect say(edit game, "peek") == "An old photograph of the dig shows tail 16 in the Brumopus (B)."
}

test "whatever is played, the outlines show every bone exactly once" (seed: u8, choice: u32) {
  var game = seeded(seed), rng = random.new(choice)
  for _ in 0..rng.below(100) { _ = game.respond(random_line(edit rng, 3, every_form)) }
  drawn = game.respond("look").filter(line => line.contains(" cm  "))
  expect drawn.size == 24
  for id in 0..24 {
    expect drawn.count(line => line.contains(" {bone_name(game.puzzle.hall.crate, id)} ")) == 1
  }
}

test "a mistake says what to type" {
  var game = Game(swapped_heads())
  expect say(edit game, "dance") == "That isn't a command. Type \"help\" for a list."
  expect say(edit game, "undo 2") == "Type \"undo\" to take back a move."
  expect say(edit game, "measure wing")
    == "You can measure a spine, neck, skull, arm, claw, leg, foot or tail."
}

test "any line is answered without control characters" (line: Text) {
  var game = Game(swapped_heads())
  expect say(edit game, line).char_list().all(c => not c.is_unsafe_to_print())
}

test "the moves in the proof win the sample" {
  var game = Game(swapped_heads())
  _ = game.respond("swap 1 2")
  expect game.winning_hall().skeleton(0) == [0, 2, 4, 6, 8, 10, 12, 14]
}

fn expect_whole_evidence(seen: Screen, held: Puzzle) {
  expect seen.species.size == held.species.size
  for stand, species in held.species {
    noted = seen.species[stand]
    expect noted.letter == "ABCDEF"[stand..stand + 1] and noted.name == species.name
    shares =
      species.shares.map((part, share) => (Text(part.name), (Int(share.low), Int(share.high))))
    expect noted.shares == Map.of_pairs(shares)
    expect noted.remarks.map(remark => remark.says) == species.remarks.map(remark => match remark {
      :never_in(stain) => Saying.never_in(stain.name)
      :jointed(part, shape) => Saying.jointed(part.name, shape.name)
    })
  }

  expect seen.layers.map(((stain, _)) => stain) == Stain.all.map(stain => Text(stain.name))
  expect seen.bones.size == held.hall.crate.size
  for id, bone in held.hall.crate {
    shown = seen.bones[id]
    expect shown.number == id + 1 and shown.part == bone.part.name
    expect shown.length == bone.length and shown.stain == bone.stain.name
    expect (shown.joint else "cradle") == bone.shape.name
    expect shown.sockets
      == Map.of(bone.sockets, each => (Text(each.part.name), Text(each.shape.name)))
    expect shown.letter == held.hall.stand_of(id).map(stand => seen.species[stand].letter)
    expect shown.holder == if held.hall.places[id] is :socket(holder) { holder + 1 } else { none }
  }
}

test "every note, joint, length and stain can be read from the screen" (
  seed: u32,
  count: BeastCount,
) {
  var game = seeded(seed, count), rng = random.new(seed)
  expect_whole_evidence(screen.read(game.opening()), game.puzzle)
  for _ in 0..3 {
    for _ in 0..6 { _ = game.respond(random_line(edit rng, count)) }
    expect_whole_evidence(read_screen(edit game), game.puzzle)
  }
}

test "every size and fault that's printed follows from the printed evidence" (
  seed: u32,
  count: BeastCount,
) {
  var game = seeded(seed, count), rng = random.new(seed)
  referee.expect_true_verdicts(screen.read(game.opening()))
  for part in Part.all {
    for _ in 0..2 { _ = game.respond(random_line(edit rng, count)) }
    seen = read_screen(edit game)
    referee.expect_true_verdicts(seen)
    table = game.respond("measure {part.name}").last_items(count + 1)
    expect table.map(row => screen.words(row).join(" ")) == referee.measurements(seen, part.name)
  }
}

test "a move prints the skeletons that it changed, as look does" (seed: u32, count: BeastCount) {
  var game = seeded(seed, count), rng = random.new(seed)
  for _ in 0..8 {
    (before, moves) = (read_screen(edit game), game.history.size)
    answer = game.respond(if rng.chance(0.2) { "undo" } else { random_line(edit rng, count) })
    if game.history.size == moves or game.is_over { continue }

    after = read_screen(edit game)
    var expected = List<Text>()
    for species in after.species {
      changed = after.bones.any(bone => {
        (bone.letter == species.letter) != (before.bones[bone.number - 1].letter == species.letter)
      })

      if changed { expected += game.respond("look {species.letter}") + [""] }
    }

    whole = game.respond("look")
    rest = whole.find_where(line => line.starts_with("On the bench")) else whole.size - 1
    expect answer == expected + whole[rest..]
  }
}

test "a photograph gives the true owner of a misplaced bone, and a skull's only last" (
  seed: u32,
  count: BeastCount,
) {
  var game = seeded(seed, count), rng = random.new(seed)
  for _ in 0..8 {
    (hall, owners) = (game.puzzle.hall, game.puzzle.owners)
    misplaced =
      List.filled_by(owners.size, id => Size(id)).filter(id => hall.stand_of(id) != owners[id])
    others = misplaced.filter(id => hall.crate[id].part != :skull)
    fair_answers = (if others.is_empty() { misplaced } else { others }).map(id => {
      owner = "{game.puzzle.species[owners[id]].name} ({stand_letter(owners[id])})"
      "An old photograph of the dig shows {bone_name(hall.crate, id)} in the {owner}."
    })

    expect fair_answers.has(say(edit game, "peek"))
    _ = game.respond(random_line(edit rng, count))
    if game.is_over { break }
  }
}

// A 154 cm spine at 33% and a 70 cm skull at 15% both suit an animal of 466⅔ cm.
test "bones that clash only in whole centimeters come with that rule" {
  said = screen.words(seeded(250).opening().join(" ")).join(" ")
  expect said.contains("Spine 1 and tusked skull 9 imply animals of different sizes.")
  expect said.contains("Body sizes are whole centimeters")
}

test "a table with sizes over 1000 cm fits in 80 columns" {
  var game = seeded(2574, 6)
  table = game.respond("measure neck")
  expect table.any(line => line.contains("900-1092"))
  for line in table { expect line.char_count() <= 80 }
}

test "following the photographs wins, whatever was played before" (seed: u32, count: BeastCount) {
  var game = seeded(seed, count), rng = random.new(seed)
  for _ in 0..8 {
    if not game.is_over { _ = game.respond(random_line(edit rng, count)) }
  }

  // No bone needs a second photograph.
  for _ in 0..8 * count {
    if game.is_over { break }
    shown = say(edit game, "peek")
    (number, letter) = (first_number(shown), shown.trim_suffix(").").last_bytes(1))
    answer = say(edit game, "attach {number} to {letter}")
    if answer.contains("swap the two") { _ = game.respond("swap {number} {first_number(answer)}") }
  }

  expect game.is_over
}

test "help gives the rules and every command" {
  var game = Game(swapped_heads())
  lines = game.respond("help")
  expect lines[0].starts_with("A skeleton passes when")
  expect lines.filter(line => line.starts_with("  ")).map(line => screen.words(line)[0]).join(" ")
    == "swap detach attach mount undo look measure notes sheet strike unstrike why hint peek help quit"
}

test "why accounts for each possible partner, whatever was moved or struck" {
  var game = seeded(5)
  if each(false, true) {
    type_all(edit game, ["strike 9 A", "swap 7 9"])
    expect game.history.size == 1 and game.struck.size == 1
  }

  expect game.respond("why 9 C") == [
    "Spiny skull 9 is ruled out of C. No spine can partner it there:",
    "  * Spine 1 implies 412-478 cm, but spiny skull 9 implies 274-325 cm.",
    "  * Spine 2 implies 370-429 cm, but spiny skull 9 implies 274-325 cm.",
    "  * Spine 3 implies 375-435 cm, but spiny skull 9 implies 274-325 cm.",
  ]
  expect game.respond("why 9 B") == [
    "Spiny skull 9 is ruled out of B. No neck can partner it there:",
    "  * Neck 4 lay in the ochre sand and spiny skull 9 lay in the black shale, and",
    "    those layers don't touch.",
    "  * Neck 5 is already ruled out of B.",
    "  * Spiny skull 9 has a ball joint, and won't fit the hinge socket of neck 6.",
  ]
  expect say(edit game, "why 9 A") == "The evidence allows spiny skull 9 on A."
}

test "why names a skeleton's last bone, or a bone's last skeleton" {
  var game = seeded(5)
  expect say(edit game, "why 1 A")
    == "Spine 1 is ruled out of A. C needs it, since spine 2 and spine 3 are ruled out of C."
  expect say(edit game, "why 2 B")
    == "Spine 2 is ruled out of B. Spine 3 has nowhere to go but B, since it's ruled out of A and C."
}

test "why quotes a field note" {
  var game = seeded(250)
  expect say(edit game, "why 7 A")
    .ends_with("It goes against the notes. Every Amblaceras skull hung from a peg joint.")
}

test "a reason can rest on a trial" {
  var game = seeded(4)
  expect say(edit game, "why 2 A")
    == "Spine 2 is ruled out of A. "
      + "Trial shows that with it there, every way of mounting the other bones fails."
  expect say(edit game, "why 3 C")
    == "Spine 3 is ruled out of C. A needs it, since spine 1 and spine 2 are ruled out of A."
}

test "a hint strikes a pair, explains it as why does, and prints its row" {
  var game = seeded(5), by_hand = seeded(5)
  expect game.opening().last_items(2).join(" ").contains("\"hint\"")
  for pair in ["9 C", "15 A", "24 C", "1 B", "2 C"] {
    expect game.respond("hint") == by_hand.respond("why {pair}") + by_hand.respond("strike {pair}")
    expect game.struck == by_hand.struck
  }
}

test "a hint prefers a bone that's mounted, and undo leaves the sheet alone" {
  var game = seeded(5)
  type_all(edit game, ["detach 9", "hint", "undo"])
  expect struck_names(game) == ["15 A"] and game.puzzle == seeded(5).puzzle
}

test "a hint first takes back a wrong strike" {
  var game = seeded(5)
  _ = game.respond("strike 9 A")
  expect game.respond(each("hint", "hint all")) == [
    "The evidence allows spiny skull 9 on A. It's no longer struck.",
    "skull   7 ABC   8 ABC   9 ABC",
  ]
  expect game.struck.is_empty()
}

test "hint all strikes a round at a time, and then shows the photograph" {
  var game = seeded(5)
  answer = game.respond("hint all")
  expect answer[0] == "Struck 15 pairs." and answer[1..] == game.respond("sheet")
  expect answer.last_items(8) == [
    "spine   1 A.C   2 AB.   3 .B.",
    "neck    4 .BC   5 A.C   6 ABC",
    "skull   7 ABC   8 ABC   9 AB.",
    "arm    10 A.C  11 AB.  12 AB.",
    "claw   13 ABC  14 ABC  15 .BC",
    "leg    16 ABC  17 ABC  18 ABC",
    "foot   19 ABC  20 ABC  21 .BC",
    "tail   22 AB.  23 ABC  24 A..",
  ]
  for count in [15, 13, 3, 2] {
    expect game.respond("hint all")[0] == "Struck {count} pairs."
  }

  for id in 0..24 { expect game.struck.count(pair => pair.bone == id) == 2 }
  expect game.respond(each("hint", "hint all")) == [
    "Nothing more can be ruled out.",
    "An old photograph of the dig shows neck 5 in the Astrotherium (A).",
  ]
}

test "hint all strikes a trial's pair alone" {
  var game = seeded(4)
  for count in [11, 18, 5] {
    expect game.respond("hint all")[0] == "Struck {count} pairs."
  }

  expect not struck_names(game).has("2 A")
  expect game.respond("hint all")[0] == "Struck 1 pair." and struck_names(game).has("2 A")
}

test "hints leave a bone every skeleton that it can win on" {
  var game = seeded(5, 6)
  expect List.filled_by(13, _ => first_number(say(edit game, "hint all"))).sum() == 218
  expect game.respond("hint all")[0] == "Nothing more can be ruled out."
  expect game.respond("sheet")
    .has("foot   37 .....F  38 AB....  39 ..CDE.  40 ..CDE.  41 ..CDE.  42 AB....")
}

test "the ending counts why, hint and peek, whatever they answered or was undone" {
  var game = Game(swapped_heads())
  type_all(edit game, [
    "help", "strike 1 A", "hint", "hint 2", "detach 3", "hint all", "undo", "undo",
  ])

  request = each("why 1 A", "hint", "peek")
  for _ in 0..998 { _ = game.respond(request) }
  expect say(edit game, "swap 5 6").ends_with("in 1 move. You asked for help 1,000 times.")
}

test "every answer to why follows from the printed evidence" (seed: u32, count: BeastCount) {
  var game = seeded(seed, count), rng = random.new(seed)
  seen = read_screen(edit game)
  rulings = rounds.rule_out(game.puzzle.hall.crate, game.puzzle.species)
  findings = reasoner.findings(seen)
  for pair in pairs.all(8 * count, count) {
    (bone, letter) = (seen.bones[pair.bone], seen.species[pair.stand].letter)
    answer = explain.why(game.puzzle, rulings, pair)
    expected = findings.get((bone.number, copy letter))?.answer
      else "The evidence allows {bone.name} on {letter}."
    expect screen.words(answer.join(" ")).join(" ") == expected
    expect answer.all(line => line.char_count() <= 80)

    // Typing the question works out the rounds again, so that's done for only some of the pairs.
    if rng.chance(0.05) {
      _ = game.respond(random_line(edit rng, count))
      _ = game.respond("strike {bone.number} {stand_letter(rng.below(count))}")
      expect game.respond("why {bone.number} {letter}") == answer
    }
  }
}

test "hints follow the rounds, whatever is moved or struck" (seed: u32, count: BeastCount) {
  var game = seeded(seed, count), rng = random.new(seed), struck = Set<SeenPair>()
  findings = reasoner.findings(read_screen(edit game))
  loop {
    _ = game.respond(random_line(edit rng, count))
    if game.is_over { break }
    while rng.chance(0.5) {
      pair: SeenPair = (rng.between(1, 8 * count), "{stand_letter(rng.below(count))}")
      _ = game.respond("strike {pair.0} {pair.1}")
      struck.add(pair)
    }

    (seen, is_all) = (read_screen(edit game), rng.chance(0.5))
    var by_hand = copy game
    answer = game.respond(if is_all { "hint all" } else { "hint" })
    unstruck = findings.filter((pair, _) => not struck.has(pair))
    earliest = unstruck.map((_, finding) => finding.round).min()
    round = unstruck.filter((_, finding) => finding.round == earliest).keys().sorted()
    if struck.keys().sorted().first_where(pair => not findings.has(pair)) is some(wrong) {
      expect answer[0].starts_with(say(edit by_hand, "why {wrong.0} {wrong.1}"))
      expect answer[1..] == by_hand.respond("unstrike {wrong.0} {wrong.1}")
      struck.swap_remove(wrong)
    } else if round.is_empty() {
      expect answer[0] == "Nothing more can be ruled out."
        and answer[1..] == by_hand.respond("peek")
      break
    } else if is_all {
      for pair in round { _ = by_hand.respond("strike {pair.0} {pair.1}") }
      expect first_number(answer[0]) == round.size and answer[1..] == by_hand.respond("sheet")
      struck.extend(round)
    } else {
      next = round.first_where(pair => seen.bones[pair.0 - 1].letter == pair.1) else round[0]
      name = "{next.0} {next.1}"
      expect answer == by_hand.respond("why {name}") + by_hand.respond("strike {name}")
      struck.add(next)
    }

    expect game.struck == by_hand.struck
  }
}

test "a hint takes back the strikes that follow its own photograph" {
  var game = seeded(10)
  type_all(edit game, ["hint all", "hint all", "hint all"])
  photograph = game.respond("hint")
  expect photograph == [
    "Nothing more can be ruled out.",
    "An old photograph of the dig shows neck 4 in the Astropus (A).",
  ]
  type_all(edit game, ["strike 4 B", "strike 4 C"])
  expect game.respond("hint")[0] == "The evidence allows neck 4 on B. It's no longer struck."
  expect game.respond("hint")[0] == "The evidence allows neck 4 on C. It's no longer struck."
  expect game.respond("hint") == photograph
}

test "a photograph may name a bone that could stay where it is" {
  var game = seeded(7)
  expect screen.read(game.opening()).species[0].verdict
    == ["✓ Passes, at a body size of 506-540 cm."]
  expect say(edit game, "why 10 A") == "The evidence allows arm 10 on A."
  expect say(edit game, "peek")
    == "An old photograph of the dig shows arm 10 in the Cragotherium (C)."
}

test "a head is wrong on the wrong stand, even on its own neck and spine" {
  var game = seeded(29, 5)
  first = screen.read(game.opening())
  expect game.puzzle.owners[4] == game.puzzle.owners[14]
  expect first.species[1].verdict[0]
    == "✗ Spine 5 and spiny skull 15 imply animals of different sizes. "
      + "The 183 cm spine, as 41-47% of the body, makes that at most 446 cm, "
      + "but the 81 cm skull, as 12-15% of the body, makes that at least 540 cm."
  expect first.marks == "A ✗ B ✗ C ✓ D ✗ E ✗"
  expect say(edit game, "peek") == "An old photograph of the dig shows spine 1 in the Brumodon (B)."
}
