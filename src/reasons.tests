import random
import ./dig { BeastCount }
import ./explain
import ./models/reasoner
import ./models/screen
import ./rounds
import ./sizes { Share }
import ./support/player { random_line, read_screen, say, seeded, type_all }
import ./support/samples { swapped_heads }
import ./wording { stand_letter }

// In the sample, the ids of the spines are 0 and 1, the necks 2 and 3, and the tails 14 and 15.
fn reason(bone: BoneId, stand: Stand, earlier: [(BoneId, Stand)]) -> Reason? {
  sample = swapped_heads()
  known = Set.of(earlier.map(each => Pair { bone: each.0, stand: each.1 }))
  find(sample.hall.crate, sample.species, known, Pair { bone, stand })
}

test "a pair's reason is the first that holds" {
  expect reason(2, 0, []) is none
  expect reason(2, 0, [(3, 1)]) == :needed_elsewhere(1, [3])
  expect reason(2, 0, [(3, 1), (6, 0), (7, 0)])
    == :no_partner(:arm, [(6, :ruled_out), (7, :ruled_out)])
  expect reason(2, 0, [(6, 0), (7, 0), (0, 0), (1, 0)]) is some(:no_partner(:spine, _))
  expect reason(15, 0, [(6, 0), (7, 0)]) == :against_note(:jointed(:tail, :hinge))
}

test "a partner is kept away by size, stain, joint or an earlier round, in that order" {
  sample = swapped_heads()
  (spine, earlier) = (Pair { bone: 0, stand: 1 }, Set.of([Pair { bone: 15, stand: 1 }]))
  var crate = copy sample.hall.crate[..], measured = copy sample.species[1]
  crate[15].stain = :black
  measured.add(:proportion(:tail, Share { low: 20, high: 25 }))
  expect obstacle(crate, measured, earlier, spine, 15)
    == :size(SizeRange { smallest: 200, largest: 250 }, SizeRange { smallest: 400, largest: 500 })
  expect obstacle(crate, sample.species[1], earlier, spine, 15) == :stain
  crate[15].stain = :red
  expect obstacle(crate, sample.species[1], earlier, spine, 15) == :joint(15, 0)
  crate[15].shape = :hinge
  expect obstacle(crate, sample.species[1], earlier, spine, 15) == :ruled_out
  expect obstacle(crate, sample.species[1], Set(), spine, 15) is none
}

// The rest of these type `why` in a game.

test "why accounts for each possible partner, whatever was moved or struck" {
  var game = seeded(5)
  if each(false, true) {
    type_all(edit game, ["strike 9 A", "swap 7 9"])
    expect game.history.size == 1 and game.struck.size == 1
  }

  expect game.respond("why 9 C") == [
    "Spiny skull 9 is ruled out of C. No spine can partner it there:",
    "  * Spine 1 implies 412-478 cm, but spiny skull 9 implies 274-325 cm.",
    "  * Spine 2 implies 370-429 cm, but spiny skull 9 implies 274-325 cm.",
    "  * Spine 3 implies 375-435 cm, but spiny skull 9 implies 274-325 cm.",
  ]
  expect game.respond("why 9 B") == [
    "Spiny skull 9 is ruled out of B. No neck can partner it there:",
    "  * Neck 4 lay in the ochre sand and spiny skull 9 lay in the black shale, and",
    "    those layers don't touch.",
    "  * Neck 5 is already ruled out of B.",
    "  * Spiny skull 9 has a ball joint, and won't fit the hinge socket of neck 6.",
  ]
  expect say(edit game, "why 9 A") == "The evidence allows spiny skull 9 on A."
}

test "why names a skeleton's last bone, or a bone's last skeleton" {
  var game = seeded(5)
  expect say(edit game, "why 1 A")
    == "Spine 1 is ruled out of A. C needs it, since spine 2 and spine 3 are ruled out of C."
  expect say(edit game, "why 2 B")
    == "Spine 2 is ruled out of B. Spine 3 has nowhere to go but B, since it's ruled out of A and C."
}

test "why quotes a field note" {
  var game = seeded(250)
  expect say(edit game, "why 7 A")
    .ends_with("It goes against the notes. Every Amblaceras skull hung from a peg joint.")
}

test "a reason can rest on a trial" {
  var game = seeded(4)
  expect say(edit game, "why 2 A")
    == "Spine 2 is ruled out of A. "
      + "Trial shows that with it there, every way of mounting the other bones fails."
  expect say(edit game, "why 3 C")
    == "Spine 3 is ruled out of C. A needs it, since spine 1 and spine 2 are ruled out of A."
}

test "every answer to why follows from the printed evidence" (seed: u32, count: BeastCount) {
  var game = seeded(seed, count), rng = random.new(seed)
  seen = read_screen(edit game)
  rulings = rounds.rule_out(game.puzzle.hall.crate, game.puzzle.species)
  findings = reasoner.findings(seen)
  for pair in pairs.all(8 * count, count) {
    (bone, letter) = (seen.bones[pair.bone], seen.species[pair.stand].letter)
    answer = explain.why(game.puzzle, rulings, pair)
    expected = findings.get((bone.number, copy letter))?.answer
      else "The evidence allows {bone.name} on {letter}."
    expect screen.words(answer.join(" ")).join(" ") == expected
    expect answer.all(line => line.char_count() <= 80)

    // Typing the question works out the rounds again, so that's done for only some of the pairs.
    if rng.chance(0.05) {
      _ = game.respond(random_line(edit rng, count))
      _ = game.respond("strike {bone.number} {stand_letter(rng.below(count))}")
      expect game.respond("why {bone.number} {letter}") == answer
    }
  }
}
