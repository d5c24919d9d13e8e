// Tests moves and `undo`, by typing them in a game. hall.tests and mounting.tests have where the
// bones go.
import random
import ./dig { BeastCount }
import ./game { Game }
import ./support/player { every_form, random_line, read_screen, say, seeded, type_all }
import ./support/samples { swapped_heads }
import ./wording { bone_name }

test "a move shows only the skeletons that it changed" {
  var game = Game(swapped_heads())
  answer = say(edit game, "detach 16")
  expect answer.contains("Brumopus") and not answer.contains("Aldrodon")
}

test "a move prints the skeletons that it changed, as look does" (seed: u32, count: BeastCount) {
  var game = seeded(seed, count), rng = random.new(seed)
  for _ in 0..8 {
    (before, moves) = (read_screen(edit game), game.history.size)
    answer = game.respond(if rng.chance(0.2) { "undo" } else { random_line(edit rng, count) })
    if game.history.size == moves or game.is_over { continue }

    after = read_screen(edit game)
    var expected = List<Text>()
    for species in after.species {
      changed = after.bones.any(bone => {
        (bone.letter == species.letter) != (before.bones[bone.number - 1].letter == species.letter)
      })

      if changed { expected += game.respond("look {species.letter}") + [""] }
    }

    whole = game.respond("look")
    rest = whole.find_where(line => line.starts_with("On the bench")) else whole.size - 1
    expect answer == expected + whole[rest..]
  }
}

test "undo takes back moves, and not refusals" {
  var game = Game(swapped_heads())
  type_all(edit game, ["detach 3 alone", "swap 15 16", "swap 1 2", "undo", "undo"])

  expect game == Game(swapped_heads())
  expect say(edit game, "undo") == "There's no move to take back."
}

test "whatever is played, the outlines show every bone exactly once" (seed: u8, choice: u32) {
  var game = seeded(seed), rng = random.new(choice)
  for _ in 0..rng.below(100) { _ = game.respond(random_line(edit rng, 3, every_form)) }
  drawn = game.respond("look").filter(line => line.contains(" cm  "))
  expect drawn.size == 24
  for id in 0..24 {
    expect drawn.count(line => line.contains(" {bone_name(game.puzzle.hall.crate, id)} ")) == 1
  }
}
