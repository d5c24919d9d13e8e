// Tests `hint`, `hint all` and then `peek`, by typing them in a game.
import random
import ./dig { BeastCount }
import ./game { Game }
import ./models/reasoner { SeenPair }
import ./models/screen
import ./support/player {
  first_number, random_line, read_screen, say, seeded, struck_names, type_all,
}
import ./support/samples { swapped_heads }
import ./wording { bone_name, stand_letter }

test "a hint strikes a pair, explains it as why does, and prints its row" {
  var game = seeded(5), by_hand = seeded(5)
  expect game.opening().last_items(2).join(" ").contains("\"hint\"")
  for pair in ["9 C", "15 A", "24 C", "1 B", "2 C"] {
    expect game.respond("hint") == by_hand.respond("why {pair}") + by_hand.respond("strike {pair}")
    expect game.struck == by_hand.struck
  }
}

test "a hint prefers a bone that's mounted, and undo leaves the sheet alone" {
  var game = seeded(5)
  type_all(edit game, ["detach 9", "hint", "undo"])
  expect struck_names(game) == ["15 A"] and game.puzzle == seeded(5).puzzle
}

test "a hint first takes back a wrong strike" {
  var game = seeded(5)
  _ = game.respond("strike 9 A")
  expect game.respond(each("hint", "hint all")) == [
    "The evidence allows spiny skull 9 on A. It's no longer struck.",
    "skull   7 ABC   8 ABC   9 ABC",
  ]
  expect game.struck.is_empty()
}

test "a hint takes back the strikes that follow its own photograph" {
  var game = seeded(10)
  type_all(edit game, ["hint all", "hint all", "hint all"])
  photograph = game.respond("hint")
  expect photograph == [
    "Nothing more can be ruled out.",
    "An old photograph of the dig shows neck 4 in the Astropus (A).",
  ]
  type_all(edit game, ["strike 4 B", "strike 4 C"])
  expect game.respond("hint")[0] == "The evidence allows neck 4 on B. It's no longer struck."
  expect game.respond("hint")[0] == "The evidence allows neck 4 on C. It's no longer struck."
  expect game.respond("hint") == photograph
}

test "hint all strikes a round at a time, and then shows the photograph" {
  var game = seeded(5)
  answer = game.respond("hint all")
  expect answer[0] == "Struck 15 pairs." and answer[1..] == game.respond("sheet")
  expect answer.last_items(8) == [
    "spine   1 A.C   2 AB.   3 .B.",
    "neck    4 .BC   5 A.C   6 ABC",
    "skull   7 ABC   8 ABC   9 AB.",
    "arm    10 A.C  11 AB.  12 AB.",
    "claw   13 ABC  14 ABC  15 .BC",
    "leg    16 ABC  17 ABC  18 ABC",
    "foot   19 ABC  20 ABC  21 .BC",
    "tail   22 AB.  23 ABC  24 A..",
  ]
  for count in [15, 13, 3, 2] {
    expect game.respond("hint all")[0] == "Struck {count} pairs."
  }

  for id in 0..24 { expect game.struck.count(pair => pair.bone == id) == 2 }
  expect game.respond(each("hint", "hint all")) == [
    "Nothing more can be ruled out.",
    "An old photograph of the dig shows neck 5 in the Astrotherium (A).",
  ]
}

test "hint all strikes a trial's pair alone" {
  var game = seeded(4)
  for count in [11, 18, 5] {
    expect game.respond("hint all")[0] == "Struck {count} pairs."
  }

  expect not struck_names(game).has("2 A")
  expect game.respond("hint all")[0] == "Struck 1 pair." and struck_names(game).has("2 A")
}

test "hints leave a bone every skeleton that it can win on" {
  var game = seeded(5, 6)
  expect List.filled_by(13, _ => first_number(say(edit game, "hint all"))).sum() == 218
  expect game.respond("hint all")[0] == "Nothing more can be ruled out."
  expect game.respond("sheet")
    .has("foot   37 .....F  38 AB....  39 ..CDE.  40 ..CDE.  41 ..CDE.  42 AB....")
}

test "hints follow the rounds, whatever is moved or struck" (seed: u32, count: BeastCount) {
  var game = seeded(seed, count), rng = random.new(seed), struck = Set<SeenPair>()
  findings = reasoner.findings(read_screen(edit game))
  loop {
    _ = game.respond(random_line(edit rng, count))
    if game.is_over { break }
    while rng.chance(0.5) {
      pair: SeenPair = (rng.between(1, 8 * count), "{stand_letter(rng.below(count))}")
      _ = game.respond("strike {pair.0} {pair.1}")
      struck.add(pair)
    }

    (seen, is_all) = (read_screen(edit game), rng.chance(0.5))
    var by_hand = copy game
    answer = game.respond(if is_all { "hint all" } else { "hint" })
    unstruck = findings.filter((pair, _) => not struck.has(pair))
    earliest = unstruck.map((_, finding) => finding.round).min()
    round = unstruck.filter((_, finding) => finding.round == earliest).keys().sorted()
    if struck.keys().sorted().first_where(pair => not findings.has(pair)) is some(wrong) {
      expect answer[0].starts_with(say(edit by_hand, "why {wrong.0} {wrong.1}"))
      expect answer[1..] == by_hand.respond("unstrike {wrong.0} {wrong.1}")
      struck.swap_remove(wrong)
    } else if round.is_empty() {
      expect answer[0] == "Nothing more can be ruled out."
        and answer[1..] == by_hand.respond("peek")
      break
    } else if is_all {
      for pair in round { _ = by_hand.respond("strike {pair.0} {pair.1}") }
      expect first_number(answer[0]) == round.size and answer[1..] == by_hand.respond("sheet")
      struck.extend(round)
    } else {
      next = round.first_where(pair => seen.bones[pair.0 - 1].letter == pair.1) else round[0]
      name = "{next.0} {next.1}"
      expect answer == by_hand.respond("why {name}") + by_hand.respond("strike {name}")
      struck.add(next)
    }

    expect game.struck == by_hand.struck
  }
}

test "a photograph names a skull only when the other bones are right" {
  var game = Game(swapped_heads())
  expect say(edit game, "peek")
    == "An old photograph of the dig shows domed skull 5 in the Aldrodon (A)."
  _ = game.respond("detach 16")
  expect say(edit game, "peek") == "An old photograph of the dig shows tail 16 in the Brumopus (B)."
}

test "a photograph may name a bone that could stay where it is" {
  var game = seeded(7)
  expect screen.read(game.opening()).species[0].verdict
    == ["✓ Passes, at a body size of 506-540 cm."]
  expect say(edit game, "why 10 A") == "The evidence allows arm 10 on A."
  expect say(edit game, "peek")
    == "An old photograph of the dig shows arm 10 in the Cragotherium (C)."
}

test "a photograph gives the true owner of a misplaced bone, and a skull's only last" (
  seed: u32,
  count: BeastCount,
) {
  var game = seeded(seed, count), rng = random.new(seed)
  for _ in 0..8 {
    (hall, owners) = (game.puzzle.hall, game.puzzle.owners)
    misplaced =
      List.filled_by(owners.size, id => Size(id)).filter(id => hall.stand_of(id) != owners[id])
    others = misplaced.filter(id => hall.crate[id].part != :skull)
    fair_answers = (if others.is_empty() { misplaced } else { others }).map(id => {
      owner = "{game.puzzle.species[owners[id]].name} ({stand_letter(owners[id])})"
      "An old photograph of the dig shows {bone_name(hall.crate, id)} in the {owner}."
    })

    expect fair_answers.has(say(edit game, "peek"))
    _ = game.respond(random_line(edit rng, count))
    if game.is_over { break }
  }
}

test "following the photographs wins, whatever was played before" (seed: u32, count: BeastCount) {
  var game = seeded(seed, count), rng = random.new(seed)
  for _ in 0..8 {
    if not game.is_over { _ = game.respond(random_line(edit rng, count)) }
  }

  // No bone needs a second photograph.
  for _ in 0..8 * count {
    if game.is_over { break }
    shown = say(edit game, "peek")
    (number, letter) = (first_number(shown), shown.trim_suffix(").").last_bytes(1))
    answer = say(edit game, "attach {number} to {letter}")
    if answer.contains("swap the two") { _ = game.respond("swap {number} {first_number(answer)}") }
  }

  expect game.is_over
}
