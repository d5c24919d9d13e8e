import ./puzzle
import ./support/player { say, seeded }

test "a row has a dot for just the pair that's struck" {
  hall = puzzle.generate(1, 6).hall
  for bone in 0..48 {
    for stand in 0..6 {
      rows = page(Set.of([Pair { bone, stand }]), hall).last_items(8)
      letters = "{"ABCDEF"[..stand]}.{"ABCDEF"[stand + 1..]}"
      expect rows[bone / 6].contains(" {bone + 1} {letters}") and rows.join("").count(".") == 1
      expect rows.all(line => line.size == 71)
    }
  }
}

test "a pair is struck and restored without comment, even if it's right" {
  var game = seeded(5)
  expect not game.respond("sheet").last_items(8).any(row => row.contains("."))
  expect game.respond("strike 9 A") == ["skull   7 ABC   8 ABC   9 .BC"]
  expect game.respond("sheet").has("skull   7 ABC   8 ABC   9 .BC")
  expect game.respond("unstrike 9 a") == ["skull   7 ABC   8 ABC   9 ABC"]
  expect game == seeded(5)
}

test "a strike that's mistyped, or would change nothing, is refused" {
  var game = seeded(5)
  _ = game.respond("strike 9 A")
  before = copy game
  expect say(edit game, "strike 9 A") == "9 A is already struck."
  expect say(edit game, "unstrike 9 B") == "9 B isn't struck."
  expect say(edit game, "strike 25 A") == "Name a bone by its number, from 1 to 24."
  expect say(edit game, "strike 9 D") == "Name a skeleton by its letter, from A to C."
  expect say(edit game, "unstrike 9").starts_with("Type \"unstrike 9 C\" to ")
  expect say(edit game, "sheet A").starts_with("Type \"sheet\" to ")
  expect game == before
}
