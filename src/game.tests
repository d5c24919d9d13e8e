// Tests winning and the ending. Each command's own tests are beside the module that answers it.
import ./support/player { say, type_all }
import ./support/samples { swapped_heads }

test "swapping the heads wins" {
  var game = Game(swapped_heads())
  lines = game.respond("swap 5 6")
  expect game.is_over
  expect lines.last_items(6) == [
    "Skeletons:  A ✓   B ✓",
    "",
    "Every skeleton passes, and every beast has its own head.",
    "  The Aldrodon was domed.",
    "  The Brumopus was horned.",
    "You restored the hall in 1 move.",
  ]
}

test "the game isn't won until the last bone is back on" {
  var game = Game(swapped_heads())
  for line in ["detach 3", "detach 6 alone", "attach 5 to 3", "attach 6 to B", "detach 16"] {
    expect say(edit game, line).contains("On the bench")
  }

  expect say(edit game, "attach 3 to A").ends_with("A ✓   B ✗") and not game.is_over
  expect say(edit game, "attach 16 to B").ends_with("in 7 moves.") and game.is_over
}

test "the count at the end leaves out moves that were refused or taken back" {
  var game = Game(swapped_heads())
  type_all(edit game, [
    "undo", "swap 15 16", "detach 3", "dance", "hint", "undo", "detach 9", "attach 9 7",
  ])

  expect say(edit game, "swap 5 6")
    .ends_with("You restored the hall in 3 moves. You asked for help 1 time.")
}

test "the moves in the proof win the sample" {
  var game = Game(swapped_heads())
  _ = game.respond("swap 1 2")
  expect game.winning_hall().skeleton(0) == [0, 2, 4, 6, 8, 10, 12, 14]
}

test "the ending counts why, hint and peek, whatever they answered or was undone" {
  var game = Game(swapped_heads())
  type_all(edit game, [
    "help", "strike 1 A", "hint", "hint 2", "detach 3", "hint all", "undo", "undo",
  ])

  request = each("why 1 A", "hint", "peek")
  for _ in 0..998 { _ = game.respond(request) }
  expect say(edit game, "swap 5 6").ends_with("in 1 move. You asked for help 1,000 times.")
}
