import ./game { Game }
import ./support/player { say }
import ./support/samples { swapped_heads }

test "a refused move says why" {
  var game = Game(swapped_heads())
  expect say(edit game, "swap 15 16")
    == "Tail 15 has a hinge joint, and won't fit the peg socket of spine 2."
  expect say(edit game, "attach 5 to A")
    == "Horned skull 6 is already there. Detach it first, or swap the two."
  expect say(edit game, "attach 5 to 15") == "Tail 15 has no socket for domed skull 5."
  expect say(edit game, "swap 1 3") == "Spine 1 and neck 3 are different parts."
  expect say(edit game, "swap 1 1") == "That wouldn't change anything."
  expect say(edit game, "detach 17") == "Name a bone by its number, from 1 to 16."
  expect say(edit game, "look c") == "Name a skeleton by its letter, from A to B."
  expect game == Game(swapped_heads())

  _ = game.respond("detach 3")
  expect say(edit game, "attach 5 to A") == "A has no neck to hold domed skull 5."
}

test "a mistake says what to type" {
  var game = Game(swapped_heads())
  expect say(edit game, "dance") == "That isn't a command. Type \"help\" for a list."
  expect say(edit game, "undo 2") == "Type \"undo\" to take back a move."
  expect say(edit game, "measure wing")
    == "You can measure a spine, neck, skull, arm, claw, leg, foot or tail."
}

test "any line is answered without control characters" (line: Text) {
  var game = Game(swapped_heads())
  expect say(edit game, line).char_list().all(c => not c.is_unsafe_to_print())
}
