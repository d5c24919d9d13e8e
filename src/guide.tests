import ./game { Game }
import ./models/screen
import ./support/samples { swapped_heads }

test "help gives the rules and every command" {
  var game = Game(swapped_heads())
  lines = game.respond("help")
  expect lines[0].starts_with("A skeleton passes when")
  expect lines.filter(line => line.starts_with("  ")).map(line => screen.words(line)[0]).join(" ")
    == "swap detach attach mount undo look measure notes sheet strike unstrike why hint peek help quit"
}
