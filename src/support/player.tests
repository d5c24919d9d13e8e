// Plays the game for the tests, a line at a time.
import random { Rng }
import ../command { Verb }
import ../dig { BeastCount }
import ../game { Game }
import ../models/screen { Screen }
import ../puzzle
import ../wording { pair_name, stand_letter }

pub fn seeded(seed: u32, count: BeastCount = 3) -> Game { Game(puzzle.generate(seed, count)) }

// Returns the answer as one line. Use `respond` to see how it's wrapped.
pub fn say(edit game: Game, line: Str) -> Text { game.respond(line).join(" ") }

pub fn type_all(edit game: Game, lines: [Str]) {
  for line in lines { _ = game.respond(line) }
}

pub fn read_screen(edit game: Game) -> Screen {
  screen.read(game.respond("notes") + [""] + game.respond("look"))
}

// Returns the pairs that are struck, lowest first, as in "9 C".
pub fn struck_names(game: Game) -> List<Text> {
  game.struck.keys().sorted().map(pair => pair_name(pair))
}

pub fn first_number(text: Str) -> Int { text.words().filter_map(word => word.to_int())[0] }

// Many of these are legal, and some leave bones on the bench or stands empty. A form that's
// repeated is drawn more often.
const move_forms: List<Text> = ["detach BONE", "detach BONE alone"]
  + List.filled(4, Text("attach BONE to LETTER"))
  + List.filled(3, Text("swap BONE ALIKE"))
  + List.filled(3, Text("swap BONE ALIKE alone"))

pub const every_form: List<Text> = move_forms
  + [
    "attach BONE to OTHER",
    "strike BONE LETTER",
    "unstrike BONE LETTER",
    "why BONE LETTER",
    "hint all",
  ]
  + Verb.all.map(verb => Text(verb.name))

// Draws one of the forms, and fills it in. ALIKE is a bone of the same part as BONE, and OTHER is
// any.
pub fn random_line(edit rng: Rng, beast_count: Int, forms: [Text] = move_forms) -> Text {
  first = rng.below(8) * beast_count + 1
  forms[rng.below(forms.size)]
    .replace("BONE", "{first + rng.below(beast_count)}")
    .replace("ALIKE", "{first + rng.below(beast_count)}")
    .replace("OTHER", "{rng.between(1, 8 * beast_count)}")
    .replace("LETTER", "{stand_letter(rng.below(beast_count))}")
}
