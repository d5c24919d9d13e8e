import random { Rng }
import ./dig { BeastCount }
import ./game { Game }
import ./models/mounter { Spot }
import ./models/screen { Screen }
import ./puzzle
import ./support/player { random_line, read_screen, say, seeded, struck_names, type_all }
import ./wording { pair_name, stand_letter }

// These tests count bones from 1, as the player does. The hall begins like this:
//
//      spine  neck  skull  arm  claw  leg  foot  tail
//   A    2     6      8    12    15   16    19    23
//   B    3     4      7    11    13   18    20    22
//   C    1     5      9    10    14   17    21    24
fn opening_hall() -> Hall { puzzle.generate(5, 3).hall }

// Returns a sheet on which these bones have just these letters left, and the others have all three.
fn leaving(rows: [(Int, Str)]) -> Set<Pair> {
  var struck = Set<Pair>()
  for (number, letters) in rows {
    for stand, letter in ["A", "B", "C"] {
      if not letters.contains(letter) { struck.add(Pair { bone: number - 1, stand }) }
    }
  }

  struck
}

// Mounts that sheet, and names the bones that changed skeletons, with a dash for the bench.
fn shifts(rows: [(Int, Str)], take before: Hall = opening_hall()) -> Text {
  var after = copy before, shifted = List<Text>()
  mount(edit after, leaving(rows))
  for id in 0..24 {
    now = after.stand_of(id)
    expect now is not none or after.places[id] == :bench
    if now != before.stand_of(id) {
      shifted.push("{id + 1}{now.map(stand => "ABC"[stand..stand + 1]) else "-"}")
    }
  }

  shifted.join(" ")
}

test "a bone with one letter takes the place of one with several, and the claw there stays" {
  expect shifts([(10, "B")]) == "10B 11- 14-"
}

test "a bone with no letter, or struck where it is, goes to the bench with all that it held up" {
  expect shifts([(17, each("", "AB"))]) == "17- 21-"
  expect shifts([(1, each("", "AB"))]) == "1- 5- 9- 10- 14- 17- 21- 24-"
}

test "a sheet that the hall already follows is refused" {
  expect shifts([(9, each("C", "AC", "ABC"))]) fails :nothing_to_do
}

test "a spine changes stands alone, and the bones that fit the new one stay" {
  expect shifts([(1, "A"), (2, "C")]) == "1A 2C"
}

test "a limb on the bench comes apart, even if nothing is struck" {
  var hall = opening_hall()
  hall.move_limb(16, :bench)
  expect shifts([], hall) == ""
}

test "a bone that doesn't fit goes to the bench, and takes no other's place" {
  expect shifts([(22, "A")]) == "22-"
}

test "a bone that doesn't fit its new holder goes to the bench" {
  expect shifts([(11, "A"), (12, "B")]) == "11A 12B 13- 15-"
}

test "of two bones with just one letter, the one that's there stays, or else the lower goes on" {
  expect shifts([(10, "B"), (11, "B")]) == "10- 14-"
  expect shifts([(10, "A"), (11, "A")]) == "10A 11- 12- 13- 14- 15-"
}

test "a bone that doesn't fit gives way to another with the same letter" {
  expect shifts([(22, "C"), (23, "C")]) == "22- 23C 24-"
}

// The rest of these type `mount` in a game, and read the result from the screen.

fn after_rounds(rounds: Int, count: BeastCount = 3) -> Game {
  var game = seeded(5, count)
  for _ in 0..rounds { _ = game.respond("hint all") }
  game
}

// Returns the numbers of the bones that lie on the bench and hang from nothing.
fn loose(edit game: Game) -> List<Int> {
  read_screen(edit game).bones
    .filter(bone => bone.letter is none and bone.holder is none)
    .map(bone => bone.number)
}

// Says where each bone is that isn't as it was when seed 5 began, as in "9 loose, 13 on B from 10".
fn changes(edit game: Game) -> Text {
  var fresh = seeded(5), changed = List<Text>()
  opening = read_screen(edit fresh)
  for at, bone in read_screen(edit game).bones {
    if (bone.letter, bone.holder) == (opening.bones[at].letter, opening.bones[at].holder) {
      continue
    }

    changed.push(match bone.holder {
      some(holder) => "{bone.number} on {bone.letter else "the bench"} from {holder}"
      none => "{bone.number} {bone.letter.map(letter => "on {letter}") else "loose"}"
    })
  }

  changed.join(", ")
}

// Leaves a few bones one letter, rightly or wrongly, and strikes or restores some other pairs.
fn scribble(edit game: Game, edit rng: Rng, beast_count: Int) {
  while rng.chance(0.85) {
    (number, kept) = (rng.between(1, 8 * beast_count), rng.below(beast_count))
    is_thorough = rng.chance(0.6)
    for stand in 0..beast_count {
      is_struck = if is_thorough { stand != kept } else { rng.chance(0.4) }
      _ = game.respond(
        "{if is_struck { "strike" } else { "unstrike" }} {number} {stand_letter(stand)}"
      )
    }
  }
}

fn spots_on(seen: Screen) -> List<Spot> {
  seen.bones.map(bone => Spot { letter: bone.letter, holder: bone.holder })
}

test "mounting a finished sheet wins in one move, and isn't a request for help" {
  var game = after_rounds(5)
  expect say(edit game, "mount")
    .ends_with("You restored the hall in 1 move. You asked for help 5 times.")
  expect game.is_over
}

test "mounting an unfinished sheet leaves the doubtful bones on the bench" {
  var game = after_rounds(4)
  expect say(edit game, "mount").ends_with("A ✗   B ✓   C ✓") and loose(edit game) == [5, 9]
  _ = game.respond("attach 5 to A")
  expect say(edit game, "attach 9 to A").contains("You restored the hall in 3 moves.")
}

test "mounting a finished sheet may leave bones to attach by hand" {
  var game = seeded(10)
  for count in [14, 17, 4] {
    expect game.respond("hint all")[0] == "Struck {count} pairs."
  }

  expect say(edit game, "mount").ends_with("A ✗   B ✓   C ✗") and loose(edit game) == [6, 9, 24]
  expect say(edit game, "attach 9 to A") == "A has no neck to hold crested skull 9."
  type_all(edit game, ["detach 4 alone", "attach 4 to A", "attach 9 to A"])
  type_all(edit game, ["attach 6 to C", "attach 7 to C"])
  expect game.respond("attach 24 to C").last_items(2)
    == ["You restored the hall in 7 moves.", "You asked for help 3 times."]
}

test "mount follows a finished sheet that leaves some bones several letters" {
  var game = after_rounds(13, 6)
  expect say(edit game, "mount").ends_with("A ✓   B ✗   C ✓   D ✗   E ✗   F ✓")
  expect loose(edit game) == [22, 25, 39, 42, 43]
  bones = read_screen(edit game).bones
  for (letter, numbers) in [
    ("B", "5 7 15 24 30 36 46"),
    ("D", "2 10 14 33 40 48"),
    ("E", "4 11 13 19 29 34"),
  ] {
    expect bones.filter(bone => bone.letter == letter).map(bone => "{bone.number}").join(" ")
      == numbers
  }
}

test "a mount that would change nothing is refused, and undo leaves its sheet alone" {
  var game = seeded(5)
  expect say(edit game, "mount") == "That wouldn't change anything."
  expect say(edit game, "mount A") == "Type \"mount\" to make the hall follow your sheet."
  expect game == seeded(5)

  _ = game.respond("strike 9 C")
  before = copy game
  expect say(edit game, "mount A").starts_with("Type \"mount\"") and game == before
  _ = game.respond("mount")
  expect changes(edit game) == "9 loose"
  expect say(edit game, "mount") == "That wouldn't change anything."
  _ = game.respond("undo")
  expect game == before and changes(edit game) == "" and struck_names(game) == ["9 C"]
}

test "mount puts a bone on its last skeleton, or on the bench if it has none" {
  var game = seeded(5)
  type_all(edit game, ["strike 24 B", "strike 24 C"])
  expect say(edit game, "mount").contains("It has no tail.")
  expect changes(edit game) == "23 loose, 24 on A from 2"

  game = seeded(5)
  type_all(edit game, ["strike 24 B", "strike 24 C", "strike 24 A", "mount"])
  expect changes(edit game) == "24 loose"
}

test "mount exchanges two arms without their claws, and says nothing of wrong strikes" {
  var game = seeded(5), by_hand = seeded(5)
  type_all(edit game, ["strike 10 A", "strike 10 C", "strike 11 A", "strike 11 B"])
  answer = game.respond("mount")
  expect changes(edit game) == "10 on B from 3, 11 on C from 1, 13 on B from 10, 14 on C from 11"
  expect answer == by_hand.respond("swap 10 11 alone")
  expect answer.filter(line => line.contains("length")).map(line => line[..1]) == ["B", "C"]
}

test "mount puts a bone on the bench if it has nothing to hang from" {
  var game = seeded(5)
  type_all(edit game, ["strike 5 C", "strike 9 A", "strike 9 B", "mount"])
  expect changes(edit game) == "5 loose, 9 loose"
}

test "mount benches a misfit without saying why" {
  var game = after_rounds(2)
  expect say(edit game, "sheet").contains(" 9 A..")
  expect game.respond("mount").last() == "Skeletons:  A ✗   B ✓   C ✗"
  expect loose(edit game) == [9, 11, 13]
  skull = read_screen(edit game).bones[7]
  expect skull.letter == "A" and skull.holder == 6
  expect say(edit game, "mount") == "That wouldn't change anything."
}

test "mount benches the loser of a tie without saying why" {
  var game = seeded(5), by_hand = seeded(5)
  type_all(edit game, ["strike 7 A", "strike 7 B", "strike 9 A", "strike 9 B"])
  answer = game.respond("mount")
  expect changes(edit game) == "7 loose" and answer == by_hand.respond("detach 7")
  expect answer.filter(line => line.contains("implied")).map(line => line[..1]) == ["B"]
}

test "mount takes a bone from the bench without its limb, and undo joins them again" {
  var game = seeded(5)
  type_all(edit game, ["detach 17", "strike 17 A", "strike 17 B", "mount"])
  expect changes(edit game) == "21 loose"
  _ = game.respond("undo")
  expect changes(edit game) == "17 loose, 21 on the bench from 17"
}

test "mount follows the printed sheet, whatever is moved or struck" (seed: u32, count: BeastCount) {
  var game = seeded(seed, count), rng = random.new(seed)
  for _ in 0..rng.below(6) { _ = game.respond("hint all") }
  for _ in 0..4 {
    for _ in 0..rng.below(5) { _ = game.respond(random_line(edit rng, count)) }
    scribble(edit game, edit rng, count)
    if game.is_over { break }

    (before, sheet) = (read_screen(edit game), game.respond("sheet"))
    (unmounted, expected) = (copy game, mounter.spots(before, sheet))
    answer = say(edit game, "mount")
    is_refused = spots_on(before) == expected
    expect spots_on(read_screen(edit game)) == expected and game.respond("sheet") == sheet
    expect (answer == "That wouldn't change anything.") == is_refused
    expect game.history.size == unmounted.history.size + if is_refused { 0 } else { 1 }
    if is_refused or game.is_over { continue }

    expect say(edit game, "mount") == "That wouldn't change anything."
    var undone = copy game
    _ = undone.respond("undo")
    expect undone == unmounted
    if rng.chance(0.7) { game = undone }
  }
}

test "a sheet that leaves each bone just its owner wins, whatever was moved" (
  seed: u32,
  count: BeastCount,
) {
  var game = seeded(seed, count), rng = random.new(seed)
  for pair in pairs.all(8 * count, count) {
    if game.puzzle.owners[pair.bone] != pair.stand { _ = game.respond("strike {pair_name(pair)}") }
  }

  for _ in 0..12 { _ = game.respond(random_line(edit rng, count)) }
  if not game.is_over {
    expect say(edit game, "mount").contains("You restored the hall")
  }
}
