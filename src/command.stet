// Reads a line that the player typed.
import ./anatomy { BoneId, Part }
import ./hints { Extent }
import ./hall { Hall, Stand }
import ./moves { Move, Target }
import ./pairs { Pair }

pub type Command =
  | move(Move)
  | look(Stand?)
  | measure(Part)
  | notes
  | undo
  | sheet
  | strike(Pair)
  | unstrike(Pair)
  | why(Pair)
  | hint(Extent)
  | peek
  | help
  | quit

pub type Mistake = unknown_command | usage(Verb) | no_such_bone | no_such_stand | no_such_part

pub table Verb | usage: Str         | purpose: Str {
  swap         | "swap 7 8 [alone]" | "exchange two limbs, or just those two bones"
  detach       | "detach 7 [alone]" | "put a limb on the bench, or just that bone"
  attach       | "attach 7 to A|4"  | "put a limb on skeleton A, or on bone 4"
  mount        | "mount"            | "make the hall follow your sheet"
  undo         | "undo"             | "take back a move"
  look         | "look [A]"         | "show every skeleton, or one"
  measure      | "measure skull|7"  | "see the size each skull implies on each species"
  notes        | "notes"            | "read the field notes"
  sheet        | "sheet"            | "show your sheet of bones and skeletons"
  strike       | "strike 9 C"       | "cross bone 9 off skeleton C on your sheet"
  unstrike     | "unstrike 9 C"     | "restore a pair that's struck on your sheet"
  why          | "why 9 C"          | "ask whether bone 9 is ruled out of C, and why"
  hint         | "hint [all]"       | "have the next pair struck for you, or its whole round"
  peek         | "peek"             | "learn the owner of one misplaced bone"
  help         | "help"             | "show the rules and these commands"
  quit         | "quit"             | "give up"
}

// Returns none for a blank line.
pub fn parse(line: Str, hall: Hall) -> Command? {
  claim if succeeds and result is some(:move(move)) { moves.is_within(move, hall) }
  claim if succeeds and result is some(:look(some(at))) { at < hall.stand_count }
  claim if succeeds and result is some(:strike(pair) | :unstrike(pair) | :why(pair)) {
    pair.is_within(hall.crate.size, hall.stand_count)
  }

  lowered = line.lower_ascii()
  words = lowered.words().list()
  verb = Verb.from_name(try words.first()) else fail Mistake.unknown_command
  match (verb, words[1..].filter(word => word != "to" and word != "with")) {
    (:swap, [a, b]) => :move(:swap(bone(a, hall), bone(b, hall), :limb))
    (:swap, [a, b, "alone"]) => :move(:swap(bone(a, hall), bone(b, hall), :alone))
    (:detach, [id]) => :move(:detach(bone(id, hall), :limb))
    (:detach, [id, "alone"]) => :move(:detach(bone(id, hall), :alone))
    (:attach, [id, onto]) => :move(:attach(bone(id, hall), target(onto, hall)))
    (:mount, _) if words.size == 1 => :move(:mount)
    (:look, []) => :look(none)
    (:look, [letter]) => :look(stand(letter, hall))
    (:measure, [what]) => :measure(part(what, hall))
    (:notes, []) => :notes
    (:undo, []) => :undo
    (:sheet, []) => :sheet
    (:strike, [id, letter]) => :strike(pair(id, letter, hall))
    (:unstrike, [id, letter]) => :unstrike(pair(id, letter, hall))
    (:why, [id, letter]) => :why(pair(id, letter, hall))
    (:hint, []) => :hint(:one_pair)
    (:hint, ["all"]) => :hint(:whole_round)
    (:peek, []) => :peek
    (:help, []) => :help
    (:quit, []) => :quit
    else => fail Mistake.usage(verb)
  }
}

fn bone(word: Str, hall: Hall) -> BoneId {
  number = word.to_int() else fail Mistake.no_such_bone
  if not 1 <= number <= hall.crate.size { fail Mistake.no_such_bone }
  number - 1
}

fn stand(word: Str, hall: Hall) -> Stand {
  [letter] = word.bytes else fail Mistake.no_such_stand
  position = Int(letter) - 'a'
  if not 0 <= position < hall.stand_count { fail Mistake.no_such_stand }
  position
}

fn pair(number: Str, letter: Str, hall: Hall) -> Pair {
  Pair { bone: bone(number, hall), stand: stand(letter, hall) }
}

fn target(word: Str, hall: Hall) -> Target {
  if word.to_int() is none { :stand(stand(word, hall)) } else { :bone(bone(word, hall)) }
}

// A part is named by its own name, or by the number of any such bone.
fn part(word: Str, hall: Hall) -> Part {
  if word.to_int() is not none { return hall.crate[bone(word, hall)].part }
  Part.all.first_where(each => word == each.name or word == each.plural)
    else fail Mistake.no_such_part
}
