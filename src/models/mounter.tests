// A model of where `mount` puts each bone, worked out from the printed hall and sheet alone. It
// fills one socket at a time, from the stand outward, and calls none of the program.
import ./screen { Screen, SeenBone }

// A bone's skeleton and the bone that it hangs from. One that lies loose has neither.
pub data Spot { letter: Text?, holder: Int? }

// Returns each bone's spot, in order of their numbers.
pub fn spots(seen: Screen, sheet: [Text]) -> List<Spot> {
  letters = read_letters(sheet)
  var found = seen.bones.map(_ => Spot { letter: none, holder: none })
  for species in seen.species {
    var sockets: List<(Int?, Text, Text?)> = [(none, "spine", none)]
    while sockets.pop() is some((holder, part, joint)) {
      fitting = seen.bones.filter(bone => bone.part == part and bone.joint == joint)
      bone = chosen(fitting, letters, species.letter) else continue
      found[bone.number - 1] = Spot { letter: species.letter, holder }
      for child, shape in bone.sockets { sockets.push((bone.number, child, shape)) }
    }
  }

  found
}

fn chosen(fitting: [SeenBone], letters: Map<Int, Text>, letter: Text) -> SeenBone? {
  sent = fitting.filter(bone => letters[bone.number] == letter)
  staying = fitting.filter(bone => bone.letter == letter and letters[bone.number].contains(letter))
  (sent.filter(bone => bone.letter == letter) + sent + staying).first()
}

// Returns the letters that each bone has left, such as "AC".
fn read_letters(sheet: [Text]) -> Map<Int, Text> {
  var letters = Map<Int, Text>()
  for row in sheet[1..] {
    for cell in screen.words(row)[1..].chunks(2) {
      letters[cell[0].to_int() else panic("not a bone: {row}")] = cell[1].replace(".", "")
    }
  }

  letters
}
