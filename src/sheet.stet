// Prints the sheet that the player works on.
import ./anatomy { Part }
import ./hall { Hall }
import ./pairs { Pair }
import ./wording { stand_letter }

pub fn page(struck: Set<Pair>, hall: Hall) -> List<Text> {
  heading: List<Text> = ["YOUR SHEET  (a dot is a pair that's struck)"]
  heading + Part.all.map(part => row(struck, hall, part))
}

// Returns a line such as "skull   7 ABC   8 ABC   9 .BC".
pub fn row(struck: Set<Pair>, hall: Hall, part: Part) -> Text {
  var line = part.name.pad_end(5)
  for bone in hall.bones_of(part) {
    number = "{bone + 1}"
    line.add("  {number.pad_start(2)} ")
    for stand in 0..hall.stand_count {
      line.push_char(if struck.has(Pair { bone, stand }) { '.' } else { stand_letter(stand) })
    }
  }

  line
}
