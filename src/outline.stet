// Prints skeletons and loose limbs as branching outlines.
import ./anatomy { BoneId }
import ./hall { Hall, Stand }
import ./notes { Species }
import ./puzzle { Puzzle }
import ./wording { bone_name, range_text, stand_letter }

// This is wide enough for any skeleton, so that their columns line up.
const drawing_width = 33

// One line of an outline: a bone, or an empty socket.
data Branch { drawing: Text, bone: BoneId? }

pub fn skeleton(puzzle: Puzzle, stand: Stand) -> List<Text> {
  (hall, species) = (puzzle.hall, puzzle.species[stand])
  title = "{stand_letter(stand)} {species.name}"
  spine = hall.occupant(:stand(stand), :spine) else return [title, "  (an empty stand)"]
  var rows: List<List<Text>> = [
    [title.pad_end(drawing_width), "length", "stain", "implied body size"],
  ]
  for branch in limb(hall, spine, "  ", "  ") {
    var row = cells(hall, branch)
    if branch.bone is some(id) { row.push(implied_size(hall, species, id)) }
    rows.push(row)
  }

  wording.columns(rows, [:left, :right])
}

// Returns no lines if the bench is empty.
pub fn bench(hall: Hall) -> List<Text> {
  if not hall.places.has(:bench) { return [] }

  var rows: List<List<Text>> = [["On the bench".pad_end(drawing_width), "length", "stain"]]
  for id, place in hall.places {
    if place != :bench { continue }
    bone = hall.crate[id]
    lead = if bone.part == :spine { "  " } else { "  ({bone.shape.name}) " }
    for branch in limb(hall, id, lead, " ".repeat(lead.size)) { rows.push(cells(hall, branch)) }
  }

  wording.columns(rows, [:left, :right])
}

// `lead` goes before the bone's own line, and `indent` before the lines below it.
fn limb(hall: Hall, id: BoneId, lead: Str, indent: Str) -> List<Branch> {
  var branches: List<Branch> = [Branch { drawing: "{lead}{bone_name(hall.crate, id)}", bone: id }]
  sockets = hall.crate[id].sockets
  for at, socket in sockets {
    (fork, trunk) = if at == sockets.size - 1 { ("└", " ") } else { ("├", "│") }
    joint = "{indent}{fork}─({socket.shape.name}) "
    match hall.occupant(:socket(id), socket.part) {
      some(held) => branches.append(limb(hall, held, joint, "{indent}{trunk}   "))
      none => branches.push(Branch { drawing: "{joint}no {socket.part.name}", bone: none })
    }
  }

  branches
}

fn cells(hall: Hall, branch: Branch) -> List<Text> {
  id = branch.bone else return [branch.drawing]
  bone = hall.crate[id]
  [branch.drawing, "{bone.length} cm", bone.stain.name]
}

fn implied_size(hall: Hall, species: Species, id: BoneId) -> Text {
  measurement = species.measure(id, hall.crate[id]) else return "?"
  "{range_text(measurement.sizes())} cm"
}
