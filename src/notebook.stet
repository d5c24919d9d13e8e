// Prints the field notes, and what they imply about the bones.
import ./anatomy { Bone, BoneId, Part, Stain }
import ./hall { Hall }
import ./notes { Remark, Species }
import ./wording { paragraph, stand_letter }

pub fn page(species: [Species]) -> List<Text> {
  var rows: List<List<Text>> = [[Text("% of body size")] + Part.all.map(part => Text(part.name))]
  for stand, each in species {
    shares =
      Part.all.map(part => each.shares.get(part).map(share => wording.share_text(share)) else "?")
    rows.push(["{stand_letter(stand)} {each.name}"] + shares)
  }

  var lines: List<Text> = ["FIELD NOTES"] + wording.columns(rows)
  lines += paragraph(
    "Body sizes are whole centimeters, and a range includes both of its ends.",
    "* ",
  )
  layers = Stain.all.map(stain => "{stain.name} {stain.layer}").join(", ")
  lines += paragraph(
    "From the top down, the layers are {layers}. One carcass lies in one layer, or across two that touch.",
    "* ",
  )
  for each in species {
    for noted in each.remarks { lines += paragraph(remark(each.name, noted), "* ") }
  }

  lines
}

pub fn remark(name: Str, noted: Remark) -> Text {
  match noted {
    :never_in(stain) => "No {name} bone lay in the {stain.name} {stain.layer}."
    :jointed(part, shape) => "Every {name} {part.name} hung from a {shape.name} joint."
  }
}

// Tries every bone of one part on every species.
pub fn comparison(species: [Species], hall: Hall, part: Part) -> List<Text> {
  headings = List.filled_by(species.size, stand => "as {stand_letter(stand)}")
  var rows: List<List<Text>> = [["#", "on", "cm", "stain", close_columns("joint", headings)]]
  for id in hall.bones_of(part) {
    bone = hall.crate[id]
    on = hall.stand_of(id).map(stand => "{stand_letter(stand)}") else "-"
    facts: List<Text> = ["{id + 1}", on, "{bone.length}", bone.stain.name]
    rows.push(
      facts + [close_columns(bone.shape.name, species.map(each => size_cell(each, id, bone)))]
    )
  }

  paragraph(
    "The body size that each {part.name} implies, in cm. A ? allows any size, and \"no\" goes against the notes."
  ) + wording.columns(rows, [:right, :left, :right])
}

// Just one space follows the widest cells, such as "saddle" and "900-1092", so that six species fit
// in 80 columns.
fn close_columns(joint: Str, cells: [Text]) -> Text {
  "{joint.pad_end(6)} {cells.map(each => each.pad_end(8)).join(" ")}"
}

fn size_cell(species: Species, id: BoneId, bone: Bone) -> Text {
  if not species.allows(bone) { return "no" }
  measurement = species.measure(id, bone) else return "?"
  wording.range_text(measurement.sizes())
}
