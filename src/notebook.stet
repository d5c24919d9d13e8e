// Prints the field notes.
import ./anatomy { Part, Stain }
import ./notes { Remark, Species }
import ./wording { paragraph, stand_letter }

pub fn page(species: [Species]) -> List<Text> {
  var rows: List<List<Text>> = [[Text("% of body size")] + Part.all.map(part => Text(part.name))]
  for stand, each in species {
    shares =
      Part.all.map(part => each.shares.get(part).map(share => wording.share_text(share)) else "?")
    rows.push(["{stand_letter(stand)} {each.name}"] + shares)
  }

  var lines: List<Text> = ["FIELD NOTES"] + wording.columns(rows)
  layers = Stain.all.map(stain => "{stain.name} {stain.layer}").join(", ")
  lines += paragraph(
    "From the top down, the layers are {layers}. One carcass lies in one layer, or across two that touch.",
    "* ",
  )
  for each in species {
    for noted in each.remarks { lines += paragraph(remark(each.name, noted), "* ") }
  }

  lines
}

pub fn remark(name: Str, noted: Remark) -> Text {
  match noted {
    :never_in(stain) => "No {name} bone lay in the {stain.name} {stain.layer}."
    :jointed(part, shape) => "Every {name} {part.name} hung from a {shape.name} joint."
  }
}
