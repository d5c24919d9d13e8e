// Puts a skeleton's verdict into words.
import ./anatomy { Bone, BoneId }
import ./museum { Stand }
import ./notebook
import ./puzzle { Puzzle }
import ./sizes { Measurement }
import ./wording { bone_name, capitalized, paragraph, range_text }

pub fn verdict(puzzle: Puzzle, stand: Stand) -> List<Text> {
  (found, crate) = (puzzle.verdict(stand), puzzle.museum.crate)
  if found.passes() {
    :agreed(range) = found.sizing else panic("the notes give every spine's proportion")
    return paragraph("Passes, at a body size of {range_text(range)} cm.", "  ✓ ")
  }

  var faults = List<Text>()
  if not found.missing.is_empty() {
    faults.push("It has no {wording.listed(found.missing.map(part => Text(part.name)), "or")}.")
  }

  if found.sizing is :clash(small, large) { faults.push(size_clash(crate, small, large)) }
  if found.distant_stains is some((upper, lower)) { faults.push(stain_clash(crate, upper, lower)) }
  for (id, remark) in found.contradictions {
    name = puzzle.species[stand].name
    faults.push(
      "{capitalized(bone_name(crate, id))} goes against the notes. {notebook.remark(name, remark)}"
    )
  }

  faults.flat_map(fault => paragraph(fault, "  ✗ "))
}

fn size_clash(crate: [Bone], small: Measurement, large: Measurement) -> Text {
  both = "{bone_name(crate, small.bone)} and {bone_name(crate, large.bone)}"
  "{capitalized(both)} imply animals of different sizes. "
    + "The {reasoning(crate, small)} at most {small.sizes().largest} cm, "
    + "but the {reasoning(crate, large)} at least {large.sizes().smallest} cm."
}

fn reasoning(crate: [Bone], measurement: Measurement) -> Text {
  part = crate[measurement.bone].part.name
  share = wording.share_text(measurement.share)
  "{measurement.length} cm {part}, as {share}% of the body, makes that"
}

fn stain_clash(crate: [Bone], upper: BoneId, lower: BoneId) -> Text {
  "{capitalized(origin(crate, upper))} and {origin(crate, lower)}, and those layers don't touch."
}

fn origin(crate: [Bone], id: BoneId) -> Text {
  "{bone_name(crate, id)} lay in the {crate[id].stain.name} {crate[id].stain.layer}"
}
