// Puts into words a skeleton's verdict, the reason that a pair is ruled out, or a photograph.
import ./anatomy { Bone, BoneId }
import ./arrangements { is_ruled_out }
import ./hall { Stand }
import ./notebook
import ./notes { Species }
import ./pairs { Pair }
import ./puzzle { Puzzle }
import ./reasons { Obstacle, Reason }
import ./rounds { Rulings }
import ./sizes { Measurement }
import ./wording { bone_name, capitalized, paragraph, range_text, stand_letter }

pub fn verdict(puzzle: Puzzle, stand: Stand) -> List<Text> {
  (found, crate) = (puzzle.verdict(stand), puzzle.hall.crate)
  if found.passes() {
    :agreed(range) = found.sizing else panic("the notes give every spine's proportion")
    return paragraph("Passes, at a body size of {range_text(range)} cm.", "  ✓ ")
  }

  var faults = List<Text>()
  if not found.missing.is_empty() {
    faults.push("It has no {wording.listed(found.missing.map(part => Text(part.name)), "or")}.")
  }

  if found.sizing is :clash(small, large) { faults.push(size_clash(crate, small, large)) }
  if found.distant_stains is some((upper, lower)) { faults.push(stain_clash(crate, upper, lower)) }
  for (id, remark) in found.contradictions {
    name = puzzle.species[stand].name
    faults.push(
      "{capitalized(bone_name(crate, id))} goes against the notes. {notebook.remark(name, remark)}"
    )
  }

  faults.flat_map(fault => paragraph(fault, "  ✗ "))
}

fn size_clash(crate: [Bone], small: Measurement, large: Measurement) -> Text {
  both = "{bone_name(crate, small.bone)} and {bone_name(crate, large.bone)}"
  "{capitalized(both)} imply animals of different sizes. "
    + "The {reasoning(crate, small)} at most {small.sizes().largest} cm, "
    + "but the {reasoning(crate, large)} at least {large.sizes().smallest} cm."
}

fn reasoning(crate: [Bone], measurement: Measurement) -> Text {
  part = crate[measurement.bone].part.name
  share = wording.share_text(measurement.share)
  "{measurement.length} cm {part}, as {share}% of the body, makes that"
}

fn stain_clash(crate: [Bone], first: BoneId, second: BoneId) -> Text {
  "{capitalized(origin(crate, first))} and {origin(crate, second)}, and those layers don't touch."
}

fn origin(crate: [Bone], id: BoneId) -> Text {
  "{bone_name(crate, id)} lay in the {crate[id].stain.name} {crate[id].stain.layer}"
}

pub fn why(puzzle: Puzzle, rulings: Rulings, pair: Pair) -> List<Text> {
  proved require pair.is_within(puzzle.hall.crate.size, puzzle.species.size)
  proved require rounds.are_exact(puzzle.hall.crate, puzzle.species, rulings)
  proved require rounds.are_well_founded(puzzle.hall.crate, puzzle.species, rulings)

  crate = puzzle.hall.crate
  ruling = rulings.get(pair) else return paragraph(allowed(crate, puzzle.species, pair))
  ruled_out(crate, puzzle.species, pair, ruling.reason)
}

pub fn allowed(crate: [Bone], species: [Species], pair: Pair) -> Text {
  // What this says is true.
  proved require not is_ruled_out(crate, species, pair)

  "The evidence allows {bone_name(crate, pair.bone)} on {stand_letter(pair.stand)}."
}

fn ruled_out(crate: [Bone], species: [Species], pair: Pair, reason: Reason) -> List<Text> {
  // What this says is true.
  proved require is_ruled_out(crate, species, pair)
    and reasons.is_true(crate, species, pair, reason)

  (name, here) = (bone_name(crate, pair.bone), stand_letter(pair.stand))
  because: Text = match reason {
    :against_note(remark) =>
      "It goes against the notes. {notebook.remark(species[pair.stand].name, remark)}"
    :no_partner(part, _) => "No {part.name} can partner it there:"
    :needed_elsewhere(stand, lost) => {
      bones = wording.listed(lost.map(id => bone_name(crate, id)), "and")
      "{stand_letter(stand)} needs it, since {bones} are ruled out of {stand_letter(stand)}."
    }
    :crowded_out(id, lost) => {
      stands = wording.listed(lost.map(stand => "{stand_letter(stand)}"), "and")
      "{capitalized(bone_name(crate, id))} has nowhere to go but {here}, "
        + "since it's ruled out of {stands}."
    }
    :trial => "Trial shows that with it there, every way of mounting the other bones fails."
  }

  var lines = paragraph("{capitalized(name)} is ruled out of {here}. {because}")
  if reason is :no_partner(_, obstacles) {
    for (id, obstacle) in obstacles {
      lines += paragraph(obstacle_text(crate, pair, id, obstacle), "  * ")
    }
  }

  lines
}

fn obstacle_text(crate: [Bone], pair: Pair, id: BoneId, obstacle: Obstacle) -> Text {
  capitalized(match obstacle {
    :size(own, other) => "{bone_name(crate, id)} implies {range_text(other)} cm, "
      + "but {bone_name(crate, pair.bone)} implies {range_text(own)} cm."
    :stain => stain_clash(crate, id, pair.bone)
    :joint(hanging, holder) => misfit(crate, hanging, holder)
    :ruled_out => "{bone_name(crate, id)} is already ruled out of {stand_letter(pair.stand)}."
  })
}

pub fn misfit(crate: [Bone], id: BoneId, holder: BoneId) -> Text {
  (bone, name) = (crate[id], bone_name(crate, id))
  socket = crate[holder].sockets.first_where(each => each.part == bone.part)
    else return "{bone_name(crate, holder)} has no socket for {name}."
  "{name} has a {bone.shape.name} joint, and won't fit the {socket.shape.name} socket of "
    + "{bone_name(crate, holder)}."
}

pub fn photograph(puzzle: Puzzle, shown: BoneId?) -> Text {
  id = shown else return "Every bone is on its owner."
  owner = puzzle.owners[id]
  "An old photograph of the dig shows {bone_name(puzzle.hall.crate, id)} in the "
    + "{puzzle.species[owner].name} ({stand_letter(owner)})."
}
