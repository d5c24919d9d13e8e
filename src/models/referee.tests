// A model of the verdicts and of `measure`, worked out from the printed evidence alone. It tries
// every body size in turn, and calls none of the program.
import ./screen { Screen, SeenBone, SeenRemark, SeenSpecies }

// No bone that's dug up implies an animal that's near this size.
const too_large = 1500

// Returns the least and the greatest size that suit the bone, or none if the notes don't say.
pub fn sizes(species: SeenSpecies, bone: SeenBone) -> (Int, Int)? {
  (low, high) = try species.shares.get(bone.part)
  var least = too_large, greatest = 0
  for size in 1..=too_large {
    if low * size <= 100 * bone.length <= high * size {
      least = min(least, size)
      greatest = size
    }
  }

  expect least <= greatest < too_large
  (least, greatest)
}

// Any size will do, even one with a fraction, unless the screen rules it out.
pub fn have_a_common_size(seen: Screen, species: SeenSpecies, a: SeenBone, b: SeenBone) -> Bool {
  can_reach(seen, species, a, b) and can_reach(seen, species, b, a)
}

// The greatest size that suits `small` is no less than the least that suits `large`.
fn can_reach(seen: Screen, species: SeenSpecies, small: SeenBone, large: SeenBone) -> Bool {
  (low, _) = species.shares.get(small.part) else return true
  (_, high) = species.shares.get(large.part) else return true
  if seen.has_whole_sizes {
    100 * small.length / low * high >= 100 * large.length
  } else {
    small.length * high >= large.length * low
  }
}

pub fn broken_remark(species: SeenSpecies, bone: SeenBone) -> SeenRemark? {
  species.remarks.first_where(remark => match remark.says {
    :never_in(stain) => bone.stain == stain
    :jointed(part, shape) => bone.part == part and bone.joint != shape
  })
}

pub fn depth(seen: Screen, bone: SeenBone) -> Int {
  seen.layers.find_where(((stain, _)) => stain == bone.stain) else panic("no such layer")
}

// Checks each implied size, each verdict and the line of marks.
pub fn expect_true_verdicts(seen: Screen) {
  var marks = List<Text>()
  for species in seen.species {
    bones = seen.bones.filter(bone => bone.letter == species.letter)
    for bone in bones {
      expect bone.implied == (sizes(species, bone).map(range => "{span(range)} cm") else "?")
    }

    expected = faults(seen, species, bones)
    if expected.is_empty() {
      ranges = bones.filter_map(bone => sizes(species, bone))
      common =
        (ranges.map(range => range.0).max() else 0, ranges.map(range => range.1).min() else 0)
      expect species.verdict == ["✓ Passes, at a body size of {span(common)} cm."]
    } else {
      expect species.verdict.size == expected.size
      for at, said in species.verdict { expect expected[at].map(fault => "✗ {fault}").has(said) }
    }

    marks.push("{species.letter} {if expected.is_empty() { "✓" } else { "✗" }}")
  }

  expect seen.marks == marks.join(" ")
}

// Gives each fault in all its wordings. It has several if bones tie for the furthest apart.
fn faults(seen: Screen, species: SeenSpecies, bones: [SeenBone]) -> List<List<Text>> {
  var found: List<List<Text>> = [
    missing_parts(seen, bones),
    size_clashes(seen, species, bones),
    stain_clashes(seen, bones),
  ]
  for bone in bones {
    remark = broken_remark(species, bone) else continue
    found.push([sentence("{bone.name} goes against the notes. {remark.sentence}")])
  }

  found.filter(wordings => not wordings.is_empty())
}

fn missing_parts(seen: Screen, bones: [SeenBone]) -> List<Text> {
  var missing = seen.parts.filter(part => not bones.any(bone => bone.part == part))
  last = missing.pop() else return []
  [
    if missing.is_empty() {
      "It has no {last}."
    } else {
      "It has no {missing.join(", ")} or {last}."
    },
  ]
}

fn size_clashes(seen: Screen, species: SeenSpecies, bones: [SeenBone]) -> List<Text> {
  measured = bones.filter_map(bone => (copy bone, try sizes(species, bone)))
  var found = List<Text>()
  for (small, (_, at_most)) in measured {
    for (large, (at_least, _)) in measured {
      is_widest = measured.all(((_, range)) => range.0 <= at_least and range.1 >= at_most)
      if at_most >= at_least or not is_widest { continue }
      expect not have_a_common_size(seen, species, small, large)
      found.push(
        sentence(
          "{small.name} and {large.name} imply animals of different sizes. "
            + "The {reason(species, small)} at most {at_most} cm, "
            + "but the {reason(species, large)} at least {at_least} cm."
        )
      )
    }
  }

  found
}

fn reason(species: SeenSpecies, bone: SeenBone) -> Text {
  "{bone.length} cm {bone.part}, as {span(species.shares[bone.part])}% of the body, makes that"
}

fn stain_clashes(seen: Screen, bones: [SeenBone]) -> List<Text> {
  var found = List<Text>()
  for upper in bones {
    for lower in bones {
      (top, bottom) = (depth(seen, upper), depth(seen, lower))
      if bottom - top < 2 or not bones.all(bone => top <= depth(seen, bone) <= bottom) { continue }
      found.push(
        sentence(
          "{upper.name} lay in the {upper.stain} {seen.layers[top].1} and "
            + "{lower.name} lay in the {lower.stain} {seen.layers[bottom].1}, "
            + "and those layers don't touch."
        )
      )
    }
  }

  found
}

// Returns the table that `measure` should print, with one space between its cells.
pub fn measurements(seen: Screen, part: Str) -> List<Text> {
  var rows: List<Text> = [
    "# on cm stain joint {seen.species.map(each => "as {each.letter}").join(" ")}",
  ]
  for bone in seen.bones.filter(bone => bone.part == part) {
    cells = seen.species.map(species => {
      if broken_remark(species, bone) is not none { return "no" }
      sizes(species, bone).map(range => span(range)) else "?"
    })

    facts = "{bone.letter else "-"} {bone.length} {bone.stain} {bone.joint else "cradle"}"
    rows.push("{bone.number} {facts} {cells.join(" ")}")
  }

  rows
}

pub fn span(range: (Int, Int)) -> Text {
  if range.0 == range.1 { "{range.0}" } else { "{range.0}-{range.1}" }
}

pub fn sentence(text: Str) -> Text { "{text[..1].upper_ascii()}{text[1..]}" }
