// A model of the rounds and of what `why` says, worked out from the printed evidence alone. It
// calls none of the program.
import ./referee { sentence, span }
import ./screen { Screen, SeenBone, SeenSpecies }
import ./solver

// A bone's number and a skeleton's letter.
pub type SeenPair = (Int, Text)

pub data Finding { round: Int, answer: Text }

pub type Findings = Map<SeenPair, Finding>

pub fn findings(seen: Screen) -> Findings {
  var known = Findings(), left = losing_pairs(seen), round = 1
  while not left.is_empty() {
    var reasons = Map<SeenPair, Text>()
    for bone in seen.bones {
      for species in seen.species {
        if is_known(known, bone, species) { continue }
        reasons[(bone.number, species.letter)] = reason(seen, known, bone, species) else continue
      }
    }

    if reasons.is_empty() {
      reasons[left[0]] =
        "Trial shows that with it there, every way of mounting the other bones fails."
    }

    for pair, because in reasons {
      expect left.has(pair)
      answer = sentence("{seen.bones[pair.0 - 1].name} is ruled out of {pair.1}. {because}")
      known[pair] = Finding { round, answer }
    }

    left.retain(pair => not known.has(pair))
    round += 1
  }

  known
}

// Lists the pairs that no winning arrangement has, lowest first.
fn losing_pairs(seen: Screen) -> List<SeenPair> {
  choices = solver.candidates(seen)
  var losing = List<SeenPair>(), wins = List<List<solver.Skeleton>>()
  for bone in seen.bones {
    for stand, species in seen.species {
      if wins.any(solution => solution[stand].has(bone.number)) { continue }
      with_pair = List.filled_by(choices.size, at => {
        choices[at].filter(skeleton => skeleton.has(bone.number) == (at == stand))
      })

      match solver.solve(with_pair) {
        some(solution) => wins.push(solution)
        none => losing.push((bone.number, species.letter))
      }
    }
  }

  losing
}

fn is_known(known: Findings, bone: SeenBone, species: SeenSpecies) -> Bool {
  known.has((bone.number, copy species.letter))
}

fn reason(seen: Screen, known: Findings, bone: SeenBone, species: SeenSpecies) -> Text? {
  if referee.broken_remark(species, bone) is some(remark) {
    return "It goes against the notes. {remark.sentence}"
  }

  for part in seen.parts.filter(part => part != bone.part) {
    var accounts = List<Text>()
    for other in seen.bones {
      if other.part != part { continue }
      accounts.push(sentence(account(seen, known, bone, species, other) else break))
    }

    if accounts.size == seen.species.size {
      return "No {part} can partner it there: * {accounts.join(" * ")}"
    }
  }

  alike = seen.bones.filter(other => other.part == bone.part and other.number != bone.number)
  elsewhere = seen.species.filter(other => other.letter != species.letter)
  if elsewhere.first_where(there => alike.all(other => is_known(known, other, there)))
      is some(there) {
    lost = listed(alike.map(other => other.name))
    return "{there.letter} needs it, since {lost} are ruled out of {there.letter}."
  }

  rival = try alike.first_where(other => elsewhere.all(there => is_known(known, other, there)))
  lost = listed(elsewhere.map(there => there.letter))
  sentence("{rival.name} has nowhere to go but {species.letter}, since it's ruled out of {lost}.")
}

fn account(
  seen: Screen,
  known: Findings,
  bone: SeenBone,
  species: SeenSpecies,
  other: SeenBone,
) -> Text? {
  if not referee.have_a_common_size(seen, species, bone, other) {
    return "{other.name} implies {implied(species, other)} cm, "
      + "but {bone.name} implies {implied(species, bone)} cm."
  }

  if (referee.depth(seen, bone) - referee.depth(seen, other)).abs() > 1 {
    return "{origin(seen, other)} and {origin(seen, bone)}, and those layers don't touch."
  }

  if (misfit(bone, other) else misfit(other, bone)) is some(text) { return text }
  if not is_known(known, other, species) { return none }
  "{other.name} is already ruled out of {species.letter}."
}

fn implied(species: SeenSpecies, bone: SeenBone) -> Text {
  span(referee.sizes(species, bone) else panic("only measured bones clash in size"))
}

fn origin(seen: Screen, bone: SeenBone) -> Text {
  "{bone.name} lay in the {bone.stain} {seen.layers[referee.depth(seen, bone)].1}"
}

fn misfit(hanging: SeenBone, holder: SeenBone) -> Text? {
  (joint, socket) = (try hanging.joint, try holder.sockets.get(hanging.part))
  if joint == socket { return none }
  "{hanging.name} has a {joint} joint, and won't fit the {socket} socket of {holder.name}."
}

fn listed(items: [Text]) -> Text {
  "{items[..items.size - 1].join(", ")} and {items[items.size - 1]}"
}
