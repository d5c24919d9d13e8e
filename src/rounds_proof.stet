// Why the rounds rule out the right pairs, for reasons that never lead in a circle.
part of rounds

spec fn are_sound_before(crate: [Bone], species: [Species], rulings: Rulings, round: Int) -> Bool {
  are_well_founded(crate, species, rulings) and every pair, ruling in rulings {
    ruling.round < round
      and pair.is_within(crate.size, species.size)
      and is_ruled_out(crate, species, pair)
  }
}

spec fn leaves_none_out(
  crate: [Bone],
  species: [Species],
  rulings: Rulings,
  undecided: [Pair],
) -> Bool {
  every pair in undecided {
    pair.is_within(crate.size, species.size) and not rulings.has(pair)
  }
    and every pair: Pair {
      if pair.is_within(crate.size, species.size) and is_ruled_out(crate, species, pair) {
        rulings.has(pair) or undecided.has(pair)
      }
    }
}

spec fn adds_round(before: Rulings, found: [(Pair, Reason)], round: Int, after: Rulings) -> Bool {
  every pair: Pair {
    after.get(pair) == before.get(pair)
      or (after.get(pair) is some(ruling)
        and ruling.round == round
        and found.has((pair, ruling.reason)))
  }
}

proof fn one_more_round(
  crate: [Bone],
  species: [Species],
  before: Rulings,
  found: [(Pair, Reason)],
  round: Int,
  after: Rulings,
) {
  require reasons.has_ids(crate) and are_sound_before(crate, species, before, round)
  require every (pair, reason) in found {
    not before.has(pair) and is_true(crate, species, pair, reason) and every other: Pair {
      if rests_on(pair, reason, other) { before.has(other) }
    }
  }

  require adds_round(before, found, round, after)
  claim are_sound_before(crate, species, after, round + 1)

  prove every (pair, reason) in found { is_ruled_out(crate, species, pair) } by {
    reasons.reason_suffices(crate, species, pair, reason)
  }
}
