// Rules out pairs in rounds, until only those that some winning arrangement has are left.
part rounds_proof

import ./anatomy { Bone }
import ./arrangements { is_ruled_out }
import ./notes { Species }
import ./pairs { Pair }
import ./reasons { Reason, is_true, rests_on }
import ./search

pub data Ruling { round: Int, reason: Reason }

pub type Rulings = Map<Pair, Ruling>

// The pairs that have a ruling are just those that no winning arrangement has.
pub spec fn are_exact(crate: [Bone], species: [Species], rulings: Rulings) -> Bool {
  every pair: Pair {
    rulings.has(pair)
      == (pair.is_within(crate.size, species.size) and is_ruled_out(crate, species, pair))
  }
}

// Every reason is true, and rests only on earlier rounds. So reasons can't lead in a circle.
pub spec fn are_well_founded(crate: [Bone], species: [Species], rulings: Rulings) -> Bool {
  every pair, ruling in rulings {
    is_true(crate, species, pair, ruling.reason) and every other: Pair {
      if rests_on(pair, ruling.reason, other) {
        rulings.get(other) is some(earlier) and earlier.round < ruling.round
      }
    }
  }
}

pub fn rule_out(crate: [Bone], species: [Species]) -> Rulings {
  claim are_exact(crate, species, result)
  claim are_well_founded(crate, species, result)

  var rulings = Rulings(), undecided = pairs.all(crate.size, species.size), round = 1
  while undecided.min() is some(lowest) {
    invariant are_sound_before(crate, species, rulings, round)
    invariant leaves_none_out(crate, species, rulings, undecided)

    earlier = Set.of(rulings.keys())
    var found =
      undecided.filter_map(pair => (pair, try reasons.find(crate, species, earlier, pair)))
    if found.is_empty() {
      // One winning arrangement clears all of its pairs, and that takes no round.
      if search.find_with_pair(crate, species, earlier, lowest) is some(owners) {
        undecided.retain(pair => owners[pair.bone] != pair.stand)
        continue
      }

      found.push((lowest, :trial))
    }

    spec before = rulings
    record(edit rulings, found, round)
    proof one_more_round(crate, species, before, found, round, rulings)
    undecided.retain(pair => not rulings.has(pair))
    round += 1
  }

  rulings
}

fn record(edit rulings: Rulings, found: [(Pair, Reason)], round: Int) {
  claim adds_round(old rulings, found, round, rulings)

  for (pair, reason) in found { rulings[pair] = Ruling { round, reason } }
}
