// Rules out pairs in rounds, until only those that some winning arrangement has are left.
import ./anatomy { Bone }
import ./notes { Species }
import ./pairs { Pair }
import ./reasons { Reason }
import ./rivals

pub data Ruling { round: Int, reason: Reason }

pub type Rulings = Map<Pair, Ruling>

pub fn rule_out(crate: [Bone], species: [Species]) -> Rulings {
  var rulings = Rulings(), undecided = pairs.all(crate.size, species.size), round = 1
  while undecided.min() is some(lowest) {
    earlier = Set.of(rulings.keys())
    var found =
      undecided.filter_map(pair => (pair, try reasons.find(crate, species, earlier, pair)))
    if found.is_empty() {
      // One winning arrangement clears all of its pairs, and that takes no round.
      if rivals.find_restoration(crate, species, earlier, lowest) is some(owners) {
        undecided.retain(pair => owners[pair.bone] != pair.stand)
        continue
      }

      found.push((lowest, :trial))
    }

    for (pair, reason) in found { rulings[pair] = Ruling { round, reason } }
    undecided.retain(pair => not rulings.has(pair))
    round += 1
  }

  rulings
}
