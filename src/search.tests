import ./anatomy { Socket }
import ./sizes { Share }
import ./support/samples { twin_owners, twins }

// Each species is known only by the stain of its spine, and has proportions for these parts.
fn noted(parts: [Part]) -> List<Species> {
  var first = Species { name: "A", remarks: [:never_in(:red)] }, second = Species { name: "B" }
  for part in parts {
    first.add(:proportion(part, Share { low: 20, high: 25 }))
    second.add(:proportion(part, Share { low: 20, high: 25 }))
  }

  [first, second]
}

fn stained_twins() -> List<Bone> {
  var crate = twins()
  crate[1].stain = :red
  crate
}

test "without proportions, a skull that fits could be anyone's" {
  rival = find_rival(stained_twins(), noted([]), twin_owners()) else panic("there's a rival")
  expect rival.size == 16 and rival[4] == 1
}

test "proportions for the spine and the skull settle it, though the limbs stay open" {
  expect find_rival(stained_twins(), noted([:skull]), twin_owners()) is not none
  expect find_rival(stained_twins(), noted([:spine, :skull]), twin_owners()) is none
}

test "whole skeletons that could change stands are a rival" {
  expect find_rival(twins(), noted(Part.all), twin_owners()) is not none
}

test "a skull can be settled through its neck's joint" {
  var crate = stained_twins()
  expect find_rival(crate, noted([:spine, :neck]), twin_owners()) is not none
  crate[3].sockets = [Socket { part: :skull, shape: :peg }]
  crate[5].shape = :peg
  expect find_rival(crate, noted([:spine, :neck]), twin_owners()) is none
}
