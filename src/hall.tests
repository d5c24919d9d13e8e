import ./anatomy { Shape, Socket }
import ./support/samples { bone }

// Three beasts of a spine, a neck and a skull: 0 3 6, 1 4 7 and 2 5 8. All of the necks fit all of
// the spines, but the third skull has a joint of its own.
fn sample_hall() -> Hall {
  shapes: List<Shape> = [:ball, :ball, :peg]
  spines = shapes.map(_ => bone(:spine, :cradle, [Socket { part: :neck, shape: :hinge }]))
  necks = shapes.map(shape => bone(:neck, :hinge, [Socket { part: :skull, shape }]))
  var hall = Hall(spines + necks + shapes.map(shape => bone(:skull, shape)), 3)
  for id in 0..9 {
    hall.move_limb(id, if id < 3 { :stand(id) } else { :socket(id - 3) })
  }

  hall
}

test "a limb comes off whole, and goes back on whole" {
  var hall = sample_hall()
  hall.move_limb(3, :bench)
  expect hall.skeleton(0) == [0] and hall.places[6] == :socket(3)
  hall.move_limb(3, :socket(0))
  expect hall == sample_hall()
}

test "a bone that's detached alone drops what hung from it" {
  var hall = sample_hall()
  hall.detach_bone(3)
  expect hall.places[3] == :bench and hall.places[6] == :bench
  expect hall.detach_bone(3) fails :nothing_to_do
}

test "a swap takes the limbs along, unless it's of the bones alone" {
  var hall = sample_hall()
  hall.swap_limbs(3, 5)
  expect hall.skeleton(0) == [0, 5, 8] and hall.skeleton(2) == [2, 3, 6]
  hall.swap_bones(3, 4)
  expect hall.skeleton(1) == [1, 3, 7] and hall.skeleton(2) == [2, 4, 6]
}

test "each refusal gives its reason" {
  var hall = sample_hall()
  expect hall.move_limb(6, :socket(4)) fails :occupied(7)
  expect hall.move_limb(0, :stand(1)) fails :occupied(1)
  expect hall.move_limb(6, :socket(5)) fails :misfit(6, :socket(5))
  expect hall.move_limb(3, :socket(6)) fails :misfit(3, :socket(6))
  expect hall.move_limb(3, :stand(0)) fails :misfit(3, :stand(0))
  expect hall.swap_limbs(6, 8) fails :misfit(6, :socket(5))
  expect hall.swap_bones(3, 5) fails :misfit(6, :socket(5))
  expect hall.swap_limbs(3, 6) fails :different_parts(3, 6)
  expect hall.swap_bones(3, 6) fails :different_parts(3, 6)
  expect hall.swap_limbs(3, 3) fails :nothing_to_do
}

test "a loose bone can be swapped in" {
  var hall = sample_hall()
  hall.move_limb(6, :bench)
  hall.swap_limbs(6, 7)
  expect hall.skeleton(1) == [1, 4, 6] and hall.stand_of(7) is none
}

test "two bones on the bench can exchange what hangs from them, and nothing else" {
  var hall = sample_hall()
  for id in [3, 4, 7] { hall.move_limb(id, :bench) }
  expect hall.swap_limbs(3, 4) fails :nothing_to_do
  hall.swap_bones(3, 4)
  expect hall.places[6] == :socket(4) and hall.places[3..5] == [:bench, :bench]
}
