import ./anatomy { Shape, Socket }

fn bone(part: Part, shape: Shape, take sockets: List<Socket> = []) -> Bone {
  Bone { part, shape, sockets, length: 50, stain: :red }
}

// Three beasts of a spine, a neck and a skull: 0 3 6, 1 4 7 and 2 5 8. All of the necks fit all of
// the spines, but the third skull has a joint of its own.
fn mounted() -> Museum {
  shapes: List<Shape> = [:ball, :ball, :peg]
  spines = shapes.map(_ => bone(:spine, :cradle, [Socket { part: :neck, shape: :hinge }]))
  necks = shapes.map(shape => bone(:neck, :hinge, [Socket { part: :skull, shape }]))
  var museum = Museum(spines + necks + shapes.map(shape => bone(:skull, shape)), 3)
  for id in 0..9 {
    museum.move_limb(id, if id < 3 { :stand(id) } else { :socket(id - 3) })
  }

  museum
}

test "a limb comes off whole, and goes back on whole" {
  var museum = mounted()
  museum.move_limb(3, :bench)
  expect museum.skeleton(0) == [0] and museum.places[6] == :socket(3)
  museum.move_limb(3, :socket(0))
  expect museum == mounted()
}

test "a bone that's detached alone drops what hung from it" {
  var museum = mounted()
  museum.detach_bone(3)
  expect museum.places[3] == :bench and museum.places[6] == :bench
  expect museum.detach_bone(3) fails :nothing_to_do
}

test "a swap takes the limbs along, unless it's of the bones alone" {
  var museum = mounted()
  museum.swap_limbs(3, 5)
  expect museum.skeleton(0) == [0, 5, 8] and museum.skeleton(2) == [2, 3, 6]
  museum.swap_bones(3, 4)
  expect museum.skeleton(1) == [1, 3, 7] and museum.skeleton(2) == [2, 4, 6]
}

test "each refusal gives its reason" {
  var museum = mounted()
  expect museum.move_limb(6, :socket(4)) fails :occupied(7)
  expect museum.move_limb(0, :stand(1)) fails :occupied(1)
  expect museum.move_limb(6, :socket(5)) fails :misfit(6, :socket(5))
  expect museum.move_limb(3, :socket(6)) fails :misfit(3, :socket(6))
  expect museum.move_limb(3, :stand(0)) fails :misfit(3, :stand(0))
  expect museum.swap_limbs(6, 8) fails :misfit(6, :socket(5))
  expect museum.swap_bones(3, 5) fails :misfit(6, :socket(5))
  expect museum.swap_limbs(3, 6) fails :different_parts(3, 6)
  expect museum.swap_bones(3, 6) fails :different_parts(3, 6)
  expect museum.swap_limbs(3, 3) fails :nothing_to_do
}

test "a loose bone can be swapped in" {
  var museum = mounted()
  museum.move_limb(6, :bench)
  museum.swap_limbs(6, 7)
  expect museum.skeleton(1) == [1, 4, 6] and museum.stand_of(7) is none
}

test "two bones on the bench can exchange what hangs from them, and nothing else" {
  var museum = mounted()
  for id in [3, 4, 7] { museum.move_limb(id, :bench) }
  expect museum.swap_limbs(3, 4) fails :nothing_to_do
  museum.swap_bones(3, 4)
  expect museum.places[6] == :socket(4) and museum.places[3..5] == [:bench, :bench]
}
