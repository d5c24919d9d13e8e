import ./puzzle
import ./support/samples { swapped_heads }

fn typed(line: Str) -> Command? { parse(line, swapped_heads().hall) }

test "moves are read in any case, with or without their small words" {
  expect typed("swap 1 16") == :move(:swap(0, 15, :limb))
  expect typed("  SWAP 5\twith 6 Alone ") == :move(:swap(4, 5, :alone))
  expect typed("detach 3") == :move(:detach(2, :limb))
  expect typed("detach 3 alone") == :move(:detach(2, :alone))
  expect typed("attach 5 to B") == :move(:attach(4, :stand(1)))
  expect typed("attach 5 3") == :move(:attach(4, :bone(2)))
  expect typed(" Mount ") == :move(:mount)
  expect typed("look a") == :look(0) and typed("look") == :look(none)
  expect typed(" ") is none
}

test "a bone that isn't in the crate is refused" {
  word = each("0", "17", "-1", "99999999999999999999", "skull", "é")
  expect typed("detach {word}") fails :no_such_bone
}

test "a stand that isn't in the hall is refused" {
  expect typed("attach 5 to {each("c", "ab", "`", "é")}") fails :no_such_stand
}

test "other mistakes say which command was meant" {
  expect typed("dance") fails :unknown_command
  expect typed("swap 1") fails :usage(:swap)
  expect typed("detach 1 2") fails :usage(:detach)
  expect typed("mount {each("A", "9", "all", "to", "with")}") fails :usage(:mount)
  expect typed("why 9") fails :usage(:why)
  expect typed("hint 9") fails :usage(:hint)
  expect typed("peek all") fails :usage(:peek)
}

test "a part is measured by its name, or by a bone's number" {
  expect typed("measure {each("foot", "feet", "13")}") == :measure(:foot)
  expect typed("measure wing") fails :no_such_part
}

test "every bone's number and every stand's letter names its own" {
  hall = puzzle.generate(1, 6).hall
  for a in 0..48 {
    expect parse("detach {a + 1}", hall) == :move(:detach(a, :limb))
    expect parse("measure {a + 1}", hall) == :measure(hall.crate[a].part)
    for b in 0..48 {
      expect parse("swap {a + 1} {b + 1}", hall) == :move(:swap(a, b, :limb))
      expect parse("attach {a + 1} to {b + 1}", hall) == :move(:attach(a, :bone(b)))
    }

    for at, letter in ["A", "B", "C", "D", "E", "F"] {
      expect parse("attach {a + 1} to {letter}", hall) == :move(:attach(a, :stand(at)))
      expect parse("strike {a + 1} {letter}", hall) == :strike(Pair { bone: a, stand: at })
      expect parse("unstrike {a + 1} {letter}", hall) == :unstrike(Pair { bone: a, stand: at })
      expect parse("why {a + 1} {letter}", hall) == :why(Pair { bone: a, stand: at })
    }
  }
}
