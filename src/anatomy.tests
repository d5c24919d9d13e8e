import ./support/samples { bone }

test "a bone fits a socket only for its own part and shape" {
  neck = bone(:neck, :peg, [Socket { part: :skull, shape: :ball }])
  expect bone(:skull, :ball).fits(neck)
  expect not bone(:skull, :peg).fits(neck)
  expect not bone(:tail, :ball).fits(neck)
  expect not neck.fits(neck)
}

test "every part but the spine hangs from an earlier one" (part: Part) {
  match part.parent {
    some(parent) => expect Int(parent) < Int(part) and parent.children().has(part)
    none => expect part == :spine
  }
}

test "only neighboring layers touch" {
  expect Stain.all.filter(stain => stain.touches(:white)) == [:white, :ochre]
  expect Stain.all.filter(stain => stain.touches(:red)) == [:ochre, :red, :black]
}
