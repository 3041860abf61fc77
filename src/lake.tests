expect Square.all.size == square_count and square_count == columns * rows
expect Square.b2.neighbor(:north) == :b1 and Square.b2.neighbor(:east) == :c2
expect Square.e1.neighbor(:east) is none and Square.a2.neighbor(:west) is none
expect Square.b2.seam(:west)?.label() == "A2-B2"

test "every seam is listed once, in a slot of its own" {
  expect all_seams.size == 31
  expect Set.of(all_seams.map(seam => seam.slot())).size == 31
}

test "a seam is the same from both of its sides" {
  square = each(Square.all)
  side = each(Direction.all)
  other = square.neighbor(side) else return
  expect square.seam(side) is some(seam) and all_seams.has(seam)
  expect square.seam(side) == other.seam(side.opposite())
}

test "each step of a walk is to a neighbor that's nearer the goal" {
  from = each(Square.all)
  goal = each(Square.all)
  next = from.step_toward(goal)
  if from == goal {
    expect next == goal
  } else {
    expect from.steps_to(next) == 1 and next.steps_to(goal) == from.steps_to(goal) - 1
  }
}
