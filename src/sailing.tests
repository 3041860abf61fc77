import ./lake { Seam }

// One sheet along the top row, starting at A1.
fn strip(size: Int) -> Ice {
  var ice = Ice {}
  for at in 1..size {
    ice.set_joint(Seam { near: Square.all[at - 1], far: Square.all[at] }, :closed(0))
  }

  ice
}

test "a sheet runs a square for each square of its ice, up to four" {
  runs = [1, 2, 3, 4, 5].map(size => Breakup(strip(size), :west).track(:a1).run)
  expect runs == [1, 2, 3, 4, 4]
}

test "each cup anywhere in a sheet takes a square off its swerve, and spares other sheets" {
  var ice = strip(3)
  var swerves: List<Int> = [Breakup(ice, :west).track(:a1).swerve]
  for at in 0..3 {
    ice.cups[at] = 1
    swerves.push(Breakup(ice, :west).track(:a1).swerve)
  }

  expect swerves == [2, 1, 0, 0]
  expect Breakup(ice, :west).track(:d1).swerve == 2
}

test "stones run downwind, and then swerve to their right" {
  finishes = Direction.all.map(wind => Breakup(strip(3), wind).track(:a1).finish(:a1))
  expect finishes.map(point => (point.x, point.y)) == [(-2, 3), (-3, -2), (2, -3), (3, 2)]
}

test "stones in one sheet finish as far apart as they began" (
  ice: Ice,
  wind: Direction,
  a: Square,
) {
  breakup = Breakup(ice, wind)
  for b in ice.sheets(sunrise).squares_with(a) {
    (end_a, end_b) = (breakup.track(a).finish(a), breakup.track(b).finish(b))
    expect (end_a.x - end_b.x, end_a.y - end_b.y) == (a.column() - b.column(), a.row() - b.row())
  }
}
