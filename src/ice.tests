import ./fixtures { seam }
import ./lake { Direction }

test "slush joins two floes only once it's firm" {
  var ice = Ice {}
  ice.set_joint(seam(:a1, :b1), :closed(5))
  expect ice.sheets(4).squares_with(:a1) == [:a1]
  expect ice.sheets(5).squares_with(:a1) == [:a1, :b1]
}

test "a ring of ice needs two cuts to part" {
  var ice = Ice {}
  for each_seam in [seam(:a1, :b1), seam(:b1, :b2), seam(:a2, :b2), seam(:a1, :a2)] {
    ice.set_joint(each_seam, :closed(0))
  }

  ice.set_joint(seam(:a1, :b1), :open)
  expect ice.sheets(0).squares_with(:a1) == [:a1, :b1, :a2, :b2]
  ice.set_joint(seam(:a2, :b2), :open)
  expect ice.sheets(0).squares_with(:a1) == [:a1, :a2]
}

test "a sheet is all that you can reach without crossing water" (
  ice: Ice,
  start: Square,
  now: Turn,
) {
  var reached: List<Square> = [start], at = 0
  while at < reached.size {
    square = reached[at]
    at += 1
    for side in Direction.all {
      border = square.seam(side) else continue
      if ice.joint(border) is :closed(firm_at) and firm_at <= now {
        reached.push_unique(border.near)
        reached.push_unique(border.far)
      }
    }
  }

  expect Set.of(ice.sheets(now).squares_with(start)) == Set.of(reached)
}
