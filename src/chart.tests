import ./cast { cast_size }
import ./page { page_width }
import ./player { charted }

test "four stones in one square don't push their row out of line" {
  var points = [Point { x: 1, y: 0 }; cast_size], page = Page()
  for owner in 4..cast_size { points[owner] = Point { x: 2, y: owner - 4 } }
  draw_finish(edit page, Finish { points })
  expect page.lines[1].find('M') == page.lines[0].find('C')
}

type Spot = first | second | third

test "each stone is charted under its own column, however they crowd together" (
  spots: [Point; 3],
  chosen: [Spot; cast_size],
) {
  var finish = Finish { points: [spots[0]; cast_size] }, page = Page()
  for owner, spot in chosen { finish.points[owner] = spots[Int(spot)] }
  draw_finish(edit page, finish)
  expect charted(page) == Map.of(
    Person.all,
    owner => (owner.initial(), (Int(finish.of(owner).x), Int(finish.of(owner).y))),
  )
  expect page.lines.all(line => line.size <= page_width)
}
