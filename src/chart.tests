import ./cast { cast_size }

test "four stones in one square don't push their row out of line" {
  var points = [Point { x: 1, y: 0 }; cast_size], page = Page()
  for owner in 4..cast_size { points[owner] = Point { x: 2, y: owner - 4 } }
  draw_finish(edit page, Finish { points })
  expect page.lines[1].find('M') == page.lines[0].find('C')
}
