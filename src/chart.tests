import ./cast { cast_size }
import ./fixtures { plain_night }
import ./page { page_width }
import ./player { charted, playing }
import ./session { Session }

test "the map shows the stones, the frozen seams and you" {
  var session = Session(plain_night())
  lines = session.answer("map").lines
  expect lines[1] == "1   [ O   ]===[ T   ]   [     ]   [     ]   [ G   ]"
  expect lines[7] == "4   [ L   ]   [     ]   [@    ]===[ K   ]===[ Y   ]"
}

test "the map shows slush and punch" {
  var session = playing(plain_night(), ["pour", "freeze west"])
  expect session.answer("map").lines[7] == "4   [ L   ]   [     ]~~~[@ *  ]===[ K   ]===[ Y   ]"
}

test "four stones in one square don't push their row out of line" {
  var points = [Point { x: 1, y: 0 }; cast_size], page = Page()
  for owner in 4..cast_size { points[owner] = Point { x: 2, y: owner - 4 } }
  draw_finish(edit page, Finish { points })
  expect page.lines[1].find('M') == page.lines[0].find('C')
}

type Spot = first | second | third

test "each stone is charted under its own column, however they crowd together" (
  spots: [Point; 3],
  chosen: [Spot; cast_size],
) {
  var finish = Finish { points: [spots[0]; cast_size] }, page = Page()
  for owner, spot in chosen { finish.points[owner] = spots[Int(spot)] }
  draw_finish(edit page, finish)
  expect charted(page) == Map.of(
    Person.all,
    owner => (owner.initial(), (Int(finish.of(owner).x), Int(finish.of(owner).y))),
  )
  expect page.lines.all(line => line.size <= page_width)
}
