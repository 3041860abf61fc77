import ./fixtures { plain_night }

// Plays the lines on the plain night, and returns the last reply with its wrapping undone.
fn reply(lines: [Str]) -> Text {
  var session = Session(plain_night()), page = Page()
  for line in lines { page = session.answer(line) }
  page.lines.join(" ").words().list().join(" ")
}

test "a walk is entered in the notebook, and ends with a look around" {
  expect reply(["east"]).starts_with("20:10 Proceeded to D4. D4, the Dance Floor.")
  expect reply(["east"]).contains("Stone present: Firmware Update (Kwame's).")
  expect reply(["east"]).contains("Seams: north open, east frozen, west frozen.")
}

test "the map shows the stones, the frozen seams and you" {
  var session = Session(plain_night())
  lines = session.answer("map").lines
  expect lines[1] == "1   [ O  ]===[ T  ]   [    ]   [    ]   [ G  ]"
  expect lines[7] == "4   [ L  ]   [    ]   [@   ]===[ K  ]===[ Y  ]"
}

test "reading, mistakes and refusals cost nothing" {
  var session = Session(plain_night())
  line = each("look", "map", "help", "", "frobnicate", "south", "go c4", "push gerald")
  _ = session.answer(line)
  expect session.game == Game(plain_night())
}

test "the map shows slush and punch" {
  var session = Session(plain_night())
  for line in ["pour", "freeze west"] { _ = session.answer(line) }
  expect session.answer("map").lines[7] == "4   [ L  ]   [    ]~~~[@ * ]===[ K  ]===[ Y  ]"
}
