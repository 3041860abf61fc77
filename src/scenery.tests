// What looking around, or at something, shows.
import ./player { expect_told, last_reply, night_five }

test "PEOPLE and LOOK say where everyone is" {
  expect last_reply(["wait 100", "people"]).contains("Gus, cook E2 Dumpling, E1")
  expect last_reply(["look"]).contains("Gus is here, whisking")
}

test "a look tells slush from firm ice" {
  expect last_reply(["freeze west", "wait", "look"]).contains("west slush until 20:30.")
  expect last_reply(["freeze west", "wait 20", "look"]).contains("west frozen.")
}

test "in the dark you can neither see the seams nor read the mast" {
  expect last_reply(["douse", "look"])
    .starts_with("C4, the Landing. Too dark to make out the ice. Gus")
  expect not last_reply(["douse", "east"]).contains("Seams")
  expect last_reply(["douse", "read mast"]) == "Not in the dark. I should LIGHT the lantern."
}

test "my equipment, a stone or a person can be looked at for free, and no stone can be touched" {
  session = night_five()
  for (line, reply) in [
    (
      "inventory",
      "Lantern, one. Ice saw, one. Punch, 3 cups. Notebook, this. Ulterior motives,\nnone.",
    ),
    (
      "x Gerald",
      "Gerald (Mei's), in E1. It is the only stone that she could name without a\ndichotomous key.",
    ),
    (
      "look at Odile",
      "Odile, professor emerita, now at C4. Has buried three theories and two\nhusbands, and misses the theories.",
    ),
    ("push Gerald", "Touching a stone is forbidden. Somewhere in the dark, Tully's head comes up."),
    ("xyzzy", "Not a recognized field procedure. HELP lists them."),
  ] {
    expect_told(session, line, reply)
  }
}
