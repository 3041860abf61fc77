// What LOOK and PEOPLE show.
import ./player { last_reply }

test "PEOPLE and LOOK say where everyone is" {
  expect last_reply(["wait 100", "people"]).contains("Gus, cook E2 Dumpling, E1")
  expect last_reply(["look"]).contains("Gus is here, whisking")
}

test "a look tells slush from firm ice" {
  expect last_reply(["freeze west", "wait", "look"]).contains("west slush until 20:30.")
  expect last_reply(["freeze west", "wait 20", "look"]).contains("west frozen.")
}

test "in the dark you can neither see the seams nor read the mast" {
  expect last_reply(["douse", "look"])
    .starts_with("C4, the Landing. Too dark to make out the ice. Gus")
  expect not last_reply(["douse", "east"]).contains("Seams")
  expect last_reply(["douse", "read mast"]) == "Not in the dark. I should LIGHT the lantern."
}
