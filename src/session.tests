import ./fixtures { plain_night }
import ./page { page_width }
import ./player { drawn_night, entries_on, last_reply, night_five, playing, typed, unwrapped }

test "the map shows the stones, the frozen seams and you" {
  var session = Session(plain_night())
  lines = session.answer("map").lines
  expect lines[1] == "1   [ O   ]===[ T   ]   [     ]   [     ]   [ G   ]"
  expect lines[7] == "4   [ L   ]   [     ]   [@    ]===[ K   ]===[ Y   ]"
}

test "reading, mistakes and refusals cost nothing" {
  var session = Session(plain_night())
  line = each(
    "look",
    "map",
    "people",
    "notes",
    "forecast",
    "suppose pour a1",
    "hint",
    "x gus",
    "x gerald",
    "inventory",
    "rules",
    "help",
    "",
    "frobnicate",
    "south",
    "go c4",
    "push gerald",
    "watch lucian",
  )
  _ = session.answer(line)
  expect session.game == Game(plain_night())
}

test "the map shows slush and punch" {
  var session = playing(plain_night(), ["pour", "freeze west"])
  expect session.answer("map").lines[7] == "4   [ L   ]   [     ]~~~[@ *  ]===[ K   ]===[ Y   ]"
}

test "sunrise reports each sheet's track, and who is happy" {
  ending = last_reply(["sleep"])
  expect ending.contains("Tenure and Exhibit A observed to proceed 2 squares east, all of a piece.")
  expect ending.contains("Tenure and Exhibit A: 2 squares south")
  expect ending.contains("ODILE AND TULLY (10.0 m apart) Odile throws her walking stick")
  expect ending.ends_with("Happy couples: 4 of 4.")
}

test "work on the ice changes who dances with whom" {
  // Gerald stops next to Tenure, but the tie goes to Tully.
  ending = last_reply(["pour a3", "pour a3", "sleep"])
  expect ending.contains("Gerald: no swerve!")
  expect ending.contains("ODILE AND TULLY")

  // Now Gerald has a sheet of two, and runs into the very square where Tenure stops.
  upset = last_reply(["pour a3", "pour a3", "freeze a3 b3", "sleep"])
  expect upset.contains("ODILE AND MEI (side by side) It turns into a thesis defense.")
  expect upset.contains("(Odile keeps looking at Tully, and Mei keeps looking at Lucian.)")
  expect upset.ends_with("Happy couples: 2 of 4.")
}

test "the roster says where everyone is" {
  expect last_reply(["wait 100", "people"]).contains("Gus, cook E2 Dumpling, E1")
  expect last_reply(["look"]).contains("Gus is here, whisking")
}

test "the forecast goes by the present wind until you read the mast" {
  expect last_reply(["forecast"]).contains("2 west, 2 north O (A1), T (B1)")
  expect last_reply(["read mast"])
    .contains("veer at 21:40 and 03:30, and at sunrise will be from the west")
  expect last_reply(["read mast", "forecast"]).contains("2 east, 2 south O (A1), T (B1)")
}

test "the forecast judges only the couples whose hopes you know" {
  expect last_reply(["forecast"]).contains("Odile and Tully 10.0 m apart hopes unknown")
  expect last_reply(["forecast"]).contains("Kwame and me 10.0 m apart as hoped")
  expect last_reply(["offer gus", "notes"]).contains("Gus Juno Juno Gus, presumably Mei no data")

  supposed =
    last_reply(["offer gus", "offer mei", "read", "suppose pour a3, pour a3, freeze a3-b3"])
  expect supposed.contains("Odile and Mei side by side no: wanted M+L and O+T")
  expect last_reply(["suppose saw c1-c2"]).starts_with("Can't saw C1-C2.")
}

const vocabulary: List<Text> = "saw freeze pour suppose go talk offer post dismiss wait watch douse light fill read hint look n e a1 b1 b2 mei me lucian gerald 20 -".words()
  .map(word => Text(word))

test "no line breaks the game, or runs off the page" (lines: List<List<u8>>, noise: Text) {
  var session = Session(plain_night())
  _ = session.answer(noise)
  for picks in lines {
    line = picks.first_items(4).map(pick => vocabulary[Int(pick) % vocabulary.size]).join(" ")
    expect session.answer(line).lines.all(row => row.size <= page_width)
  }
}

test "in the dark you can neither see the seams nor read the mast" {
  expect last_reply(["douse", "look"])
    .starts_with("C4, the Landing. Too dark to make out the ice. Gus")
  expect not last_reply(["douse", "east"]).contains("Seams")
  expect last_reply(["douse", "read mast"]) == "Not in the dark. I should LIGHT the lantern."
}

test "a look tells slush from firm ice" {
  expect last_reply(["freeze west", "wait", "look"]).contains("west slush until 20:30.")
  expect last_reply(["freeze west", "wait 20", "look"]).contains("west frozen.")
}

test "once the work is done, the hint is to keep watch, and that wins in time" {
  var session = night_five([
    "offer Odile punch",
    "offer Juno punch",
    "read mast",
    "freeze C2-C3",
    "pour C2",
    "freeze B2-C2",
    "saw D2-D3",
    "freeze D1-D2",
    "saw A1-A2",
  ])

  expect session.answer("hint").lines
    == ["As things stand, everyone will be happy. I should keep an ear on the ice.", "Try: watch"]
  expect entries_on(session.answer("watch"))
    == ["22:50 Kept watch.", "23:10 The noise at E2 has stopped. A smug cough."]

  for (line, ends_at) in [
    ("go E2", "23:50"),
    ("watch", "00:00"),
    ("watch", "00:40"),
    ("watch", "01:10"),
    ("go C2", "01:30"),
    ("freeze C2-C3", "01:40"),
    ("go E3", "02:10"),
    ("saw E2-E3", "02:30"),
    ("watch", "03:00"),
    ("watch", "03:30"),
    ("go C2", "04:00"),
    ("freeze C2-C3", "04:10"),
    ("watch", "05:00"),
  ] {
    expect unwrapped(session.answer(line)).contains("[{ends_at} |")
  }

  expect unwrapped(session.answer("watch")).ends_with("Happy couples: 4 of 4.")
}

test "every entry is printed, however long you sleep" (seed: Int, orders: List<Order>) {
  var session = Session(drawn_night(seed)), times = List<Text>()
  for line in orders.map(typed) + ["sleep"] {
    for entry in entries_on(session.answer(line)) { times.push(entry[..5]) }
  }

  expect times == session.game.entries.map(entry => time_of(entry.at))
}
