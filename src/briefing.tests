// What HELP and RULES say.
import ./player { night_five, unwrapped }

test "HELP has a row for each kind of command, and says what takes no time" {
  var session = night_five()
  help = session.answer("help").lines
  expect help[..2] == [
    "north, s, go B2       Walk, at 10 minutes a square. GO also takes a landmark.",
    "find Mei              Follow someone's lantern until I catch up.",
  ]
  expect help.last_items(4) == [
    "rules, help, quit     How stones sail, this page, and the way out.",
    "",
    "If a job is somewhere else, I walk there first. Looking, reading my notes and",
    "thinking take no time at all.",
  ]
}

test "HELP covers WHEN" {
  var session = night_five()
  expect unwrapped(session.answer("help")).contains("when talk to Mei When I'd be done")
}

test "RULES has seven findings, from sheets to lookouts" {
  var session = night_five()
  rules = session.answer("rules").lines
  expect rules.filter(line => not line.starts_with(" ")) == [
    "Summary of findings, 1948 to date:",
    "1. Squares joined by frozen seams are one sheet. All the stones in a sheet",
    "2. THE RUN. At sunrise each sheet runs downwind, one square for each square of",
    "3. THE SWERVE. Then the wind veers, and each sheet swerves two squares to its",
    "4. Thin ice rides over thin ice, so nothing collides, and there's lake to",
    "5. THE DANCE. The closest two stones pair off, then the closest two of the",
    "6. Gusts, frosts and Lucian change the ice, but never quietly. Lucian gives up",
    "7. LOOKOUTS. Anyone who has confided, except Lucian, will walk to a post and",
  ]
}
