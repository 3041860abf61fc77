import ./clock { time_of }
import ./player { drawn_night, entries_on, expect_told, night_five, typed, unwrapped }
import ./session { Session }

const no_time = "That would take no time."
const until_sunrise = "That would take until sunrise."
const no_telling = "There's no telling. That would depend on the weather."

test "WHEN counts the walk and the job" {
  var session = night_five()
  for (line, reply) in [
    ("when go A1", "That would take 50 minutes, and leave me at A1 at 20:50."),
    ("when north", "That would take 10 minutes, and leave me at C3 at 20:10."),
    ("when read mast", "That would take 30 minutes, and leave me at C2 at 20:30."),
    ("when saw A1-B1", "That would take 60 minutes, and leave me at B1 at 21:00."),
    ("when freeze east", "That would take 10 minutes, and leave me at C4 at 20:10."),
    ("when pour B2", "That would take 40 minutes, and leave me at B2 at 20:40."),
    ("when offer Mei punch", "That would take 10 minutes, and leave me at C4 at 20:10."),
    ("when pour", "That would take 10 minutes, and leave me at C4 at 20:10."),
    ("when douse", no_time),
  ] {
    expect_told(session, line, reply)
  }

  expect unwrapped(session.answer("saw A1-B1")).contains("[21:00 | B1 |")
}

test "WHEN counts a chase" {
  var session = night_five(["read mast"])
  for (line, reply) in [
    ("when talk to Odile", "That would take 30 minutes, and leave me at C4 at 21:00."),
    ("when talk to Juno", "That would take 50 minutes, and leave me at C2 at 21:20."),
    ("when find Gus", "That would take 30 minutes, and leave me at D4 at 21:00."),
    ("When offer Tully some punch", "That would take 50 minutes, and leave me at E4 at 21:20."),
  ] {
    expect_told(session, line, reply)
  }

  expect unwrapped(session.answer("talk to Juno")).contains("[21:20 | C2 |")
}

test "WHEN neither posts nor dismisses a lookout" {
  var session = night_five(["offer Mei punch"])
  expect_told(
    session,
    "when post Mei at A1",
    "That would take 10 minutes, and leave me at C4 at 20:20.",
  )
  _ = session.answer("post Mei at A1")
  expect_told(session, "when find Mei", "That would take 50 minutes, and leave me at A1 at 21:10.")
  expect_told(session, "when dismiss Mei", no_time)
  _ = session.answer("find Mei")
  expect_told(session, "when fill", "That would take 60 minutes, and leave me at C4 at 22:10.")
}

test "a mistake or a refusal after WHEN gets its own reply" {
  var session = night_five()
  for (line, reply) in [
    ("when fill", "The flask is full."),
    ("when go C4", "Already there."),
    ("when saw north", "By my survey that seam is open water, which saws badly."),
    ("when talk to me", "I am right here, and have nothing to declare."),
    ("when post Mei at B2", "Only someone who has confided would stand in the cold for me."),
    ("when south", "The survey grid ends there, and so does the ice."),
    ("when dance", "Not a recognized field procedure. HELP lists them."),
    ("when wait 2300", "For how long? Give a number of minutes, as in WAIT 30."),
    (
      "when pour punch on the floor",
      "Pour where? Give a direction or a square such as B2. POUR alone means here.",
    ),
  ] {
    expect_told(session, line, reply)
  }

  _ = session.answer("douse")
  expect_told(session, "when read mast", "Not in the dark. I should LIGHT the lantern.")
  expect_told(session, "when light", no_time)
}

test "WHEN takes only an order" {
  session = night_five()
  for line in [
    "when",
    "when map",
    "when hint",
    "when suppose pour B2",
    "when when north",
    "when quit",
  ] {
    expect_told(session, line, "When what? Give an order, as in WHEN TALK TO MEI.")
  }
}

test "WHEN says until sunrise of an order that sunrise ends or cuts short" {
  var session = night_five()
  for (line, reply) in [
    ("when wait", "That would take 10 minutes, and leave me at C4 at 20:10."),
    ("when wait 25", "That would take 30 minutes, and leave me at C4 at 20:30."),
    ("when wait 590", "That would take 590 minutes, and leave me at C4 at 05:50."),
    ("when wait 591", until_sunrise),
    ("when sleep", until_sunrise),
  ] {
    expect_told(session, line, reply)
  }

  _ = session.answer("wait 570")
  for (line, reply) in [
    ("when go C2", "That would take 20 minutes, and leave me at C2 at 05:50."),
    ("when read mast", until_sunrise),
    ("when go A1", until_sunrise),
    ("when pour C2", until_sunrise),
    ("when freeze north", "That would take 10 minutes, and leave me at C4 at 05:40."),
    ("when freeze C2-C3", "There isn't time for that before sunrise."),
  ] {
    expect_told(session, line, reply)
  }
}

test "WHEN doesn't say which seam has cracked, or is about to" {
  // The gust comes from D2 at 21:50.
  for (wait, reply) in [
    ("wait 100", "That would take 50 minutes, and leave me at D2 at 22:30."),
    ("wait 110", "That would take 50 minutes, and leave me at D2 at 22:40."),
  ] {
    var session = night_five([wait])
    expect_told(session, "when saw D2-E2", reply)
    expect unwrapped(session.answer("saw D2-E2")).contains("Thought again.")
  }
}

test "WHEN doesn't say when the wind will veer, until I've read the mast" {
  var session = night_five()
  expect_told(session, "when watch", no_telling)
  _ = session.answer("read mast")
  expect_told(session, "when watch", "That would take 80 minutes, and leave me at C2 at 21:50.")
}

test "WHEN doesn't say when the frost will come, even once I've read the mast" {
  // It comes at 01:40, and Lucian sets out at 02:10.
  var session = night_five(["read mast", "wait 290"])
  expect_told(session, "when watch", no_telling)
  _ = session.answer("wait 20")
  expect_told(session, "when watch", "That would take 30 minutes, and leave me at C2 at 02:10.")
}

test "WHEN times a watch if no weather could end it sooner" {
  expect_told(
    night_five(["offer Mei", "post Mei at A1"]),
    "when watch",
    "That would take 40 minutes, and leave me at C4 at 21:00.",
  )
  expect_told(
    night_five(["wait 110", "saw D2-E2"]),
    "when watch",
    "That would take 100 minutes, and leave me at D2 at 00:00.",
  )
  for (wait, reply) in [
    ("wait 110", "That would take 40 minutes, and leave me at C4 at 22:30."),
    ("wait 460", "That would take 80 minutes, and leave me at C4 at 05:00."),
    ("wait 540", until_sunrise),
  ] {
    expect_told(night_five([wait]), "when watch", reply)
  }
}

// What WHEN should have said of this line, going by the page that it gets when it's typed alone.
fn told_by_doing(take session: Session, line: Str) -> Text {
  began = session.game.now
  page = session.answer(line)
  if entries_on(page).is_empty() { return unwrapped(page) }
  if session.is_over() { return until_sunrise }

  // Work that's dropped, because the seam turns out to have changed, is still counted.
  is_dropped = unwrapped(page).contains("Thought again. By my survey")
  ended =
    session.game.now + (if not is_dropped { 0 } else if line.starts_with("saw") { 2 } else { 1 })
  if ended == 60 { return until_sunrise }
  if ended == began { return no_time }
  warning = if unwrapped(page).contains("Gave up following") { ", still behind" } else { "" }
  "That would take {10 * (ended - began)} minutes, and leave me at {session.game.square.label()} at {time_of(ended)}{warning}."
}

test "WHEN tells what then happens, and the night goes on as if I hadn't asked" (
  seed: Int,
  start: Turn,
  orders: List<Order>,
) {
  var asker = Session(drawn_night(seed)), other = copy asker
  for line in ["wait {start * 10}"][..] + orders.map(typed) {
    if asker.is_over() { return }
    for asked in [line, "talk to lucian", "watch"] {
      told = unwrapped(asker.answer("when {asked}"))
      if asked != "watch" or told != no_telling {
        expect (asked, told) == (asked, told_by_doing(other, asked))
      }
    }

    expect asker.answer(line) == other.answer(line) and asker == other
  }
}

test "at every turn of a night, a watch that WHEN has timed ends just then" (
  seed: Int,
  reads_mast: Bool,
) {
  var session = Session(drawn_night(seed))
  if reads_mast { _ = session.answer("read mast") }
  while not session.is_over() {
    told = unwrapped(session.answer("when watch"))
    if told == no_telling {
      // The last veer is by 04:20, and the last frost by 02:00.
      expect session.game.now < (if reads_mast { 36 } else { 50 })
    } else {
      expect told == told_by_doing(session, "watch")
    }

    _ = session.answer("wait")
  }
}
