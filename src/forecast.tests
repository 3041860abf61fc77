// What NOTES, FORECAST and SUPPOSE say, and that a forecast comes true.
import ./clock { sunrise }
import ./lake { Square }
import ./orders { Order }
import ./player {
  charted, drawn_night, expect_told, last_reply, night_five, play_at_random, type_in, unwrapped,
}
import ./sailing { Breakup }
import ./session { Session }
import ./sunrise_model { model_couples, model_courses, model_gap, model_stones }

test "the forecast goes by the present wind until you read the mast" {
  expect last_reply(["forecast"]).contains("2 west, 2 north O (A1), T (B1)")
  expect last_reply(["read mast"])
    .contains("veer at 21:40 and 03:30, and at sunrise will be from the west")
  expect last_reply(["read mast", "forecast"]).contains("2 east, 2 south O (A1), T (B1)")
}

test "the forecast judges only the couples whose hopes you know" {
  expect last_reply(["forecast"]).contains("Odile and Tully 10.0 m apart hopes unknown")
  expect last_reply(["forecast"]).contains("Kwame and me 10.0 m apart as hoped")
  expect last_reply(["offer gus", "notes"]).contains("Gus Juno Juno Gus, presumably Mei no data")

  supposed =
    last_reply(["offer gus", "offer mei", "read", "suppose pour a3, pour a3, freeze a3-b3"])
  expect supposed.contains("Odile and Mei side by side no: wanted M+L and O+T")
  expect last_reply(["suppose saw c1-c2"]).starts_with("Can't saw C1-C2.")
}

test "SUPPOSE refuses work that my survey shows to be pointless" {
  expect_told(
    night_five(),
    "suppose saw north",
    "Can't saw C3-C4. By my survey that seam is open water, which saws badly.",
  )
}

test "with the mast read and no noise left unexplained, the forecast comes true" (
  seed: Int,
  orders: List<Order>,
) {
  var game = play_at_random(seed, orders)
  game.perform(:set_lantern(true)) catch _ {}
  game.perform(:read_mast) catch _ {}
  game.perform(:wait(50)) catch _ {}
  while not game.is_over() and game.notebook().doubted.first() is some(square) {
    game.perform(:walk(square))
  }

  notebook = game.notebook()
  if not notebook.doubted.is_empty() or not notebook.has_read_mast { return }
  game.perform(:wait(sunrise)) catch :night_is_over {}
  expect Finish(Breakup(notebook.ice, notebook.expected_wind), notebook.stones)
    == Finish(Breakup(game.survey.actual, game.present_wind()), game.night.stones)
}

test "a forecast with nothing in doubt prints the tracks and couples that sunrise brings" (
  seed: Int,
  cups: [Square; 2],
) {
  var session = Session(drawn_night(seed))
  for square in cups { _ = session.answer("pour {square.name}") }
  type_in(edit session, ["read mast", "douse"])
  _ = session.answer("wait {(49 - session.game.now) * 10}")  // Lucian is done by 04:10.
  _ = session.answer("light")
  while session.game.notebook().doubted.min_by(square => session.game.square.steps_to(square))
      is some(square) {
    _ = session.answer("go {square.name}")
    if session.is_over() { return }
  }

  forecast = session.answer("forecast")
  expect charted(forecast) == charted(session.answer("sleep"))

  wind = session.game.present_wind()
  (ahead, aside) = model_courses(wind)
  starts = session.game.night.stones
  stones = model_stones(starts, session.game.survey.actual, wind)
  for stone in stones {
    crew = stones
      .filter(other => other.sheet == stone.sheet)
      .map(other => "{other.owner.initial()} ({starts.of(other.owner).label()})")
    swerve = if stone.swerve == 0 { "no swerve" } else { "{stone.swerve} {aside.name}" }
    expect unwrapped(forecast).contains("{stone.run} {ahead.name}, {swerve} {crew.join(", ")} ")
  }

  for (gap, first, second) in model_couples(stones) {
    expect unwrapped(forecast).contains("{first.title} and {second.title} {model_gap(gap)}")
  }
}
