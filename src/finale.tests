// What's printed at sunrise, and that it agrees with a plain model.
import ./clock { sunrise }
import ./fixtures { plain_night, seam }
import ./orders { Order }
import ./player { charted, drawn_night, last_reply, typed, unwrapped }
import ./session { Session }
import ./sunrise_model { model_couples, model_courses, model_gap, model_stones }
import ./weather { Snap }

test "sunrise reports each sheet's track, and who is happy" {
  ending = last_reply(["sleep"])
  expect ending.contains("Tenure and Exhibit A observed to proceed 2 squares east, all of a piece.")
  expect ending.contains("Tenure and Exhibit A: 2 squares south")
  expect ending.contains("ODILE AND TULLY (10.0 m apart) Odile throws her walking stick")
  expect ending.ends_with("Happy couples: 4 of 4.")
}

test "work on the ice changes who dances with whom" {
  // Gerald stops next to Tenure, but the tie goes to Tully.
  ending = last_reply(["pour a3", "pour a3", "sleep"])
  expect ending.contains("Gerald: no swerve!")
  expect ending.contains("ODILE AND TULLY")

  // Now Gerald has a sheet of two, and runs into the very square where Tenure stops.
  upset = last_reply(["pour a3", "pour a3", "freeze a3 b3", "sleep"])
  expect upset.contains("ODILE AND MEI (side by side) It turns into a thesis defense.")
  expect upset.contains("(Odile keeps looking at Tully, and Mei keeps looking at Lucian.)")
  expect upset.ends_with("Happy couples: 2 of 4.")
}

fn expect_true_sunrise(page: Page, game: Game) {
  wind = game.night.weather.wind_at(sunrise)
  (ahead, aside) = model_courses(wind)
  stones = model_stones(game.night.stones, game.survey.actual, wind)
  expect charted(page) == Map.of(stones, stone => (stone.owner.initial(), (stone.x, stone.y)))

  whole = unwrapped(page).lower_ascii()
  text = whole.cut_text("06:00 sunrise. ").1 else panic("no sunrise")
  expect text.starts_with("wind from the {wind.name}.")
  for stone in stones {
    crew = stones.filter(other => other.sheet == stone.sheet)
    names = listed(crew.map(other => other.owner.stone.lower_ascii()))

    // A sheet's run is the first number after its stones' names.
    departure = text.cut_text(names).1 else panic("{names} never set off")
    run = departure[(departure.bytes.find_where(byte => byte.is_digit()) else 0)..]
    expect run.starts_with("{stone.run.with_noun("square", "squares")} {ahead.name}")

    swerve = "{stone.swerve.with_noun("square", "squares")} {aside.name}"
    expect text.contains("- {names}: {if stone.swerve == 0 { "no swerve" } else { swerve }}")
  }

  couples = model_couples(stones)
  headings = couples.map(((gap, first, second)) => {
    "{first.title.upper_ascii()} AND {second.title.upper_ascii()} ({model_gap(gap)})"
  })

  expect page.lines.filter(line => line.ends_with("apart)") or line.ends_with("side)")) == headings
  happy = couples.count(((_, first, second)) => game.night.hopes.partner(first) == second)
  expect text.ends_with("happy couples: {happy} of 4.")
}

test "sunrise follows a crack that you never went to see" {
  var night = plain_night()
  night.weather.snaps.push(Snap { at: 2, seam: seam(:a1, :b1), kind: :gust })
  var session = Session(night)
  page = session.answer("sleep")
  expect session.game.survey.noted == night.dusk_ice
  expect unwrapped(page).contains("Tenure observed to proceed 1 square east.")
  expect_true_sunrise(page, session.game)
}

test "the printed tracks, chart and couples follow from the ice as it is" (
  seed: Int,
  orders: List<Order>,
) {
  var session = Session(drawn_night(seed))
  for line in orders.map(typed) + ["sleep"] {
    page = session.answer(line)
    if session.is_over() {
      expect_true_sunrise(page, session.game)
      return
    }
  }

  panic("sleep ends the night")
}
