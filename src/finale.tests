// These compare the printed sunrise, and its forecast, with a plain model, written from the game's
// RULES page.
import ./clock { sunrise }
import ./fixtures { plain_night, seam }
import ./ice { Ice }
import ./lake { Square, all_seams }
import ./orders { Order }
import ./player { charted, drawn_night, type_in, typed, unwrapped }
import ./session { Session }
import ./weather { Snap }

data ModelStone { owner: Person, sheet: Set<Square>, run: Int, swerve: Int, x: Int, y: Int }

// Where the stones run in a wind from this quarter, and then where they swerve.
table model_courses(wind: Direction) -> (Direction, Direction) {
  :north => (:south, :west)
  :east  => (:west, :north)
  :south => (:north, :east)
  :west  => (:east, :south)
}

fn model_sheet(ice: Ice, start: Square) -> Set<Square> {
  var sheet = Set.of([start]), size = 0
  while sheet.size > size {
    size = sheet.size
    for border in all_seams {
      if ice.joint(border) is :closed(_) and (sheet.has(border.near) or sheet.has(border.far)) {
        sheet.extend([border.near, border.far])
      }
    }
  }

  sheet
}

fn model_stones(stones: Stones, ice: Ice, wind: Direction) -> List<ModelStone> {
  (ahead, aside) = model_courses(wind)
  Person.all.map(owner => {
    start = stones.of(owner)
    sheet = model_sheet(ice, start)
    run = min(sheet.size, 4)
    swerve = max(2 - sheet.keys().sum(square => Int(ice.cups_in(square))), 0)
    x = start.column() + run * ahead.east_step + swerve * aside.east_step
    y = start.row() + run * ahead.south_step + swerve * aside.south_step
    ModelStone { owner, sheet, run, swerve, x, y }
  })
}

// Each couple after the square of its gap, closest first.
fn model_couples(stones: [ModelStone]) -> List<(Int, Person, Person)> {
  var gaps = List<(Int, Int, Int)>()
  for a, one in stones {
    for b, other in stones {
      if a < b {
        gaps.push(((one.x - other.x).pow(2) + (one.y - other.y).pow(2), a, b))
      }
    }
  }

  var couples = List<(Int, Person, Person)>(), taken = Set<Int>()
  for (gap, a, b) in gaps.sorted() {
    if taken.has(a) or taken.has(b) { continue }
    taken.extend([a, b])
    couples.push((gap, stones[a].owner, stones[b].owner))
  }

  couples
}

fn model_gap(squared: Int) -> Text {
  if squared == 0 { "side by side" } else { "{(F64(squared).sqrt() * 10.0).to_fixed(1)} m apart" }
}

fn expect_true_sunrise(page: Page, game: Game) {
  wind = game.night.weather.wind_at(sunrise)
  (ahead, aside) = model_courses(wind)
  stones = model_stones(game.night.stones, game.survey.actual, wind)
  expect charted(page) == Map.of(stones, stone => (stone.owner.initial(), (stone.x, stone.y)))

  whole = unwrapped(page).lower_ascii()
  text = whole.cut_text("06:00 sunrise. ").1 else panic("no sunrise")
  expect text.starts_with("wind from the {wind.name}.")
  for stone in stones {
    crew = stones.filter(other => other.sheet == stone.sheet)
    names = listed(crew.map(other => other.owner.stone.lower_ascii()))

    // A sheet's run is the first number after its stones' names.
    departure = text.cut_text(names).1 else panic("{names} never set off")
    run = departure[(departure.bytes.find_where(byte => byte.is_digit()) else 0)..]
    expect run.starts_with("{stone.run.with_noun("square", "squares")} {ahead.name}")

    swerve = "{stone.swerve.with_noun("square", "squares")} {aside.name}"
    expect text.contains("- {names}: {if stone.swerve == 0 { "no swerve" } else { swerve }}")
  }

  couples = model_couples(stones)
  headings = couples.map(((gap, first, second)) => {
    "{first.title.upper_ascii()} AND {second.title.upper_ascii()} ({model_gap(gap)})"
  })

  expect page.lines.filter(line => line.ends_with("apart)") or line.ends_with("side)")) == headings
  happy = couples.count(((_, first, second)) => game.night.hopes.partner(first) == second)
  expect text.ends_with("happy couples: {happy} of 4.")
}

test "sunrise follows a crack that you never went to see" {
  var night = plain_night()
  night.weather.snaps.push(Snap { at: 2, seam: seam(:a1, :b1), kind: :gust })
  var session = Session(night)
  page = session.answer("sleep")
  expect session.game.survey.noted == night.dusk_ice
  expect unwrapped(page).contains("Tenure observed to proceed 1 square east.")
  expect_true_sunrise(page, session.game)
}

test "the printed tracks, chart and couples follow from the ice as it is" (
  seed: Int,
  orders: List<Order>,
) {
  var session = Session(drawn_night(seed))
  for line in orders.map(typed) + ["sleep"] {
    page = session.answer(line)
    if session.is_over() {
      expect_true_sunrise(page, session.game)
      return
    }
  }

  panic("sleep ends the night")
}

test "a forecast with nothing in doubt prints the tracks and couples that sunrise brings" (
  seed: Int,
  cups: [Square; 2],
) {
  var session = Session(drawn_night(seed))
  for square in cups { _ = session.answer("pour {square.name}") }
  type_in(edit session, ["read mast", "douse"])
  _ = session.answer("wait {(49 - session.game.now) * 10}")  // Lucian is done by 04:10.
  _ = session.answer("light")
  while session.game.notebook().doubted.min_by(square => session.game.square.steps_to(square))
      is some(square) {
    _ = session.answer("go {square.name}")
    if session.is_over() { return }
  }

  forecast = session.answer("forecast")
  expect charted(forecast) == charted(session.answer("sleep"))

  wind = session.game.present_wind()
  (ahead, aside) = model_courses(wind)
  starts = session.game.night.stones
  stones = model_stones(starts, session.game.survey.actual, wind)
  for stone in stones {
    crew = stones
      .filter(other => other.sheet == stone.sheet)
      .map(other => "{other.owner.initial()} ({starts.of(other.owner).label()})")
    swerve = if stone.swerve == 0 { "no swerve" } else { "{stone.swerve} {aside.name}" }
    expect unwrapped(forecast).contains("{stone.run} {ahead.name}, {swerve} {crew.join(", ")} ")
  }

  for (gap, first, second) in model_couples(stones) {
    expect unwrapped(forecast).contains("{first.title} and {second.title} {model_gap(gap)}")
  }
}
