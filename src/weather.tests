// The wind, the mast, and that the weather keeps its times whatever I do.
import ./clock { sunrise }
import ./events { Entry, Event }
import ./fixtures { plain_night }
import ./game { Game }
import ./orders { Order }
import ./player { last_reply, play_at_random }

test "the wind veers clockwise at each of its times" {
  weather = Weather { dusk_wind: :south, veers: [10, 40] }
  expect [0, 9, 10, 39, 40, 60].map(turn => weather.wind_at(turn).name).join(" ")
    == "south south west west north north"
}

test "the wind veers twice on some nights, and three times on the others" {
  var ice = Ice {}, rng = random.new(0), counts = Set<Int>()
  ice.set_joint(Seam { near: :a1, far: :b1 }, :closed(0))
  for _ in 0..100 { counts.add(Weather.draw(edit rng, ice).veers.size) }
  expect counts == Set.of([2, 3])
}

test "the wind veers while you walk" {
  var game = Game(plain_night())
  game.perform(:wait(8))
  game.perform(:walk(:a1))
  expect game.present_wind() == :south
  expect game.entries.has(Entry { at: 10, event: :wind_veered(:south) })
}

test "the wind is given as it is, and the mast tells only of what's still to come" {
  later = last_reply(["read mast", "wait 90"])
  expect later.contains("21:40 Wind veered. Now from the south.")
  expect later.ends_with("[22:00 | C2 | wind from the south | 3 cups of punch | lantern lit]")
  expect last_reply(["wait 100", "read mast"]).contains(
    "The wind will veer at 03:30, and at sunrise will be from the west. So the stones will run east, and then swerve south."
  )
  expect last_reply(["wait 450", "read mast"]).contains("The wind will hold, and at sunrise")
}

fn times_of(game: Game, is_wanted: fn(Event) -> Bool) -> List<Turn> {
  game.entries.filter(entry => is_wanted(entry.event)).map(entry => entry.at)
}

test "whatever you do, every veer, gust, frost and sortie comes at its time" (
  seed: Int,
  orders: List<Order>,
) {
  var game = play_at_random(seed, orders)
  game.perform(:wait(sunrise)) catch :night_is_over {}
  night = game.night
  expect times_of(game, event => event is :wind_veered(_)) == night.weather.veers
  expect times_of(game, event => event == :rival(:set_out)) == night.sorties

  // Each sortie ends one way or the other, by 04:10.
  endings = times_of(game, event => event is :rival(:caught(_) | :finished(_)))
  expect endings.size == 3 and endings[2] <= 49

  // In each turn the weather comes first, and then the work that's entered at that time.
  var ice = copy night.dusk_ice, noises = List<Entry>()
  for turn in 0..=sunrise {
    for snap in night.weather.snaps.filter(snap => snap.at == turn) {
      joint: Joint = if snap.kind == :gust { :open } else { :closed(turn) }
      if (joint is :open) == (ice.joint(snap.seam) is :open) { continue }
      ice.set_joint(snap.seam, joint)
      noises.push(Entry { at: turn, event: :heard_snap(snap.kind, snap.seam.near) })
    }

    for entry in game.entries.filter(entry => entry.at == turn) {
      match entry.event {
        :rival(:finished(errand)) => ice.set_joint(errand.seam, errand.joint)
        :worked(:saw(cut)) => ice.set_joint(cut, :open)
        :worked(:freeze(packed)) => ice.set_joint(packed, :closed(turn + 3))
        :worked(:pour(square)) => ice.cups[Int(square)] += 1
        else => {}
      }
    }
  }

  expect game.survey.actual == ice
  expect game.entries.filter(entry => entry.event is :heard_snap(_, _)) == noises
}
