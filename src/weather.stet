// The night's weather, which is settled at dusk and doesn't depend on anything that people do.
import random { Rng }
import ./clock { Turn }
import ./lake { Direction }

// A wind is named for where it blows from. It veers a quarter turn at each of `veers`.
pub data Weather { dusk_wind: Direction, veers: List<Turn> }

pub fn Weather.draw(edit rng: Rng) -> Weather {
  var veers: List<Turn> = [rng.between(8, 18), rng.between(40, 50)]
  if rng.chance(0.5) { veers.insert(1, rng.between(24, 34)) }
  Weather { dusk_wind: Direction.all[rng.below(4)], veers }
}

pub fn Weather.wind_at(self, now: Turn) -> Direction {
  var wind = @dusk_wind
  for turn in @veers {
    if turn <= now { wind = wind.veered() }
  }

  wind
}

test "the wind veers clockwise at each of its times" {
  weather = Weather { dusk_wind: :south, veers: [10, 40] }
  expect [0, 9, 10, 39, 40, 60].map(turn => weather.wind_at(turn).name).join(" ")
    == "south south west west north north"
}
