import ./dance { outcome }
import ./fixtures { all_deeds, happy_couples, plain_night }
import ./player { drawn_night }

test "the reserve seed has a night of its own" {
  expect first_good_night(reserve_seed, draws_per_seed) is not none
}

test "an ordinary seed finds a night of its own, long before it runs out of draws" {
  seed = each(1, 2, 3, -1, Int.max_value(), Int.min_value())
  expect first_good_night(seed, 1_000) is some(night) and night != deal(reserve_seed)
}

test "a night that wins itself is no puzzle" {
  expect is_winnable(plain_night()) and not is_a_puzzle(plain_night())
}

test "the rehearsal rejects a night that can't be won" {
  // Odile and Tully's stones are moved to opposite corners, and all the ice is rotten.
  var night = plain_night()
  night.stones.squares.swap(1, 7)
  night.dusk_ice.cups = [2; 20]
  expect not is_winnable(night)
}

test "sleeping through a night never pleases everyone" {
  var game = Game(deal(each(0..10)))
  game.perform(:wait(sunrise))
  expect game.dance() != game.night.hopes
}

test "a dealt night pleases one couple at most if left alone, and two pieces of work aren't enough" {
  night = deal(each(0..10))
  var weathered = Game(Night { ..night, sorties: [] })
  weathered.perform(:wait(sunrise))
  expect happy_couples(weathered) <= 1

  for at, first in all_deeds {
    for second in all_deeds[at..] {
      var ice = copy weathered.survey.actual
      for deed in [first, second] {
        if deed.obstacle(ice, 0) is none { deed.apply(edit ice, 0) }
      }

      expect outcome(night.stones, ice, weathered.present_wind()) != night.hopes
    }
  }
}

test "a night that pleases two couples if left alone is no puzzle" {
  // Two pieces of work would solve nearly all of these anyway, but not those of the last three
  // seeds.
  for seed in List.filled_by(200, at => at) + [1134, 2198, 2949] {
    var game = Game(Night { ..drawn_night(seed), sorties: [] })
    game.perform(:wait(sunrise))
    if happy_couples(game) == 2 { expect not is_a_puzzle(game.night) }
  }
}

test "a seed keeps the night that it has always had" {
  (seed, stones) = each(
    (0, "C1 A2 E3 A1 B3 B4 B2 D4"),
    (1, "D3 D4 B2 A3 A4 C1 E4 D1"),
    (2, "C3 B2 B4 C4 A4 D1 B1 C2"),
    (5, "A1 E4 C3 A2 E1 E3 A3 E2"),
    (60, "A1 C3 E1 D2 E2 A4 D4 E3"),
    (123457, "E1 B2 A2 B4 E4 D2 C4 B1"),
  )
  night = deal(seed)
  expect Person.all.map(owner => night.stones.of(owner).label()).join(" ") == stones
}
