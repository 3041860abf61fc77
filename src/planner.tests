import ./fixtures { plain_night, seam }

test "ice that already pleases everyone needs no work" {
  night = plain_night()
  goal = Goal { stones: night.stones, wind: :west, couples: night.hopes.couples() }
  plan = best_plan(goal, night.dusk_ice, possible_deeds(night.dusk_ice), 3, _ => true)
  expect plan == Plan { deeds: [], happy_couples: 4 }
}

test "the planner can put two cups in one square, and settles for less if it must" {
  night = plain_night()
  goal = Goal {
    stones: night.stones,
    wind: :west,
    couples: [Couple { first: :odile, second: :mei }],
  }

  choices: List<Deed> = [:freeze(seam(:a3, :b3)), :pour(:a3), :pour(:c2)]
  expect best_plan(goal, night.dusk_ice, choices, 3, _ => true)
    == Plan { deeds: [:freeze(seam(:a3, :b3)), :pour(:a3), :pour(:a3)], happy_couples: 1 }
  expect best_plan(goal, night.dusk_ice, choices, 2, _ => true)
    == Plan { deeds: [], happy_couples: 0 }
}
