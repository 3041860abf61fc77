import ./fixtures { plain_night }

test "the reserve seed has a night of its own" {
  expect first_good_night(reserve_seed, draws_per_seed) is not none
}

test "other seeds find their own nights, long before they run out of draws" {
  seed = each(1, 2, 3, -1, Int.max_value(), Int.min_value())
  expect first_good_night(seed, 1_000) is some(night) and night != deal(reserve_seed)
}

test "a night that wins itself is no puzzle" {
  expect is_winnable(plain_night()) and not is_a_puzzle(plain_night())
}

test "the rehearsal rejects a night that can't be won" {
  // Odile and Tully's stones are moved to opposite corners, and all the ice is rotten.
  var night = plain_night()
  night.stones.squares.swap(1, 7)
  night.dusk_ice.cups = [2; 20]
  expect not is_winnable(night)
}

test "sleeping through a night never pleases everyone" {
  var game = Game(deal(each(0..10)))
  game.perform(:wait(sunrise))
  expect game.dance() != game.night.hopes
}
