// Everything about a night that's settled before it begins.
import random { Rng }
import ./cast { Stones }
import ./ice { Ice }
import ./lake { Square, all_seams }
import ./weather { Weather }

pub data Night { stones: Stones, dusk_ice: Ice, weather: Weather }

// Few enough that the ice lies in several sheets, of different sizes.
const frozen_seam_count = 12

pub fn Night.draw(edit rng: Rng) -> Night {
  var stones = Stones { squares: [:a1; 8] }
  for owner, square in rng.sample(Square.all, stones.squares.size) {
    stones.squares[owner] = square
  }

  var dusk_ice = Ice {}
  for seam in rng.sample(all_seams, frozen_seam_count) { dusk_ice.set_joint(seam, :closed(0)) }

  Night { stones, dusk_ice, weather: Weather.draw(edit rng) }
}

test "each stone has a square to itself" (seed: Int) {
  var rng = random.new(seed)
  expect Set.of(Night.draw(edit rng).stones.squares).size == 8
}
