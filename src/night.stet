// Everything about a night that's settled before it begins.
import random { Rng }
import ./cast { Person, Stones, colleagues }
import ./clock { Turn, sunrise }
import ./dance { Pairing, outcome }
import ./deeds { Deed }
import ./ice { Ice }
import ./lake { Square, all_seams }
import ./rounds { Round }
import ./weather { Weather }

pub data Night {
  stones: Stones,
  dusk_ice: Ice,
  weather: Weather,
  hopes: Pairing,
  rounds: Map<Person, Round>,  // for everyone but you
  sorties: List<Turn> = [],    // when Lucian sets out to meddle
}

pub fn Night.round_of(self, colleague: Person) -> Round {
  @rounds.get(colleague) else panic("every colleague has a round")
}

// Few enough that the ice lies in several sheets, of different sizes.
const frozen_seam_count = 12

pub fn Night.draw(edit rng: Rng) -> Night {
  var stones = Stones { squares: [:a1; 8] }
  for owner, square in rng.sample(Square.all, stones.squares.size) {
    stones.squares[owner] = square
  }

  var dusk_ice = Ice {}
  for seam in rng.sample(all_seams, frozen_seam_count) { dusk_ice.set_joint(seam, :closed(0)) }

  weather = Weather.draw(edit rng, dusk_ice)
  hopes = outcome(stones, reworked(weather.weathered(dusk_ice), edit rng), weather.wind_at(sunrise))
  rounds = Map.of(colleagues, person => (person, Round.draw(edit rng, person, stones.of(person))))

  // Each sortie is over before the next, and the last leaves time to cross the grid and undo it.
  sorties: List<Turn> = [rng.between(9, 11), rng.between(23, 25), rng.between(37, 38)]
  Night { stones, dusk_ice, weather, hopes, rounds, sorties }
}

// The ice after one deed of each kind. People hope for what this would bring about, so that their
// hopes are within reach.
fn reworked(take ice: Ice, edit rng: Rng) -> Ice {
  (firm, open) = (ice.draw_seam(edit rng, is_firm: true), ice.draw_seam(edit rng, is_firm: false))
  Deed.saw(firm).apply(edit ice, 0)
  Deed.freeze(open).apply(edit ice, 0)
  Deed.pour(Square.all[rng.below(Square.all.size)]).apply(edit ice, 0)
  ice
}

test "each stone has a square to itself" (seed: Int) {
  var rng = random.new(seed)
  expect Set.of(Night.draw(edit rng).stones.squares).size == 8
}
