// Nights, hopes and other values that are laid out by hand, for tests that need to know where
// everything is.
import ./cast { Person, Stones, cast_size, colleagues }
import ./dance { Finish, Pairing, outcome, pair_off }
import ./deeds { Deed }
import ./game { Game }
import ./ice { Ice }
import ./lake { Seam, Square, all_seams }
import ./night { Night }
import ./rounds { Round }
import ./sailing { Offset, Point }
import ./weather { Snap, Weather }

pub fn seam(near: Square, far: Square) -> Seam { Seam { near, far } }

pub const all_deeds: List<Deed> = all_seams.flat_map(seam => [Deed.saw(seam), Deed.freeze(seam)])
  + Square.all.map(square => Deed.pour(square))

// The wind ends in the west, and everyone hopes for what the ice would bring about if left alone:
// Odile and Tully, Gus and Juno, Mei and Lucian, Kwame and you.
//
//        A   B   C   D   E
//    1   O===T   .   .   G
//    2   .   .   .   .   J
//    3   M   .   .   .   .
//    4   L   .   .===K===Y
pub fn plain_night() -> Night {
  var dusk_ice = Ice {}
  for frozen in [seam(:a1, :b1), seam(:c4, :d4), seam(:d4, :e4)] {
    dusk_ice.set_joint(frozen, :closed(0))
  }

  stones = Stones { squares: [:a1, :b1, :e1, :e2, :a3, :a4, :d4, :e4] }

  // Gus fetches things from the urn, and visits Juno. Everyone else stays by their stone.
  var rounds =
    Map.of(colleagues, person => (person, Round { stops: [stones.of(person); 3], linger: 3 }))
  rounds[:gus] = Round { stops: [:c4, :e2, :e1], linger: 6 }

  Night {
    stones,
    rounds,
    dusk_ice,
    weather: Weather { dusk_wind: :east, veers: [10, 45] },
    hopes: outcome(stones, dusk_ice, :west),
  }
}

// The plain night, but that a gust opens A1-B1 at 20:20.
pub fn gusty_night() -> Night {
  var night = plain_night()
  night.weather.snaps.push(Snap { at: 2, seam: seam(:a1, :b1), kind: :gust })
  night
}

// Stones along one line, in the order of the roster.
pub fn in_a_row(xs: [Offset; cast_size]) -> Finish {
  var points = [Point { x: 0, y: 0 }; cast_size]
  for owner, x in xs { points[owner].x = x }
  Finish { points }
}

// Hopes in which these two are a couple, and the rest pair off in the order of the roster.
pub fn hopes_joining(one: Person, other: Person) -> Pairing {
  var xs: [Offset; cast_size] = [0; cast_size]
  for person in [one, other] { xs[Int(person)] = 1 }
  pair_off(in_a_row(xs))
}

pub fn happy_couples(game: Game) -> Int { game.dance().couples_shared_with(game.night.hopes) }
