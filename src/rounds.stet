// The rounds that colleagues make, which depend on nothing but the time.
import random { Rng }
import ./cast { Person }
import ./clock { Turn }
import ./lake { Square, mast_square, urn_square }

// Someone stays at each stop for `linger` turns, walks to the next, and at last starts again.
pub data Round { stops: [Square; 3], linger: Linger }
pub type Linger = Int where 3 <= it <= 6

// Where each person's job takes them.
table workplace(person: Person) -> Square {
  :odile  => :b1
  :tully  => :e3
  :gus    => :d4
  :juno   => mast_square
  :mei    => :a3
  :lucian => :a4
  :kwame  => :e2
  :you    => :b4
}

// Everyone visits their workplace, their stone and the urn, in some order.
pub fn Round.draw(edit rng: Rng, person: Person, stone: Square) -> Round {
  var stops = [workplace(person), stone, urn_square]
  rng.shuffle(edit stops)
  Round { stops, linger: rng.between(3, 6) }
}

pub fn Round.square_at(self, now: Turn) -> Square {
  var stop = 0, square = @stops[0], stayed = 0
  for _ in 0..now {
    if square == @stops[stop] {
      stayed += 1
      if stayed < @linger { continue }
      stop = (stop + 1) % @stops.size
      stayed = 0
    }

    square = square.step_toward(@stops[stop])
  }

  square
}
