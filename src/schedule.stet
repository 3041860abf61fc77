// Fits work into what's left of the night, with the walks and the trips to the urn that it needs.
import ./clock { Turn }
import ./deeds { Deed }
import ./game { flask_size }
import ./ice { Ice }
import ./lake { Square, urn_square }

// You, at some point in a plan.
pub data Worker { square: Square, now: Turn, flask: Int }

pub data Step { deed: Deed, fills_first: Bool }

// A way to do all of these deeds by sunrise, if there is one. It keeps to their order, and puts off
// filling the flask, as far as it can.
pub fn Worker.schedule(self, deeds: [Deed], ice: Ice) -> List<Step>? {
  if deeds.is_empty() { return [] }

  for at, deed in deeds {
    for fills_first in [false, true] {
      ready = (if fills_first { @after_filling() } else { some(self) }) else continue
      done = ready.after(deed, ice) else continue
      rest = done.schedule(deeds[..at] + deeds[at + 1..], ice) else continue
      return [Step { deed, fills_first }][..] + rest
    }
  }

  none
}

fn Worker.after_filling(self) -> Worker? {
  if @flask == flask_size { return none }
  now = try Turn.of(@now + @square.steps_to(urn_square) + 1)
  Worker { square: urn_square, now, flask: flask_size }
}

fn Worker.after(self, deed: Deed, ice: Ice) -> Worker? {
  cups = if deed is :pour(_) { 1 } else { 0 }
  if cups > @flask or deed.obstacle_from(@square, ice, @now) is not none { return none }

  stint = deed.stint(@square, @now)
  Worker { square: stint.site, now: stint.ends_at, flask: @flask - cups }
}

test "a freeze goes first, if it wouldn't otherwise hold by sunrise" {
  (pour, freeze) = (Deed.pour(:a1), Deed.freeze(lake.Seam { near: :a1, far: :b1 }))
  worker = Worker { square: :a1, now: 56, flask: 1 }
  expect worker.schedule([pour, freeze], Ice {})?.first()?.deed == pour
  expect Worker { ..worker, now: 57 }.schedule([pour, freeze], Ice {})?.first()?.deed == freeze
  expect Worker { ..worker, now: 58 }.schedule([pour, freeze], Ice {}) is none
}

test "the flask is topped up early, if there's no time to come back" {
  pours = [Deed.pour(:c2), :pour(:c2)]
  worker = Worker { square: urn_square, now: 51, flask: 1 }
  expect worker.schedule(pours, Ice {})?.first()?.fills_first == false
  expect Worker { ..worker, now: 55 }.schedule(pours, Ice {})?.first()?.fills_first == true
  expect Worker { ..worker, now: 56 }.schedule(pours, Ice {}) is none
}
