// Searches for work on the ice that would make the most couples happy.
import ./cast { Stones }
import ./dance { Couple, outcome }
import ./deeds { Deed }
import ./ice { Ice }
import ./lake { Direction, Square, all_seams }

pub data Goal { stones: Stones, wind: Direction, couples: List<Couple> }
pub data Plan { deeds: List<Deed>, happy_couples: Int }

pub fn Goal.happy_couples(self, ice: Ice) -> Int {
  pairing = outcome(@stones, ice, @wind)
  @couples.count(couple => pairing.partner(couple.first) == couple.second)
}

// One deed for each seam and for each square.
pub fn possible_deeds(ice: Ice) -> List<Deed> {
  all_seams.map(seam => if ice.is_open(seam) { Deed.freeze(seam) } else { Deed.saw(seam) })
    + Square.all.map(square => Deed.pour(square))
}

// The best plan of at most `max_deeds` of the choices that there's time for. Among equals it has
// the fewest deeds, and then the earliest choices.
pub fn best_plan(
  goal: Goal,
  ice: Ice,
  choices: [Deed],
  max_deeds: Int,
  has_time_for: fn([Deed]) -> Bool,
) -> Plan {
  var best = Plan { deeds: [], happy_couples: goal.happy_couples(ice) }, chosen = List<Deed>()
  for size in 1..=max_deeds {
    improve(edit best, edit chosen, goal, ice, choices, size, has_time_for)
  }

  best
}

// Tries each way to add `more` deeds to those chosen. Their order makes no difference to the ice.
fn improve(
  edit best: Plan,
  edit chosen: List<Deed>,
  goal: Goal,
  ice: Ice,
  choices: [Deed],
  more: Int,
  has_time_for: fn([Deed]) -> Bool,
) {
  if more == 0 {
    happy_couples = goal.happy_couples(ice)
    if happy_couples > best.happy_couples and has_time_for(chosen) {
      best = Plan { deeds: chosen, happy_couples }
    }

    return
  }

  for at, deed in choices {
    if best.happy_couples == goal.couples.size { return }
    if deed.obstacle(ice, 0) is not none { continue }

    var reworked = ice
    deed.apply(edit reworked, 0)
    chosen.push(deed)

    // The same deed is offered again, since a square can take a second cup.
    improve(edit best, edit chosen, goal, reworked, choices[at..], more - 1, has_time_for)
    _ = chosen.pop()
  }
}
