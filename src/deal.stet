// Chooses the night for a seed. Nights are drawn until one is worth playing and has been won in a
// rehearsal.
import random
import ./advice { advise }
import ./cast { Person }
import ./clock { sunrise }
import ./dance { couple_count }
import ./game { Game }
import ./night { Night }
import ./orders { Order }
import ./planner { Goal, best_plan, possible_deeds }

// The rehearsal wastes no time, so it has to win with this many turns left for a player to waste.
const spare_turns_needed = 12

const draws_per_seed = 10_000

// If none of a seed's draws would do, it gets this seed's night, which a test shows that it has.
const reserve_seed = 0

spec data Script { orders: List<Order> }

// Some orders, none of them refused, lead from dusk to a sunrise at which everyone gets the partner
// they hoped for. Twelve turns are spent in waiting, which is the two hours to spare.
spec fn can_be_won(night: Night) -> Bool {
  any script: Script { wins(night, script) }
}

spec fn wins(night: Night, script: Script) -> Bool {
  played(night, script.orders) is some(game)
    and game.now == sunrise
    and every person: Person { game.dance().partner(person) == night.hopes.partner(person) }
    and turns_waited(night, script.orders) >= 12
}

// A wait or a watch counts for the time that it takes, and any other order for nothing.
spec fn turns_waited(night: Night, orders: [Order]) -> Int {
  last = orders.last() else return 0
  earlier = orders[..orders.size - 1]
  turns = if last is :wait(_) | :watch
      and played(night, earlier) is some(begun)
      and played(night, orders) is some(ended) {
    ended.now - begun.now
  } else {
    0
  }

  turns_waited(night, earlier) + turns
}

// The game after these orders, unless one of them is refused.
spec fn played(night: Night, orders: [Order]) -> Game? {
  last = orders.last() else return Game(night)
  after(try played(night, orders[..orders.size - 1]), last)
}

// Returns none if the order is refused.
fn after(take game: Game, order: Order) -> Game? {
  game.perform(order) catch _ { return none }
  game
}

pub fn deal(seed: Int) -> Night {
  claim is_winnable(result) and can_be_won(result)

  first_good_night(seed, draws_per_seed)
    else first_good_night(reserve_seed, draws_per_seed)
    else panic("the reserve seed has a good night")
}

fn first_good_night(seed: Int, draws: Int) -> Night? {
  claim if result is some(night) { is_winnable(night) and can_be_won(night) }

  var rng = random.new(seed)
  for _ in 0..draws {
    night = Night.draw(edit rng)
    if is_a_puzzle(night) and is_winnable(night) { return night }
  }

  none
}

// Left to itself the ice would please one couple at most, and no two deeds would please them all.
fn is_a_puzzle(night: Night) -> Bool {
  ice = night.weather.weathered(night.dusk_ice)
  goal = Goal {
    stones: night.stones,
    wind: night.weather.wind_at(sunrise),
    couples: night.hopes.couples(),
  }

  goal.happy_couples(ice) <= 1
    and best_plan(goal, ice, possible_deeds(ice), 2, _ => true).happy_couples < couple_count
}

// Plays the night by the real rules, doing just what the hints say.
fn is_winnable(night: Night) -> Bool {
  claim if result { can_be_won(night) }

  var game = Game(night), spare_turns = 0
  spec var script = Script { orders: [] }
  while not game.is_over() {
    invariant identical(played(night, script.orders), some(game))
    invariant turns_waited(night, script.orders) >= spare_turns

    order = advise(game.notebook()).order() else return false
    begun = game.now
    game = after(game, order) else panic("advice is never refused")
    if order is :watch { spare_turns += game.now - begun }
    spec script = Script { orders: script.orders + [order] }
  }

  is_won = game.dance() == night.hopes and spare_turns >= spare_turns_needed
  prove if is_won { wins(night, script) }
  is_won
}
