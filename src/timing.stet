// When an order would be done, as far as that can be told without giving anything away.
part of game

// Where and when an order ends.
pub data Ending { square: Square, at: Turn }

// Fails just as the order would. Returns none if there's no telling.
pub fn Game.ending_of(self, order: Order) -> Ending? {
  if @refusal(order) is some(refusal) { fail refusal }
  match order {
    // A rehearsal would drop the work if its seam had changed, and so show ice that you haven't
    // seen.
    :work(deed) => {
      site = deed.worksite(@square)
      Ending { square: site, at: @now + @square.steps_to(site) + deed.turns() }
    }
    // A rehearsal would stop for the next veer, which is for the mast to tell.
    :watch => none
    else => rehearsed(self, order)
  }
}

fn rehearsed(take game: Game, order: Order) -> Ending {
  game.perform(order)
  Ending { square: game.square, at: game.now }
}
