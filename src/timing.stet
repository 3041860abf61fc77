// When an order would be done, as far as that can be told without giving anything away.
part of game

// Where and when an order ends, and whether that's by giving up a chase.
pub data Ending { square: Square, at: Turn, is_behind: Bool = false }

// Fails just as the order would. Returns none if there's no telling.
pub fn Game.ending_of(self, order: Order) -> Ending? {
  if @refusal(order) is some(refusal) { fail refusal }
  match order {
    // A rehearsal would drop the work if its seam had changed, and so show ice that you haven't
    // seen.
    :work(deed) => {
      stint = deed.stint(@square, @now)
      Ending { square: stint.site, at: stint.ends_at }
    }
    // A watch stops for the weather, so it's timed only if none that's hidden could come first.
    :watch => {
      ending = rehearsed(@without_hidden_weather(), order)
      if @open_spells().any(spell => spell.falls_between(@now, ending.at)) { none } else { ending }
    }
    else => rehearsed(self, order)
  }
}

fn rehearsed(take game: Game, order: Order) -> Ending {
  entries_before = game.entries.size
  game.perform(order)
  is_behind = game.entries[entries_before..].any(entry => entry.event is :gave_up_following(_))
  Ending { square: game.square, at: game.now, is_behind }
}

// The game with no more gusts or frosts, and no more veers unless you've read the mast.
fn Game.without_hidden_weather(self) -> Game {
  weather = Weather { dusk_wind: @night.weather.dusk_wind, veers: @known_veers() }
  Game { ..self, night: Night { ..@night, weather } }
}

fn Game.known_veers(self) -> List<Turn> {
  @night.weather.veers.filter(turn => @has_read_mast or turn <= @now)
}

// When weather may still come, for all that you know.
fn Game.open_spells(self) -> List<Spell> {
  var spells = veer_spells.filter(spell => {
    not @has_read_mast and not @known_veers().any(turn => spell.has(turn))
  })

  if not @entries.any(entry => entry.event is :heard_snap(:frost, _)) { spells.push(frost_spell) }
  spells
}
