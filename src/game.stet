// A night in progress. This file has its state, and how it would end. The parts do the rest.
part actions, waits, turn, note_taking, timing
part guarantees, lights, news, observed  // These hold only proofs, and the terms that claims use.

import ./cast { Person, Whereabouts, cast_size, colleagues }
import ./clock { Turn, sunrise }
import ./dance { Finish, Pairing, pair_off }
import ./deeds { Deed }
import ./events { Entry, Event }
import ./ice
import ./lake { Direction, Seam, Square, all_seams, urn_square }
import ./lookouts { Duty }
import ./night { Night }
import ./notebook { Notebook }
import ./orders { Destination, Order, Refusal }
import ./rival { Rival }
import ./sailing { Breakup }
import ./secrets { Secrets }
import ./survey { Survey }
import ./weather { Spell, Weather, frost_spell, veer_spells }

pub const flask_size = 3
pub type Flask = Int where 0 <= it <= flask_size  // in cups

pub type Game {
  pub readonly night: Night,
  pub readonly now: Turn = 0,
  pub readonly square: Square = urn_square,
  pub readonly survey: Survey,
  rival: Rival,
  duties: [Duty; cast_size] = [:on_round; cast_size],
  pub readonly flask: Flask = flask_size,
  pub readonly is_lit: Bool = true,
  pub readonly secrets: Secrets = Secrets(),
  aware: [Bool; cast_size] = [false; cast_size],  // who knows that you're with them
  has_read_mast: Bool = false,
  pub readonly entries: List<Entry> = [],
}

pub fn Game.new(take night: Night) -> Game {
  // The claims on `perform` carry these on from dusk, one order at a time.
  claim not result.lets_rival_meddle_in_the_light()
  claim every person: Person { result.duty_of(person) == :on_round }

  Game { survey: Survey(night.dusk_ice), rival: Rival(night), night }
}

pub fn Game.is_over(self) -> Bool { @now == sunrise }
pub fn Game.present_wind(self) -> Direction { @night.weather.wind_at(@now) }

pub fn Game.duty_of(self, person: Person) -> Duty { @duties[Int(person)] }

pub fn Game.square_of(self, person: Person) -> Square {
  match person {
    :you => @square
    :lucian => @rival.square
    else => @duty_of(person).square_at(@night.round_of(person), @now)
  }
}

pub fn Game.whereabouts(self) -> Whereabouts {
  claim every at, person in Person.all { result.squares[at] == @square_of(person) }

  var squares = [@square; cast_size]
  for at, person in Person.all { squares[at] = @square_of(person) }
  Whereabouts { squares }
}

// What would become of the ice if the sun rose now, as it does once the night is over.
pub fn Game.breakup(self) -> Breakup {
  // Sunrise goes by the ice as it is, whatever the notebook says.
  claim result == Breakup(@survey.actual, @night.weather.wind_at(@now))

  Breakup(@survey.actual, @present_wind())
}

pub fn Game.finish(self) -> Finish { Finish(@breakup(), @night.stones) }

pub fn Game.dance(self) -> Pairing {
  // No two people finished closer to each other than both did to their partners.
  claim every a: Person, b: Person {
    a == b
      or @finish().gap(a, result.partner(a)) <= @finish().gap(a, b)
      or @finish().gap(b, result.partner(b)) <= @finish().gap(a, b)
  }

  pair_off(@finish())
}

fn Game.note(edit self, take event: Event) { @entries.push(Entry { at: @now, event }) }
