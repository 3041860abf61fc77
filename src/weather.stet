// The night's weather, which is settled at dusk and doesn't depend on anything that people do.
import random { Rng }
import ./clock { Turn }
import ./ice { Ice, Joint }
import ./lake { Direction, Seam }

// A gust cracks a seam open, or a frost closes one, unless it's that way already.
pub data Snap { at: Turn, seam: Seam, kind: SnapKind }
pub type SnapKind = gust | frost

pub fn Snap.joint(self) -> Joint {
  if @kind == :gust { :open } else { :closed(@at) }
}

pub fn Snap.changes(self, ice: Ice) -> Bool { ice.is_open(@seam) == (@kind == :frost) }

// A wind is named for where it blows from. It veers a quarter turn at each of `veers`.
pub data Weather { dusk_wind: Direction, veers: List<Turn>, snaps: List<Snap> = [] }

// The turns in which a piece of weather may come, which are the same on every night.
pub data Spell { first: Turn, last: Turn }

const early_veer = Spell { first: 8, last: 18 }  // The gust comes with this one.
const middle_veer = Spell { first: 24, last: 34 }
const late_veer = Spell { first: 40, last: 50 }
pub const veer_spells: List<Spell> = [early_veer, middle_veer, late_veer]
pub const frost_spell = Spell { first: 24, last: 36 }

fn Spell.draw(self, edit rng: Rng) -> Turn { rng.between(@first, @last) }

pub fn Spell.has(self, turn: Turn) -> Bool { @first <= turn <= @last }

// Whether any of its turns comes after the one and before the other.
pub fn Spell.falls_between(self, after: Turn, before: Turn) -> Bool {
  max(@first, after + 1) <= min(@last, before - 1)
}

pub fn Weather.draw(edit rng: Rng, dusk_ice: Ice) -> Weather {
  // The last veer is by 04:20, and the last gust or frost by 02:00, so there's time to see to them.
  claim every turn in result.veers { 0 < turn <= 50 }
  claim every snap in result.snaps { 0 < snap.at <= 36 }

  var veers: List<Turn> = [early_veer.draw(edit rng), late_veer.draw(edit rng)]
  if rng.chance(0.5) { veers.insert(1, middle_veer.draw(edit rng)) }

  snaps = [
    Snap { at: veers[0], seam: dusk_ice.draw_seam(edit rng, is_firm: true), kind: :gust },
    Snap {
      at: frost_spell.draw(edit rng),
      seam: dusk_ice.draw_seam(edit rng, is_firm: false),
      kind: :frost,
    },
  ]
  Weather { dusk_wind: Direction.all[rng.below(4)], veers, snaps }
}

pub fn Weather.wind_at(self, now: Turn) -> Direction {
  var wind = @dusk_wind
  for turn in @veers {
    if turn <= now { wind = wind.veered() }
  }

  wind
}

// What the night would make of this ice, if nobody touched it.
pub fn Weather.weathered(self, take ice: Ice) -> Ice {
  for snap in @snaps { ice.set_joint(snap.seam, snap.joint()) }
  ice
}
