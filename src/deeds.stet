// The three ways to work on the ice.
import ./clock { Turn, sunrise }
import ./ice { Ice, max_cups }
import ./lake { Seam, Square }

pub type Deed = saw(Seam) | freeze(Seam) | pour(Square)

// How long slush takes to hold, from when the work on it begins.
pub const freezing_turns = 3

pub type Obstacle = already_open | already_closed | already_rotten | too_late

// How long the work keeps you busy.
pub fn Deed.turns(self) -> Int {
  if self is :saw(_) { 2 } else { 1 }
}

// The nearest square that the work can be done from. A seam can be reached from either side.
pub fn Deed.worksite(self, from: Square) -> Square {
  match self {
    :saw(seam) | :freeze(seam) => {
      if from.steps_to(seam.far) < from.steps_to(seam.near) { seam.far } else { seam.near }
    }
    :pour(square) => square
  }
}

// Where a deed would be done, and the turns at which it would start and end. They may be after
// sunrise.
pub data Stint { site: Square, starts_at: Int, ends_at: Int }

// The work starts as soon as you've walked to it.
pub fn Deed.stint(self, from: Square, now: Turn) -> Stint {
  site = @worksite(from)
  starts_at = now + from.steps_to(site)
  Stint { site, starts_at, ends_at: starts_at + @turns() }
}

// Why this deed would do nothing, if it were begun now.
pub fn Deed.obstacle(self, ice: Ice, now: Turn) -> Obstacle? {
  match self {
    :saw(seam) if ice.is_open(seam) => :already_open
    :freeze(seam) if not ice.is_open(seam) => :already_closed
    :pour(square) if ice.cups_in(square) == max_cups => :already_rotten
    :freeze(_) if now + freezing_turns > sunrise => :too_late
    else => if now + @turns() > sunrise { :too_late } else { none }
  }
}

// The same, if you first had to walk to the worksite.
pub fn Deed.obstacle_from(self, from: Square, ice: Ice, now: Turn) -> Obstacle? {
  @obstacle(ice, min(@stint(from, now).starts_at, sunrise))
}

pub fn Deed.apply(self, edit ice: Ice, now: Turn) {
  require @obstacle(ice, now) is none

  match self {
    :saw(seam) => ice.set_joint(seam, :open)
    :freeze(seam) => ice.set_joint(seam, :closed(now + freezing_turns))
    :pour(square) => ice.cups[Int(square)] += 1
  }
}

// The command that does this deed.
pub fn Deed.label(self) -> Text {
  match self {
    :saw(seam) => "saw {seam.label()}"
    :freeze(seam) => "freeze {seam.label()}"
    :pour(square) => "pour {square.label()}"
  }
}
