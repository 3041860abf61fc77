// The ice on the grid, and the sheets that it forms.
import random { Rng }
import ./clock { Turn, sunrise }
import ./lake { Seam, Square, all_seams, seam_slots, square_count }

// A closed seam is slush until the turn that it holds, and is firm ice from then on.
pub type Joint = open | closed(firm_at: Turn)

// How many cups of punch a square has soaked up. After two, there's nothing left to weaken.
pub const max_cups = 2
pub type Cups = Int where 0 <= it <= max_cups

pub data Ice {
  joints: [Joint; seam_slots] = [:open; seam_slots],
  cups: [Cups; square_count] = [0; square_count],
}

pub fn Ice.joint(self, seam: Seam) -> Joint { @joints[seam.slot()] }
pub fn Ice.is_open(self, seam: Seam) -> Bool { @joint(seam) is :open }
pub fn Ice.set_joint(edit self, seam: Seam, joint: Joint) { @joints[seam.slot()] = joint }
pub fn Ice.cups_in(self, square: Square) -> Cups { @cups[Int(square)] }

pub fn Ice.is_firm(self, seam: Seam, now: Turn) -> Bool {
  @joint(seam) is :closed(firm_at) and firm_at <= now
}

// Picks one of the seams that would be firm at sunrise, or one of those that wouldn't.
pub fn Ice.draw_seam(self, edit rng: Rng, is_firm: Bool) -> Seam {
  rng.choice(all_seams.filter(seam => @is_firm(seam, sunrise) == is_firm))
    else panic("a night's ice has seams of both kinds")
}

// Squares have the same label exactly when firm seams join them into one sheet.
pub data Sheets { labels: [u8; square_count] }

pub fn Sheets.label(self, square: Square) -> u8 { @labels[Int(square)] }
pub fn Sheets.joins(self, a: Square, b: Square) -> Bool { @label(a) == @label(b) }

pub fn Sheets.squares_with(self, square: Square) -> List<Square> {
  Square.all.filter(other => @joins(square, other))
}

// Any choice of squares, whether or not they touch.
pub data Region { squares: [Bool; square_count] }

pub fn Region.has(self, square: Square) -> Bool { @squares[Int(square)] }

// No firm seam joins the region to the rest of the grid.
pub spec fn Ice.is_adrift(self, region: Region, now: Turn) -> Bool {
  every seam in all_seams {
    if @is_firm(seam, now) { region.has(seam.near) == region.has(seam.far) }
  }
}

// You could walk these squares in order, and cross nothing but firm seams.
pub spec fn Ice.is_firm_path(self, path: [Square], now: Turn) -> Bool {
  every at in 1..path.size {
    any seam in all_seams {
      @is_firm(seam, now) and seam.touches(path[at - 1]) and seam.touches(path[at])
    }
  }
}

pub fn Ice.sheets(self, now: Turn) -> Sheets {
  claim every seam in all_seams {
    if @is_firm(seam, now) { result.joins(seam.near, seam.far) }
  }

  // Separate floes are never one sheet.
  claim every region: Region, a: Square, b: Square {
    if @is_adrift(region, now) and region.has(a) and not region.has(b) { not result.joins(a, b) }
  }

  var labels: [u8; square_count] = [0; square_count]
  for at in 0..square_count { labels[at] = u8(at) }

  for done, seam in all_seams {
    // A merge relabels a whole sheet, so it never parts two squares that were joined earlier.
    invariant every earlier in all_seams[..done] {
      if @is_firm(earlier, now) { labels[Int(earlier.near)] == labels[Int(earlier.far)] }
    }

    invariant every at in 0..square_count { labels[at] < square_count }

    // Each label is the number of a square on the same floe, so two floes can't share one.
    invariant every region: Region {
      if @is_adrift(region, now) {
        every at in 0..square_count { region.squares[labels[at]] == region.squares[at] }
      }
    }

    if not @is_firm(seam, now) { continue }
    kept = labels[Int(seam.near)]
    dropped = labels[Int(seam.far)]
    for edit label in labels {
      label = if label == dropped { kept } else { label }
    }
  }

  Sheets { labels }
}

// All the squares on a firm path are in one sheet, however long it is.
pub proof fn firm_path_is_one_sheet(ice: Ice, path: [Square], now: Turn) {
  require ice.is_firm_path(path, now)

  claim every at in 0..path.size { ice.sheets(now).joins(path[0], path[at]) }
}
