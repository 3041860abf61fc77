// How the ice carries the stones at sunrise.
//
// The wind blows once from its last quarter, and pushes each sheet as far as the sheet is big. Then
// it veers, and pushes each sheet as far as the sheet is sound.
import ./cast { Person, Stones }
import ./clock { sunrise }
import ./ice { Ice, Sheets }
import ./lake { Direction, Square, all_seams, square_count }

pub const longest_run = 4
pub const longest_swerve = 2

// A place on the lake, in squares east and south of A1. It may be beyond the grid.
pub data Point { x: Offset, y: Offset }
pub type Offset = Int where -longest_run <= it <= 4 + longest_run

pub fn Point.distance_squared(self, other: Point) -> Int {
  (@x - other.x) * (@x - other.x) + (@y - other.y) * (@y - other.y)
}

// A stone goes `run` squares toward `heading`, and then `swerve` squares to the right of that.
pub data Track { heading: Direction, run: Run, swerve: Swerve }
pub type Run = Int where 0 <= it <= longest_run
pub type Swerve = Int where 0 <= it <= longest_swerve

pub fn Track.finish(self, start: Square) -> Point {
  // Measured along the heading, the stone has gone `run`, and measured to its right, `swerve`.
  spec east = result.x - start.column()
  spec south = result.y - start.row()
  claim east * @heading.east_step + south * @heading.south_step == @run
  claim south * @heading.east_step - east * @heading.south_step == @swerve

  veered = @heading.veered()
  Point {
    x: start.column() + @run * @heading.east_step + @swerve * veered.east_step,
    y: start.row() + @run * @heading.south_step + @swerve * veered.south_step,
  }
}

// The punch that a sheet has in the grid's first `squares` squares.
spec fn cups_in_sheet(ice: Ice, sheets: Sheets, label: u8, squares: Int) -> Int {
  range_list(0, squares)
    .sum(at => if sheets.labels.get(at) == label { ice.cups.get(at) else 0 } else { 0 })
}

fn sheet_track(ice: Ice, sheets: Sheets, label: u8, wind: Direction) -> Track {
  // A sheet runs downwind by its size, and swerves by what its own punch leaves it.
  claim result.heading.east_step == -wind.east_step
    and result.heading.south_step == -wind.south_step
  claim result.run == min(4, sheets.labels.count(other => other == label))
  claim result.swerve == max(0, 2 - cups_in_sheet(ice, sheets, label, square_count))

  var size = 0, cups = 0
  for at, other in sheets.labels {
    if other == label {
      size += 1
      cups += ice.cups[at]
    }
  }

  Track {
    heading: wind.opposite(),
    run: min(size, longest_run),
    swerve: max(longest_swerve - cups, 0),
  }
}

// What becomes of this ice at sunrise. As in a weather report, `wind` is where it blows from.
pub type Breakup { ice: Ice, sheets: Sheets, wind: Direction }
  claim @sheets == @ice.sheets(sunrise)

pub fn Breakup.new(ice: Ice, wind: Direction) -> Breakup {
  Breakup { ice, sheets: ice.sheets(sunrise), wind }
}

pub fn Breakup.track(self, start: Square) -> Track {
  sheet_track(@ice, @sheets, @sheets.label(start), @wind)
}

// The owners of the stones in each sheet that has any.
pub fn Breakup.crews(self, stones: Stones) -> List<List<Person>> {
  Person.all.group_by(owner => @sheets.label(stones.of(owner))).values()
}

// Stones on either side of a firm seam leave the same track, and so all those in one sheet do.
pub proof fn sheets_travel_together(ice: Ice, wind: Direction) {
  claim every seam in all_seams {
    if ice.is_firm(seam, sunrise) {
      Breakup(ice, wind).track(seam.near) == Breakup(ice, wind).track(seam.far)
    }
  }
}

// A stone's track is that of its own sheet, in this ice and this wind.
pub proof fn stones_go_with_their_own_sheet(ice: Ice, wind: Direction, start: Square) {
  spec sheets = ice.sheets(sunrise)
  claim Breakup(ice, wind).track(start) == sheet_track(ice, sheets, sheets.label(start), wind)
}
