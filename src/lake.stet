// The survey grid on the lake: its squares, and the seams between them.

pub const columns = 5
pub const rows = 4
pub const square_count = 20

pub table Direction | east_step: Int | south_step: Int {
  north             | 0              | -1
  east              | 1              | 0
  south             | 0              | 1
  west              | -1             | 0
}

// A quarter turn clockwise, which is the way that a wind veers.
pub table Direction.veered(self) -> Direction {
  :north => :east
  :east  => :south
  :south => :west
  :west  => :north
}

pub fn Direction.opposite(self) -> Direction { @veered().veered() }

// The squares are listed row by row, from the northwest corner.
pub table Square | title: Str {
  a1             | "the Far Corner"
  b1             | "the Grandstand"
  c1             | "the Old Tracks"
  d1             | "the Time-Lapse Camera"
  e1             | "the Dolomite Cliff"
  a2             | "the Creosote Bush"
  b2             | "the Lost Boot"
  c2             | "the Weather Mast"
  d2             | "the Mirror"
  e2             | "the Crash Site"
  a3             | "the Shrimp Nursery"
  b3             | "the Disputed Benchmark"
  c3             | "the Crossroads"
  d3             | "the Deep End"
  e3             | "the Warning Sign"
  a4             | "the Generator"
  b4             | "the Tent Lines"
  c4             | "the Landing"
  d4             | "the Dance Floor"
  e4             | "the Stuck Truck"
}

pub const urn_square: Square = :c4
pub const mast_square: Square = :c2

pub fn Square.column(self) -> Int { Int(self) % columns }
pub fn Square.row(self) -> Int { Int(self) / columns }
pub fn Square.label(self) -> Text { @name.upper_ascii() }

pub fn square_at(column: Int, row: Int) -> Square? {
  if 0 <= column < columns and 0 <= row < rows { Square.all[row * columns + column] } else { none }
}

pub fn Square.neighbor(self, direction: Direction) -> Square? {
  square_at(@column() + direction.east_step, @row() + direction.south_step)
}

pub fn Square.steps_to(self, goal: Square) -> Int {
  (goal.column() - @column()).abs() + (goal.row() - @row()).abs()
}

// The next square on a shortest walk to the goal, or this one if it's the goal.
pub fn Square.step_toward(self, goal: Square) -> Square {
  next = if goal.column() != @column() {
    square_at(@column() + (goal.column() - @column()).sign(), @row())
  } else {
    square_at(@column(), @row() + (goal.row() - @row()).sign())
  }

  next else panic("a step between two squares stays on the grid")
}

// The border between two squares. `near` is the one to the west or the north.
pub data Seam { near: Square, far: Square }
  where Int(far) == Int(near) + columns or (Int(far) == Int(near) + 1 and far.column() != 0)

// Each square has a slot for the seam to its east, and one for the seam to its south.
pub const seam_slots = 40

pub fn Seam.slot(self) -> Int {
  2 * Int(@near) + (if @side() == :east { 0 } else { 1 })
}

// The side of `near` that this seam is on.
pub fn Seam.side(self) -> Direction {
  if Int(@far) == Int(@near) + 1 { :east } else { :south }
}

pub fn Seam.touches(self, square: Square) -> Bool { square == @near or square == @far }
pub fn Seam.label(self) -> Text { "{@near.label()}-{@far.label()}" }

// Returns none at the edge of the grid.
pub fn Square.seam(self, side: Direction) -> Seam? {
  other = try @neighbor(side)
  if Int(self) < Int(other) {
    Seam { near: self, far: other }
  } else {
    Seam { near: other, far: self }
  }
}

pub const all_seams: List<Seam> = Square.all.flat_map(square => {
  [Direction.east, Direction.south].filter_map(side => square.seam(side))
})

// No seam is left off the list, and no two share a slot.
pub proof fn every_seam_is_listed(seam: Seam) {
  claim all_seams.has(seam)
  claim every other: Seam { (other.slot() == seam.slot()) == (other == seam) }
}
