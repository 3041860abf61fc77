// The maps in the notebook.
import ./cast { Person }
import ./dance { Finish }
import ./ice { Ice }
import ./clock { Turn }
import ./lake { Direction, Square, columns, rows }
import ./notebook { Notebook }
import ./page { Page }
import ./sailing { Point }

const cell_width = 7
const gap_width = 3
const finish_width = 4
const column_letters: List<Text> = ["A", "B", "C", "D", "E"]
const meters_per_square = 10.0

pub fn draw_ice(edit page: Page, notebook: Notebook) {
  ice = notebook.ice
  letters = column_letters.map(letter => letter.pad_end(cell_width + gap_width))
  page.line("      {letters.join("")}")
  for row in Square.all.chunks(columns) {
    var cells = "{row[0].row() + 1}   ", below = "    "
    for square in row {
      cells.add("[{marks(notebook, square).pad_end(cell_width - 2)}]")
      cells.add(seam_mark(ice, square, :east, notebook.now).repeat(gap_width))
      below.add(
        "  {seam_mark(ice, square, :south, notebook.now).repeat(2)}".pad_end(cell_width + gap_width)
      )
    }

    page.line(cells)
    page.line(below)
  }

  page.line("North is up.  === and || frozen seam   ~~~ and :: slush")
  page.line("A letter is a stone, by its owner's initial.  @ me   * a cup of punch")
  if not notebook.doubted.is_empty() {
    page.line("? I heard something there, and should go and look")
  }
}

fn marks(notebook: Notebook, square: Square) -> Text {
  stone = notebook.stones.owner_at(square)?.initial() else " "
  you = if notebook.here() == square { "@" } else { " " }
  doubt = if notebook.doubted.has(square) { "?" } else { "" }
  "{you}{stone}{"*".repeat(notebook.ice.cups_in(square))}{doubt}"
}

fn seam_mark(ice: Ice, square: Square, side: Direction, now: Turn) -> Str {
  seam = square.seam(side) else return " "
  if ice.is_open(seam) { return " " }
  match (ice.is_firm(seam, now), side == :east) {
    (true, true) => "="
    (true, false) => "|"
    (false, true) => "~"
    (false, false) => ":"
  }
}

// Draws the grid, and as much of the lake around it as the stones reach.
pub fn draw_finish(edit page: Page, finish: Finish) {
  var west = 0, east = columns - 1, north = 0, south = rows - 1
  for point in finish.points {
    west = min(west, point.x)
    east = max(east, point.x)
    north = min(north, point.y)
    south = max(south, point.y)
  }

  var heading = "    "
  for x in west..=east {
    heading.add((column_letters.get(x) else "").pad_end(column_width(finish, x)))
  }

  page.line(heading)

  for y in north..=south {
    var line = if 0 <= y < rows { "{y + 1}   " } else { "    " }
    for x in west..=east {
      owners = Person.all.filter(owner => finish.of(owner) == Point { x, y })
      cell = if owners.is_empty() { "." } else { owners.map(owner => owner.initial()).join("") }
      line.add(cell.pad_end(column_width(finish, x)))
    }

    page.line(line)
  }
}

// A column is widened where a crowd of stones would fill it.
fn column_width(finish: Finish, x: Int) -> Int {
  var width = finish_width
  for point in finish.points {
    if point.x == x {
      width = max(width, finish.points.count(other => other == point) + 1)
    }
  }

  width
}

pub fn gap_text(distance_squared: Int) -> Text {
  if distance_squared == 0 { return "side by side" }
  "{(F64(distance_squared).sqrt() * meters_per_square).to_fixed(1)} m apart"
}
