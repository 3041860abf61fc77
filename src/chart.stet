// The maps in the notebook.
import ./game { Game }
import ./ice { Ice }
import ./clock { Turn }
import ./lake { Direction, Square, columns }
import ./page { Page }

const cell_width = 6
const gap_width = 3

pub fn draw_ice(edit page: Page, game: Game) {
  ice = game.ice
  letters = ["A", "B", "C", "D", "E"].map(letter => letter.pad_end(cell_width + gap_width))
  page.line("      {letters.join("")}")
  for row in Square.all.chunks(columns) {
    var cells = "{row[0].row() + 1}   ", below = "    "
    for square in row {
      cells.add("[{marks(game, square).pad_end(cell_width - 2)}]")
      cells.add(seam_mark(ice, square, :east, game.now).repeat(gap_width))
      below.add(
        "  {seam_mark(ice, square, :south, game.now).repeat(2)}".pad_end(cell_width + gap_width)
      )
    }

    page.line(cells)
    page.line(below)
  }

  page.line("North is up.  === and || frozen seam   ~~~ and :: slush")
  page.line("A letter is a stone, by its owner's initial.  @ me   * a cup of punch")
}

fn marks(game: Game, square: Square) -> Text {
  stone = game.night.stones.owner_at(square)?.initial() else " "
  you = if game.square == square { "@" } else { " " }
  "{you}{stone}{"*".repeat(game.ice.cups_in(square))}"
}

fn seam_mark(ice: Ice, square: Square, side: Direction, now: Turn) -> Str {
  seam = square.seam(side) else return " "
  if ice.joint(seam) is :open { return " " }
  match (ice.is_firm(seam, now), side == :east) {
    (true, true) => "="
    (true, false) => "|"
    (false, true) => "~"
    (false, false) => ":"
  }
}
