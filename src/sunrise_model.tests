// A plain model of sunrise, written from the game's RULES page. It shares no code with the game's
// own sailing and dance, and has to stay that way.
import ./cast { Person, Stones }
import ./ice { Ice }
import ./lake { Direction, Square, all_seams }

pub data ModelStone { owner: Person, sheet: Set<Square>, run: Int, swerve: Int, x: Int, y: Int }

// Where the stones run in a wind from this quarter, and then where they swerve.
pub table model_courses(wind: Direction) -> (Direction, Direction) {
  :north => (:south, :west)
  :east  => (:west, :north)
  :south => (:north, :east)
  :west  => (:east, :south)
}

fn model_sheet(ice: Ice, start: Square) -> Set<Square> {
  var sheet = Set.of([start]), size = 0
  while sheet.size > size {
    size = sheet.size
    for border in all_seams {
      if ice.joint(border) is :closed(_) and (sheet.has(border.near) or sheet.has(border.far)) {
        sheet.extend([border.near, border.far])
      }
    }
  }

  sheet
}

pub fn model_stones(stones: Stones, ice: Ice, wind: Direction) -> List<ModelStone> {
  (ahead, aside) = model_courses(wind)
  Person.all.map(owner => {
    start = stones.of(owner)
    sheet = model_sheet(ice, start)
    run = min(sheet.size, 4)
    swerve = max(2 - sheet.keys().sum(square => Int(ice.cups_in(square))), 0)
    x = start.column() + run * ahead.east_step + swerve * aside.east_step
    y = start.row() + run * ahead.south_step + swerve * aside.south_step
    ModelStone { owner, sheet, run, swerve, x, y }
  })
}

// Each couple after the square of its gap, closest first.
pub fn model_couples(stones: [ModelStone]) -> List<(Int, Person, Person)> {
  var gaps = List<(Int, Int, Int)>()
  for a, one in stones {
    for b, other in stones {
      if a < b {
        gaps.push(((one.x - other.x).pow(2) + (one.y - other.y).pow(2), a, b))
      }
    }
  }

  var couples = List<(Int, Person, Person)>(), taken = Set<Int>()
  for (gap, a, b) in gaps.sorted() {
    if taken.has(a) or taken.has(b) { continue }
    taken.extend([a, b])
    couples.push((gap, stones[a].owner, stones[b].owner))
  }

  couples
}

pub fn model_gap(squared: Int) -> Text {
  if squared == 0 { "side by side" } else { "{(F64(squared).sqrt() * 10.0).to_fixed(1)} m apart" }
}
