// These check the words that a player reads, and not the events behind them.
import ./fixtures { plain_night }
import ./ice { Ice }
import ./lake { Direction, Seam, Square, all_seams }
import ./night { Night }
import ./orders { Order }
import ./player { drawn_night, entries_on, playing, typed, unwrapped }
import ./session { Session }
import ./weather { Snap, SnapKind }

test "a gust or a frost is heard from a square where you can see what it did" {
  seam = each(all_seams)
  kind = each(SnapKind.all)
  var night = plain_night()
  night.dusk_ice.set_joint(seam, if kind == :gust { :closed(0) } else { :open })
  night.weather.snaps.push(Snap { at: 1, seam, kind })
  (noise, finding) = if kind == :gust {
    ("A gust, and a long crack like a rifle shot,", "is open water now")
  } else {
    ("Sharply colder. Creaking and knitting noises", "has closed")
  }

  var session = playing(night, ["douse"])
  expect entries_on(session.answer("wait"))
    == ["20:00 Waited.", "20:10 {noise} from {seam.near.label()}."]

  _ = session.answer("go {seam.near.label()}")
  expect unwrapped(session.answer("light")).contains("{seam.label()} {finding}. Survey corrected.")
}

// The four seams that join this square to those east, southeast and south of it.
fn ring_at(corner: Square) -> List<Seam>? {
  (east, south) = (try corner.neighbor(:east), try corner.neighbor(:south))
  [try corner.seam(:east), try corner.seam(:south), try east.seam(:south), try south.seam(:east)]
}

test "an entry says that a sheet is whole just when my survey does, and never as a false fact" {
  ring = each(Square.all.filter_map(ring_at))
  cut = each(ring)
  cracked = each(all_seams.filter(seam => seam != cut))
  var night = Night { ..plain_night(), dusk_ice: Ice {} }
  for frozen in ring { night.dusk_ice.set_joint(frozen, :closed(0)) }
  night.weather.snaps.push(Snap { at: 1, seam: cracked, kind: :gust })

  // Whether I see the crack depends on which way I come.
  var session = playing(night, ["wait"])
  entries = entries_on(session.answer("saw {cut.label()}"))
  survey = session.game.survey
  said = entries.filter(entry => entry.contains("one piece"))
  expect said.size == if survey.noted.sheets(60).joins(cut.near, cut.far) { 1 } else { 0 }
  for entry in said {
    expect survey.actual.sheets(60).joins(cut.near, cut.far) or entry.contains("By my survey")
  }
}

test "Lucian's work is heard to start and to stop at the square that it leaves in doubt" (
  seed: Int,
) {
  var night = drawn_night(seed)
  night.weather.snaps.clear()
  var session = playing(night, ["douse"])

  // His first sortie is over, and no other has begun.
  heard = unwrapped(session.answer("wait 220"))

  [seam] = all_seams.filter(
    seam => session.game.survey.actual.joint(seam) != night.dusk_ice.joint(seam)
  ) else panic("a sortie changes one seam")
  noise = if night.dusk_ice.joint(seam) is :open { "slopping of slush" } else { "sawing" }
  expect session.game.survey.doubted() == [seam.near]
  expect heard.contains("{noise} from {seam.near.label()}.")
  expect heard.contains("The noise at {seam.near.label()} has stopped.")
}

test "every entry is printed, however long you sleep" (seed: Int, orders: List<Order>) {
  var session = Session(drawn_night(seed)), times = List<Text>()
  for line in orders.map(typed) + ["sleep"] {
    for entry in entries_on(session.answer(line)) { times.push(entry[..5]) }
  }

  expect times == session.game.entries.map(entry => time_of(entry.at))
}

// What a player could know of the ice, from the survey at dusk and the printed entries alone.
data Reader { closed: Set<Seam>, cups: List<Square> = [], noises: Set<Square> = Set() }

fn closed_seams(ice: Ice) -> Set<Seam> {
  Set.of(all_seams.filter(seam => ice.joint(seam) is :closed(_)))
}

fn Reader.read(edit self, entry: Str) {
  for seam in all_seams {
    if not entry.contains(seam.label()) { continue }
    if entry.contains("Survey corrected.") {
      expect (entry, @closed.has(seam)) == (entry, entry.contains("is open water"))
    }

    if entry.contains("Sawed") or entry.contains("is open water") { _ = @closed.swap_remove(seam) }
    if entry.contains("Coaxed") or entry.contains("has closed") { @closed.add(seam) }
  }

  for square in Square.all {
    if not entry.contains(square.label()) { continue }
    if entry.contains("Spilled") { @cups.push(square) }
    if ["A gust", "Sharply colder", "has stopped"].any(noise => entry.contains(noise)) {
      @noises.add(square)
    }
  }
}

// What the map shows.
fn mapped(map: Page) -> Reader {
  var shown = Reader { closed: Set() }
  for square in Square.all {
    (row, left) = (1 + 2 * square.row(), 4 + 10 * square.column())
    cell = map.lines[row][left..left + 7]
    shown.cups.grow_by(cell.count("*"), square)
    if cell.contains("?") { shown.noises.add(square) }
    for (side, mark) in [
      (Direction.east, map.lines[row].get(left + 7)),
      (Direction.south, map.lines[row + 1].get(left + 2)),
    ] {
      if square.seam(side) is some(seam) and (mark else ' ') != ' ' { shown.closed.add(seam) }
    }
  }

  shown
}

test "the entries tell of every change to the ice, and the map shows just what they told" (
  seed: Int,
  orders: List<Order>,
) {
  night = drawn_night(seed)
  var session = Session(night), reader = Reader { closed: closed_seams(night.dusk_ice) }
  for line in orders.map(typed) + List.filled(5, "wait 120") {
    for entry in entries_on(session.answer(line)) { reader.read(entry) }
    if session.game.is_lit { _ = reader.noises.swap_remove(session.game.square) }

    map = mapped(session.answer("map"))
    expect map.closed == reader.closed and map.cups == reader.cups.sorted_by(square => Int(square))
    expect reader.noises.has_all(map.noises)

    ice = session.game.survey.actual
    expect Square.all.all(square => ice.cups_in(square) == reader.cups.count(cup => cup == square))
    for seam in all_seams {
      expect map.noises.has(seam.near) or map.closed.has(seam) == (ice.joint(seam) is :closed(_))
    }
  }
}

test "whatever a seam has been through, a look corrects it just if that changes it on my map" (
  seam: Seam,
  is_closed_at_dusk: Bool,
  kinds: List<SnapKind>,
  by_lookout: Bool,
) {
  var night = Night { ..plain_night(), dusk_ice: Ice {} }
  if is_closed_at_dusk { night.dusk_ice.set_joint(seam, :closed(0)) }
  for earlier, kind in kinds.first_items(5) {
    night.weather.snaps.push(Snap { at: earlier + 1, seam, kind })
  }

  var session = playing(night, ["douse", "offer Gus punch", "wait 40"])
  before = mapped(session.answer("map"))

  post = seam.near.label()
  lines = if by_lookout { ["post Gus at {post}", "wait 60"] } else { ["go {post}", "light"] }
  entries = lines.flat_map(line => entries_on(session.answer(line)))
  after = mapped(session.answer("map"))

  expect entries.count(entry => entry.ends_with("Survey corrected."))
    == if after.closed == before.closed { 0 } else { 1 }
  expect after.closed == closed_seams(session.game.survey.actual) and after.noises.is_empty()
}
