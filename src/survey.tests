// What I hear of changes to the ice, and how a look corrects my survey.
import ./deal { deal }
import ./events { Entry }
import ./fixtures { gusty_night, plain_night, seam }
import ./game { Game }
import ./lake { Direction }
import ./night { Night }
import ./orders { Order }
import ./page { Page }
import ./player { drawn_night, entries_on, night_five, play_at_random, playing, typed, unwrapped }
import ./session { Session }
import ./weather { Snap, SnapKind }

test "a change to the ice is only a doubt in the survey until you look" {
  seam = Seam { near: :b2, far: :c2 }
  var survey = Survey(Ice {})
  survey.disturb(seam, :closed(0))
  expect survey.doubted() == [:b2] and survey.noted == Ice {}
  expect survey.inspect(:b3).is_empty() and survey.doubted() == [:b2]
  expect survey.inspect(:b2) == [seam]
  expect survey.doubted().is_empty() and survey.noted == survey.actual
}

test "the ice cracks while you're away, and you hear where, but need light to see what" {
  var game = Game(gusty_night())
  game.perform(:wait(2))
  expect game.entries.has(Entry { at: 2, event: :heard_snap(:gust, :a1) })
  expect game.survey.actual.joint(seam(:a1, :b1)) == :open

  game.perform(:set_lantern(false))
  game.perform(:walk(:a1))
  expect game.survey.noted == game.night.dusk_ice
  game.perform(:set_lantern(true))
  expect game.entries.last()?.event == :found_changed(seam(:a1, :b1), :open, by: :you)
}

test "a gust or a frost is heard from a square where you can see what it did" {
  seam = each(all_seams)
  kind = each(SnapKind.all)
  var night = plain_night()
  night.dusk_ice.set_joint(seam, if kind == :gust { :closed(0) } else { :open })
  night.weather.snaps.push(Snap { at: 1, seam, kind })
  (noise, finding) = if kind == :gust {
    ("A gust, and a long crack like a rifle shot,", "is open water now")
  } else {
    ("Sharply colder. Creaking and knitting noises", "has closed")
  }

  var session = playing(night, ["douse"])
  expect entries_on(session.answer("wait"))
    == ["20:00 Waited.", "20:10 {noise} from {seam.near.label()}."]

  _ = session.answer("go {seam.near.label()}")
  expect unwrapped(session.answer("light")).contains("{seam.label()} {finding}. Survey corrected.")
}

test "Lucian's work is heard to start and to stop at the square that it leaves in doubt" (
  seed: Int,
) {
  var night = drawn_night(seed)
  night.weather.snaps.clear()
  var session = playing(night, ["douse"])

  // His first sortie is over, and no other has begun.
  heard = unwrapped(session.answer("wait 220"))

  [seam] = all_seams.filter(
    seam => session.game.survey.actual.joint(seam) != night.dusk_ice.joint(seam)
  ) else panic("a sortie changes one seam")
  noise = if night.dusk_ice.joint(seam) is :open { "slopping of slush" } else { "sawing" }
  expect session.game.survey.doubted() == [seam.near]
  expect heard.contains("{noise} from {seam.near.label()}.")
  expect heard.contains("The noise at {seam.near.label()} has stopped.")
}

test "every change to the ice is your own work, or is announced with its square" (
  seed: Int,
  orders: List<Order>,
) {
  game = play_at_random(seed, orders)
  for changed in all_seams {
    if game.survey.actual.joint(changed) == game.night.dusk_ice.joint(changed) { continue }
    expect game.entries.any(entry => match entry.event {
      :worked(:saw(seam) | :freeze(seam)) => seam == changed
      :heard_snap(_, square) => changed.touches(square)
      :rival(:finished(errand)) => errand.seam == changed
      else => false
    })
  }
}

test "the notes and the forecast warn of a noise until you've looked into it" {
  var night = plain_night()
  night.weather.snaps.push(Snap { at: 1, seam: seam(:a1, :b1), kind: :gust })
  var session = Session(night)
  reading = each("notes", "forecast", "suppose pour")
  _ = session.answer("wait")
  expect unwrapped(session.answer(reading)).ends_with("I haven't looked into the noise at A1.")
  _ = session.answer("go a1")
  expect not unwrapped(session.answer(reading)).contains("noise")
}

// What a player could know of the ice, from the survey at dusk and the printed entries alone.
data Reader { closed: Set<Seam>, cups: List<Square> = [], noises: Set<Square> = Set() }

fn closed_seams(ice: Ice) -> Set<Seam> {
  Set.of(all_seams.filter(seam => ice.joint(seam) is :closed(_)))
}

fn Reader.read(edit self, entry: Str) {
  for seam in all_seams {
    if not entry.contains(seam.label()) { continue }
    if entry.contains("Survey corrected.") {
      expect (entry, @closed.has(seam)) == (entry, entry.contains("is open water"))
    }

    if entry.contains("Sawed") or entry.contains("is open water") { _ = @closed.swap_remove(seam) }
    if entry.contains("Coaxed") or entry.contains("has closed") { @closed.add(seam) }
  }

  for square in Square.all {
    if not entry.contains(square.label()) { continue }
    if entry.contains("Spilled") { @cups.push(square) }
    if ["A gust", "Sharply colder", "has stopped"].any(noise => entry.contains(noise)) {
      @noises.add(square)
    }
  }
}

// What the map shows.
fn mapped(map: Page) -> Reader {
  var shown = Reader { closed: Set() }
  for square in Square.all {
    (row, left) = (1 + 2 * square.row(), 4 + 10 * square.column())
    cell = map.lines[row][left..left + 7]
    shown.cups.grow_by(cell.count("*"), square)
    if cell.contains("?") { shown.noises.add(square) }
    for (side, mark) in [
      (Direction.east, map.lines[row].get(left + 7)),
      (Direction.south, map.lines[row + 1].get(left + 2)),
    ] {
      if square.seam(side) is some(seam) and (mark else ' ') != ' ' { shown.closed.add(seam) }
    }
  }

  shown
}

test "the entries tell of every change to the ice, and the map shows just what they told" (
  seed: Int,
  orders: List<Order>,
) {
  night = drawn_night(seed)
  var session = Session(night), reader = Reader { closed: closed_seams(night.dusk_ice) }
  for line in orders.map(typed) + List.filled(5, "wait 120") {
    for entry in entries_on(session.answer(line)) { reader.read(entry) }
    if session.game.is_lit { _ = reader.noises.swap_remove(session.game.square) }

    map = mapped(session.answer("map"))
    expect map.closed == reader.closed and map.cups == reader.cups.sorted_by(square => Int(square))
    expect reader.noises.has_all(map.noises)

    ice = session.game.survey.actual
    expect Square.all.all(square => ice.cups_in(square) == reader.cups.count(cup => cup == square))
    for seam in all_seams {
      expect map.noises.has(seam.near) or map.closed.has(seam) == (ice.joint(seam) is :closed(_))
    }
  }
}

test "a seam that's as my survey has it isn't corrected, whatever happened to it meanwhile" {
  var session = playing(deal(3), ["go C2", "wait 90", "freeze C2-C3", "go C4", "wait 60"])
  expect entries_on(session.answer("north")) == ["23:30 Proceeded to C3."]
  expect session.answer("map").lines[3..6] == [
    "2   [ L   ]   [     ]===[ Y?  ]   [     ]===[ G   ]",
    "      ||        ||        ||                  ||",
    "3   [  ?  ]===[     ]   [@K   ]   [     ]   [     ]",
  ]

  session = playing(deal(1700), ["wait 200"])
  expect session.game.survey.is_in_doubt(:e3)
  expect not unwrapped(session.answer("go E3")).contains("E3-E4")
  expect not session.game.survey.is_in_doubt(:e3)
}

test "a lookout doesn't call a seam that my survey has right" {
  var session =
    playing(deal(3), ["offer Tully punch", "go C2", "wait 80", "freeze C2-C3", "go C4", "wait 60"])

  expect entries_on(session.answer("post Tully at C3")) == [
    "23:20 Posted Tully at C3, with a cup of punch against the cold.",
    "23:30 Tully is on watch at C3.",
    "23:30 Tully moved on, to C3.",
    "23:30 Lucian came by.",
  ]
}

test "a lookout says nothing of a seam that has cracked and closed again, but settles the doubt" {
  var session = night_five(["offer Gus punch", "wait 170"])
  expect session.game.survey.doubted() == [:d2]
  expect not (
    unwrapped(session.answer("post Gus at D2")) + unwrapped(session.answer("wait 80"))
  ).contains("D2-E2")
  expect not session.game.survey.doubted().has(:d2)
}

test "whatever a seam has been through, a look corrects it just if that changes it on my map" (
  seam: Seam,
  is_closed_at_dusk: Bool,
  kinds: List<SnapKind>,
  by_lookout: Bool,
) {
  var night = Night { ..plain_night(), dusk_ice: Ice {} }
  if is_closed_at_dusk { night.dusk_ice.set_joint(seam, :closed(0)) }
  for earlier, kind in kinds.first_items(5) {
    night.weather.snaps.push(Snap { at: earlier + 1, seam, kind })
  }

  var session = playing(night, ["douse", "offer Gus punch", "wait 40"])
  before = mapped(session.answer("map"))

  post = seam.near.label()
  lines = if by_lookout { ["post Gus at {post}", "wait 60"] } else { ["go {post}", "light"] }
  entries = lines.flat_map(line => entries_on(session.answer(line)))
  after = mapped(session.answer("map"))

  expect entries.count(entry => entry.ends_with("Survey corrected."))
    == if after.closed == before.closed { 0 } else { 1 }
  expect after.closed == closed_seams(session.game.survey.actual) and after.noises.is_empty()
}
