// What sawing, freezing and pouring do, and when they're refused or dropped.
import ./deal { deal }
import ./fixtures { gusty_night, plain_night, seam }
import ./game { Game }
import ./lake { all_seams }
import ./night { Night }
import ./player { entries_on, expect_told, playing, unwrapped }
import ./weather { Snap }

test "sawing takes two turns, and parts a sheet" {
  var game = Game(plain_night())
  game.perform(:work(:saw(seam(:d4, :e4))))
  expect game.square == :d4 and game.now == 3
  expect not game.survey.actual.sheets(sunrise).joins(:d4, :e4)
  expect game.perform(:work(:saw(seam(:d4, :e4)))) fails :pointless(:already_open)
}

test "floes take three turns to freeze together, and a cut in a ring leaves it whole" {
  var game = Game(plain_night())
  game.perform(:work(:freeze(seam(:c3, :c4))))
  expect not game.survey.actual.sheets(2).joins(:c3, :e4)
    and game.survey.actual.sheets(3).joins(:c3, :e4)
  expect game.perform(:work(:freeze(seam(:c3, :c4)))) fails :pointless(:already_closed)

  game.perform(:work(:freeze(seam(:c3, :d3))))
  game.perform(:work(:freeze(seam(:d3, :d4))))
  game.perform(:work(:saw(seam(:c4, :d4))))
  expect game.entries.any(entry => entry.event == :sheet_still_whole)
}

test "the flask holds three cups, and is filled at the urn" {
  var game = Game(plain_night())
  expect game.perform(:fill_flask) fails :flask_is_full
  game.perform(:work(:pour(:c3)))
  game.perform(:work(:pour(:c3)))
  expect game.perform(:work(:pour(:c3))) fails :pointless(:already_rotten)
  game.perform(:work(:pour(:c2)))
  expect game.perform(:work(:pour(:c2))) fails :flask_is_empty
  game.perform(:fill_flask)
  expect game.flask == 3 and game.square == :c4 and game.now == 8
}

test "a square takes two cups at most, and a third cup in its sheet does no more to the swerve" {
  var session = playing(deal(-3), ["forecast", "read mast", "pour C2", "pour C2"])
  expect_told(session, "pour C2", "That square is as much punch as ice. More would do nothing.")
  _ = session.answer("pour C1")
  expect_told(session, "pour C1", "The flask is empty. I can FILL it at the urn (C4).")

  _ = session.answer("freeze B1-C1")
  expect unwrapped(session.answer("look"))
    .contains("Seams: east open, south frozen, west slush until 21:40.")
  expect session.answer("map").lines[1..4] == [
    "1   [     ]===[     ]~~~[@ *  ]   [ Y   ]   [     ]",
    "      ||                  ||                  ||",
    "2   [ L   ]===[ G   ]===[  ** ]   [ T   ]   [     ]",
  ]

  forecast = session.answer("forecast").lines
  expect forecast.has("  4 south, no swerve   G (B2), J (B3), L (A2)")
  expect forecast.has("  Odile and Lucian    side by side   no: wanted L+Y")
}

test "work that couldn't be finished by sunrise is refused, counting the walk" {
  var game = Game(plain_night())
  game.perform(:wait(57))
  expect game.perform(:work(:freeze(seam(:c2, :c3)))) fails :pointless(:too_late)
  expect game.perform(:work(:saw(seam(:a1, :b1)))) fails :pointless(:too_late)
  game.perform(:work(:freeze(seam(:c3, :c4))))
  game.perform(:work(:saw(seam(:c4, :d4))))
  expect game.is_over() and game.survey.actual.sheets(sunrise).squares_with(:c4) == [:c3, :c4]
}

test "work is dropped if the weather does it while you walk there" {
  var game = Game(gusty_night())
  game.perform(:work(:saw(seam(:a1, :b1))))
  expect game.now == 4 and game.entries.last()?.event == :thwarted(:pointless(:already_open))
}

test "after a crack that I haven't seen, a cut is said to leave a sheet whole only by my survey" {
  var session = playing(deal(35), ["wait 130"])
  expect entries_on(session.answer("saw C2-C3"))[1..3] == [
    "22:20 Sawed along C2-C3. Purpose: sampling.",
    "22:20 By my survey the sheet is still in one piece. It's joined by another way around.",
  ]
  expect not session.game.survey.actual.sheets(sunrise).joins(:c2, :c3)
  expect entries_on(session.answer("go D3"))[0]
    == "22:50 D3-E3 is open water now. Survey corrected."
}

// The four seams that join this square to those east, southeast and south of it.
fn ring_at(corner: Square) -> List<Seam>? {
  (east, south) = (try corner.neighbor(:east), try corner.neighbor(:south))
  [try corner.seam(:east), try corner.seam(:south), try east.seam(:south), try south.seam(:east)]
}

test "an entry says that a sheet is whole just when my survey does, and never as a false fact" {
  ring = each(Square.all.filter_map(ring_at))
  cut = each(ring)
  cracked = each(all_seams.filter(seam => seam != cut))
  var night = Night { ..plain_night(), dusk_ice: Ice {} }
  for frozen in ring { night.dusk_ice.set_joint(frozen, :closed(0)) }
  night.weather.snaps.push(Snap { at: 1, seam: cracked, kind: :gust })

  // Whether I see the crack depends on which way I come.
  var session = playing(night, ["wait"])
  entries = entries_on(session.answer("saw {cut.label()}"))
  survey = session.game.survey
  said = entries.filter(entry => entry.contains("one piece"))
  expect said.size == if survey.noted.sheets(60).joins(cut.near, cut.far) { 1 } else { 0 }
  for entry in said {
    expect survey.actual.sheets(60).joins(cut.near, cut.far) or entry.contains("By my survey")
  }
}
