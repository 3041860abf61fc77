// Each of these plays the same lines in two nights that differ only in something that you haven't
// observed, and expects every reply to be the same.
import ./fixtures { hopes_joining, plain_night, seam }
import ./night { Night }
import ./orders { Order }
import ./player { drawn_night, typed }
import ./session { Session }
import ./weather { Snap, Weather }

const readings: List<Text> = [
  "look",
  "map",
  "notes",
  "forecast",
  "suppose pour a1",
  "hint",
  "people",
  "x mei",
  "x gerald",
  "i",
  "when watch",
  "when saw a1-b1",
  "when saw a1-a2",
  "when offer odile punch",
  "when read mast",
]

type Twins { one: Session, other: Session }

fn Twins.new(one: Night, other: Night) -> Twins {
  twins = Twins { one: Session(one), other: Session(other) }
  expect twins.one.opening(0) == twins.other.opening(0)
  twins
}

fn Twins.agree(edit self, line: Str) -> Bool { @one.answer(line) == @other.answer(line) }

// This stops short of the last two turns, when the weather may differ and sunrise tells all.
fn Twins.expect_alike(edit self, lines: [Text]) {
  for line in lines {
    var rehearsal = copy @one
    _ = rehearsal.answer(line)
    if rehearsal.game.now >= 59 { return }

    expect @agree(line)
    for reading in readings { expect @agree(reading) }
  }
}

// Lucian knows everything, and where he goes is there for anyone to see, so he stays on his round.
fn quiet_night(seed: Int) -> Night { Night { ..drawn_night(seed), sorties: [] } }

// A gust cracks this square's east seam in one night, and its south seam in the other.
fn cracked_twins(take night: Night, square: Square) -> Twins {
  (some(east), some(south)) =
    (square.seam(:east), square.seam(:south)) else panic("it has both seams")
  for cracked in [east, south] { night.dusk_ice.set_joint(cracked, :closed(0)) }

  var other = copy night
  night.weather.snaps = [Snap { at: 1, seam: east, kind: :gust }]
  other.weather.snaps = [Snap { at: 1, seam: south, kind: :gust }]
  Twins(night, other)
}

test "no reply says which seam cracked, until you take a lantern to it" {
  var twins = cracked_twins(plain_night(), :a1)
  twins.expect_alike(["wait", "offer gus", "offer mei", "read mast", "douse", "go a1", "saw east"])
  expect twins.one.game.square == :a1 and not twins.agree("light")
}

test "sawing a ring doesn't tell you whether it has cracked somewhere else" {
  var night = plain_night()
  for side in [seam(:c3, :c4), seam(:c3, :d3)] { night.dusk_ice.set_joint(side, :closed(0)) }
  var twins = cracked_twins(night, :d3)
  twins.expect_alike(["wait", "saw east"])
  expect twins.one.game.survey.actual.sheets(60).joins(:c4, :d4)
    and not twins.other.game.survey.actual.sheets(60).joins(:c4, :d4)
}

// The order keeps you in rows 3 and 4, if that's where you are.
fn stays_south(order: Order) -> Bool {
  match order {
    :walk(square) | :work(:pour(square)) => square.row() >= 2
    :work(:saw(worked) | :freeze(worked)) => worked.near.row() >= 2
    :wait(_) | :watch | :dismiss(_) | :fill_flask | :set_lantern(_) => true
    :find(_) | :talk(_) | :offer_punch(_) | :post(_, _) | :read_mast => false
  }
}

test "no reply depends on a crack that you never go near" (seed: Int, orders: List<Order>) {
  var twins = cracked_twins(quiet_night(seed), :a1)
  twins.expect_alike(["wait"] + orders.filter(stays_south).map(typed))
}

test "a lookout gives away which seam cracked only from a post beside it" {
  post = each(Square.all)
  var twins = cracked_twins(plain_night(), :c1)
  twins.expect_alike(["offer gus", "post gus {post.name}"])
  expect twins.agree("wait 90") == (post is not :c1 | :d1 | :c2)
  expect twins.agree("map") == (post is not :c1 | :d1 | :c2)
}

test "no reply depends on the hopes of people that you neither ask nor overhear" (
  seed: Int,
  orders: List<Order>,
) {
  // Odile, Tully, Gus and Juno pair off differently.
  var twins = Twins(
    Night { ..quiet_night(seed), hopes: hopes_joining(:odile, :tully) },
    Night { ..quiet_night(seed), hopes: hopes_joining(:odile, :gus) },
  )

  discreet = orders.filter(order => match order {
    :talk(person) | :offer_punch(person) => person is :mei | :lucian | :kwame
    :set_lantern(_) => false
    else => true
  })

  twins.expect_alike(discreet.map(typed))
}

test "no reply depends on the weather to come, if you never read the mast" (
  seed: Int,
  orders: List<Order>,
) {
  var stormy = quiet_night(seed)
  stormy.weather.veers.push(59)
  stormy.weather.snaps.push(Snap { at: 59, seam: seam(:c4, :d4), kind: :gust })

  var twins = Twins(quiet_night(seed), stormy)
  twins.expect_alike(orders.filter(order => order != :read_mast).map(typed))
}

test "WHEN doesn't tell two nights' weather apart, before any of it shows a difference" (
  seed: Int,
  other_seed: Int,
  reads_mast: Bool,
) {
  night = quiet_night(seed)
  var weather = Weather { ..drawn_night(other_seed).weather, dusk_wind: night.weather.dusk_wind }
  if reads_mast {
    // Only the frost differs.
    weather = Weather { ..night.weather, snaps: [night.weather.snaps[0], weather.snaps[1]] }
  }

  var twins = Twins(night, Night { ..night, weather })
  if reads_mast { expect twins.agree("read mast") }
  while not twins.one.is_over() {
    expect twins.agree("when watch") and twins.agree("when find gus")
    for snap in night.weather.snaps + weather.snaps {
      expect twins.agree(
        "when {if snap.kind == :gust { "saw" } else { "freeze" }} {snap.seam.label()}"
      )
    }

    if not twins.agree("wait") { return }
  }
}

test "talk, punch and the mast do tell apart two nights that differ in hopes and weather" {
  var other = Night { ..plain_night(), hopes: hopes_joining(:odile, :gus) }
  other.weather.veers.push(59)
  var twins = Twins(plain_night(), other)
  expect not twins.agree(each("talk to gus", "offer gus punch", "read mast"))
}
