import ./cast { colleagues }
import ./clock { Turn, sunrise }
import ./commands
import ./dance { outcome }
import ./deal { deal }
import ./fixtures { all_deeds, happy_couples, plain_night }
import ./game { Flask, Game }
import ./night { Night }
import ./player {
  drawn_night, entries_on, expect_told, night_five, play_at_random, playing, unwrapped,
}

fn follow(edit game: Game) -> Advice {
  advice = advise(game.notebook())
  game.perform(advice.order() else panic("there's advice to follow"))
  advice
}

test "advice finds out the hopes and the wind before anything else" {
  var game = Game(plain_night())
  game.perform(:set_lantern(false))
  expect follow(edit game) == :light_lantern
  expect follow(edit game) == :loosen_tongue(:gus)
  expect follow(edit game) == :loosen_tongue(:lucian)
  expect follow(edit game) == :read_mast
  expect follow(edit game) == :keep_watch
}

test "advice mends a spoiled night while there's time" {
  var game = Game(plain_night())
  for order in [
    Order.work(:pour(:a3)),
    :work(:pour(:a3)),
    :work(:freeze(fixtures.seam(:a3, :b3))),
  ] {
    game.perform(order)
  }

  while follow(edit game) != :read_mast {}
  var dawdler = copy game
  expect follow(edit game) is :work(Plan { happy_couples: 4, .. })
  expect advise(game.notebook()) == :keep_watch

  dawdler.perform(:wait(59))
  expect advise(dawdler.notebook()) == :out_of_ideas
}

// The rehearsal follows the advice, but a player follows its words.
test "each hint's words give the order that the rehearsal would" {
  advice = each(
    [Advice.light_lantern, :fill_flask, :read_mast, :keep_watch][..]
      + colleagues.map(person => Advice.loosen_tongue(person))
      + Square.all.map(square => Advice.inspect(square))
      + all_deeds.map(deed => Advice.work(Plan { deeds: [deed, :pour(:e4)], happy_couples: 4 }))
  )

  var page = Page()
  write_hint(edit page, advice)
  line = page.lines.last()?.strip_prefix("Try: ") else panic("a hint ends with a line to type")
  expect commands.parse(line, :c4, 6) is :order(order) and advice.order() == order
}

test "whatever you've done, following a hint is never refused" (seed: Int, orders: List<Order>) {
  var game = play_at_random(seed, orders)
  for _ in 0..8 {
    if game.is_over() { return }
    order = advise(game.notebook()).order() else return
    expect game.perform(order) succeeds
  }
}

// You know the hopes and the wind, and nothing but your own work will change the ice.
fn informed_game(seed: Int) -> Game {
  var night = Night { ..drawn_night(seed), sorties: [] }
  night.weather.snaps.clear()
  var game = Game(night)
  while follow(edit game) != :read_mast {}
  game
}

// Follows the hints until sunrise, and expects all that any of them promised.
fn happy_couples_after_hints(take game: Game) -> Int {
  var promised = 0
  while not game.is_over() {
    advice = advise(game.notebook())
    if advice is :work(plan) { promised = max(promised, plan.happy_couples) }
    game.perform(advice.order() else :wait(sunrise))
  }

  expect happy_couples(game) >= promised
  happy_couples(game)
}

test "late hints don't leave you worse off than sleeping" {
  (seed, now): (Int, Turn) = each((96, 55), (19, 57), (139, 57))
  var game = informed_game(seed)
  game.perform(:wait(now))
  expect happy_couples_after_hints(game) >= happy_couples(game)
}

// Plays out every way to do this many more deeds, with or without trips to the urn.
fn most_happy_couples(game: Game, deeds_left: Int) -> Int {
  var most = outcome(game.night.stones, game.survey.actual, game.night.weather.wind_at(sunrise))
    .couples_shared_with(game.night.hopes)
  if deeds_left == 0 { return most }

  for order in all_deeds.map(deed => Order.work(deed)) + [Order.fill_flask] {
    if game.refusal(order) is not none { continue }
    var next = copy game
    next.perform(order)
    most = max(most, most_happy_couples(next, deeds_left - (if order is :work(_) { 1 } else { 0 })))
  }

  most
}

// The ways to spend any more than this would take too long to play out.
type TurnsLeft = Int where 1 <= it <= 5

test "hints keep their promises, and do as well as any three deeds that there's time for" (
  seed: Int,
  square: Square,
  cups: Flask,
  turns_left: TurnsLeft,
) {
  var game = informed_game(seed)
  game.perform(:fill_flask)
  for spilled in [Square.a4, :b4, :e4][cups..] { game.perform(:work(:pour(spilled))) }
  game.perform(:walk(square)) catch :already_there {}
  game.perform(:wait(sunrise - turns_left))
  expect happy_couples_after_hints(game) >= most_happy_couples(game, 3)
}

test "hints keep their promises, however late you first ask" (seed: Int, turns_left: Turn) {
  var game = informed_game(seed)
  game.perform(:wait(sunrise - turns_left % 20))
  expect happy_couples_after_hints(game) >= most_happy_couples(game, 0)
}

test "once the work is done, the hint is to keep watch, and that wins in time" {
  var session = night_five([
    "offer Odile punch",
    "offer Juno punch",
    "read mast",
    "freeze C2-C3",
    "pour C2",
    "freeze B2-C2",
    "saw D2-D3",
    "freeze D1-D2",
    "saw A1-A2",
  ])

  expect session.answer("hint").lines
    == ["As things stand, everyone will be happy. I should keep an ear on the ice.", "Try: watch"]
  expect entries_on(session.answer("watch"))
    == ["22:50 Kept watch.", "23:10 The noise at E2 has stopped. A smug cough."]

  for (line, ends_at) in [
    ("go E2", "23:50"),
    ("watch", "00:00"),
    ("watch", "00:40"),
    ("watch", "01:10"),
    ("go C2", "01:30"),
    ("freeze C2-C3", "01:40"),
    ("go E3", "02:10"),
    ("saw E2-E3", "02:30"),
    ("watch", "03:00"),
    ("watch", "03:30"),
    ("go C2", "04:00"),
    ("freeze C2-C3", "04:10"),
    ("watch", "05:00"),
  ] {
    expect unwrapped(session.answer(line)).contains("[{ends_at} |")
  }

  expect unwrapped(session.answer("watch")).ends_with("Happy couples: 4 of 4.")
}

test "after a delay the hints may give up with hours left, and then suggest the forecast" {
  var session = playing(deal(32), ["wait 10"])
  for (thought, line) in [
    ("I don't know whom Odile hopes for.", "offer Odile punch"),
    ("I don't know whom Lucian hopes for.", "offer Lucian punch"),
    ("Everything depends on the wind at sunrise.", "read mast"),
    ("Something has happened to the ice at A4.", "go A4"),
    ("I make it 2 happy couples, if I freeze A4-B4, pour A3 and saw B2-C2.", "freeze A4-B4"),
    ("I make it 2 happy couples, if I pour A3 and saw B2-C2.", "pour A3"),
    ("I make it 2 happy couples, if I saw B2-C2.", "saw B2-C2"),
    ("No three pieces of work that I have time for would improve on this.", "forecast"),
  ] {
    expect_told(session, "hint", "{thought}\nTry: {line}")
    _ = session.answer(line)
  }

  ending = unwrapped(session.answer("sleep"))
  expect ending.starts_with("23:10 Waited.") and ending.ends_with("Happy couples: 0 of 4.")
}
