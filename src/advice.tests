import ./cast { colleagues }
import ./clock { Turn, sunrise }
import ./commands
import ./deeds { Deed }
import ./fixtures { plain_night }
import ./game { Game }
import ./lake { all_seams }
import ./night { Night }
import ./player { drawn_night, typed }
import ./session { Session }

fn follow(edit game: Game) -> Advice {
  advice = advise(game.notebook())
  game.perform(advice.order(game.now) else panic("there's advice to follow"))
  advice
}

test "advice finds out the hopes and the wind before anything else" {
  var game = Game(plain_night())
  game.perform(:set_lantern(false))
  expect follow(edit game) == :light_lantern
  expect follow(edit game) == :loosen_tongue(:gus)
  expect follow(edit game) == :loosen_tongue(:lucian)
  expect follow(edit game) == :read_mast
  expect follow(edit game) == :keep_watch
}

test "advice mends a spoiled night while there's time" {
  var game = Game(plain_night())
  for order in [
    Order.work(:pour(:a3)),
    :work(:pour(:a3)),
    :work(:freeze(fixtures.seam(:a3, :b3))),
  ] {
    game.perform(order)
  }

  while follow(edit game) != :read_mast {}
  var dawdler = copy game
  expect follow(edit game) is :work(Plan { happy_couples: 4, .. })
  expect advise(game.notebook()) == :keep_watch

  dawdler.perform(:wait(59))
  expect advise(dawdler.notebook()) == :out_of_ideas
}

// The rehearsal follows the advice, but a player follows its words.
test "each hint's words give the order that the rehearsal would" {
  deeds = all_seams.flat_map(seam => [Deed.saw(seam), Deed.freeze(seam)])
    + Square.all.map(square => Deed.pour(square))
  advice = each(
    [Advice.light_lantern, :fill_flask, :read_mast, :keep_watch][..]
      + colleagues.map(person => Advice.loosen_tongue(person))
      + Square.all.map(square => Advice.inspect(square))
      + deeds.map(deed => Advice.work(Plan { deeds: [deed, :pour(:e4)], happy_couples: 4 }))
  )

  var page = Page()
  write_hint(edit page, advice)
  line = page.lines.last()?.strip_prefix("Try: ") else panic("a hint ends with a line to type")
  expect commands.parse(line, :c4, 6) is :order(order) and advice.order(6) == order
}

test "whatever you've done, following a hint is never refused" (seed: Int, orders: List<Order>) {
  var session = Session(drawn_night(seed))
  for order in orders { _ = session.answer(typed(order)) }

  var game = copy session.game
  for _ in 0..8 {
    if game.is_over() { return }
    order = advise(game.notebook()).order(game.now) else return
    expect game.perform(order) succeeds
  }
}

fn happy_couples(game: Game) -> Int { game.dance().couples_shared_with(game.night.hopes) }

// You know the hopes and the wind, and nothing but your own work will change the ice.
fn informed_game(seed: Int) -> Game {
  var night = Night { ..drawn_night(seed), sorties: [] }
  night.weather.snaps.clear()
  var game = Game(night)
  while follow(edit game) != :read_mast {}
  game
}

fn happy_couples_after_hints(take game: Game) -> Int {
  while not game.is_over() {
    game.perform(advise(game.notebook()).order(game.now) else :wait(sunrise))
  }

  happy_couples(game)
}

test "late hints don't leave you worse off than sleeping" {
  (seed, now): (Int, Turn) = each((96, 55), (19, 57), (139, 57))
  var game = informed_game(seed)
  game.perform(:wait(now))
  expect happy_couples_after_hints(game) >= happy_couples(game)
}
