import ./fixtures { plain_night }
import ./game { Game }

fn follow(edit game: Game) -> Advice {
  advice = advise(game.notebook())
  game.perform(advice.order(game.now) else panic("there's advice to follow"))
  advice
}

test "advice finds out the hopes and the wind before anything else" {
  var game = Game(plain_night())
  game.perform(:set_lantern(false))
  expect follow(edit game) == :light_lantern
  expect follow(edit game) == :loosen_tongue(:gus)
  expect follow(edit game) == :loosen_tongue(:lucian)
  expect follow(edit game) == :read_mast
  expect follow(edit game) == :keep_watch
}

test "advice mends a spoiled night while there's time" {
  var game = Game(plain_night())
  for order in [
    Order.work(:pour(:a3)),
    :work(:pour(:a3)),
    :work(:freeze(fixtures.seam(:a3, :b3))),
  ] {
    game.perform(order)
  }

  while follow(edit game) != :read_mast {}
  var dawdler = copy game
  expect follow(edit game) is :work(Plan { happy_couples: 4, .. })
  expect advise(game.notebook()) == :keep_watch

  dawdler.perform(:wait(59))
  expect advise(dawdler.notebook()) == :out_of_ideas
}
