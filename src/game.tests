import ./player { play_at_random }

test "with the mast read and no noise left unexplained, the forecast comes true" (
  seed: Int,
  orders: List<Order>,
) {
  var game = play_at_random(seed, orders)
  game.perform(:set_lantern(true)) catch _ {}
  game.perform(:read_mast) catch _ {}
  game.perform(:wait(50)) catch _ {}
  while not game.is_over() and game.notebook().doubted.first() is some(square) {
    game.perform(:walk(square))
  }

  notebook = game.notebook()
  if not notebook.doubted.is_empty() or not notebook.has_read_mast { return }
  game.perform(:wait(sunrise)) catch :night_is_over {}
  expect Finish(Breakup(notebook.ice, notebook.expected_wind), notebook.stones)
    == Finish(Breakup(game.survey.actual, game.present_wind()), game.night.stones)
}
