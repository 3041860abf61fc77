import ./fixtures { plain_night }

test "a walk takes a turn for each square" {
  var game = Game(plain_night())
  game.perform(:walk(:a1))
  expect game.square == :a1 and game.now == 5
  expect game.perform(:walk(:a1)) fails :already_there
}

test "the wind veers while you walk" {
  var game = Game(plain_night())
  game.perform(:wait(8))
  game.perform(:walk(:a1))
  expect game.wind() == :south
  expect game.entries.has(Entry { at: 10, event: :wind_veered(:south) })
}

test "sunrise ends a walk halfway, and nothing can be done afterward" {
  var game = Game(plain_night())
  game.perform(:wait(58))
  game.perform(:walk(:a1))
  expect game.is_over() and game.square == :a4
  expect game.perform(:walk(:a1)) fails :night_is_over
}
