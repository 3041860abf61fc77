// What's proved of every game, about the rounds, the wind and the sheets.
part of game

// Whoever is on their round is where it has them, which holds for all but Lucian until they're
// posted.
pub proof fn rounds_are_kept(game: Game, person: Person) {
  require person is not :you | :lucian and game.duty_of(person) == :on_round

  claim if game.square_of(person) returns square {
    square == game.night.round_of(person).square_at(game.now)
  }
}

// The wind goes by the clock alone, whatever you've done.
pub proof fn wind_goes_by_the_clock(a: Game, b: Game) {
  require identical(a.night, b.night) and a.now == b.now

  claim a.present_wind() == b.present_wind()
}

// Two stones that firm ice joins, by however long a path, finish just as they lay to each other.
pub proof fn sheets_keep_their_shape(game: Game, path: [Square], a: Person, b: Person) {
  require game.survey.actual.is_firm_path(path, sunrise)
  require path.first() == game.night.stones.of(a) and path.last() == game.night.stones.of(b)

  spec stones = game.night.stones
  claim game.finish().of(a).x - game.finish().of(b).x
    == stones.of(a).column() - stones.of(b).column()
  claim game.finish().of(a).y - game.finish().of(b).y == stones.of(a).row() - stones.of(b).row()

  ice.firm_path_is_one_sheet(game.survey.actual, path, sunrise)
}
