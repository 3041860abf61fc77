// What you've observed of a game, and that nothing else shows. Only claims use this.
part of game

// The two games may differ in ice that you haven't seen, in hopes that nobody has confided, in the
// weather to come (but for the sunrise wind, once you've read the mast), and in Lucian's plans.
pub spec fn Game.looks_like(self, other: Game) -> Bool {
  @now == other.now
    and @flask == other.flask
    and @is_lit == other.is_lit
    and @present_wind() == other.present_wind()
    and @night.stones == other.night.stones
    and @square == other.square
    and every person: Person { @square_of(person) == other.square_of(person) }
    and @duties == other.duties
    and @aware == other.aware
    and @survey.noted == other.survey.noted
    and @survey.doubted() == other.survey.doubted()
    and @secrets == other.secrets
    and every person: Person {
      if @secrets.knows(person) {
        @night.hopes.partner(person) == other.night.hopes.partner(person)
      }
    }
    and @has_read_mast == other.has_read_mast
    and if @has_read_mast {
      @night.weather.wind_at(sunrise) == other.night.weather.wind_at(sunrise)
    }
}

pub proof fn notebook_has_only_what_was_observed(a: Game, b: Game) {
  require a.looks_like(b)

  claim if a.notebook() returns one and b.notebook() returns other { one == other }
}

pub proof fn refusals_go_by_what_was_observed(a: Game, b: Game, order: Order) {
  require a.looks_like(b)

  claim if a.refusal(order) returns one and b.refusal(order) returns other { one == other }
}

// Nothing is left to luck. With the mast read and no noise unexplained, the stones finish where
// your notes put them, unless the ice changes again.
pub proof fn forecast_comes_true(earlier: Game, dawn: Game) {
  require dawn.is_over() and identical(dawn.night, earlier.night)
  require dawn.survey.actual == earlier.survey.actual

  claim if earlier.notebook() returns notes and notes.has_read_mast and notes.doubted.is_empty() {
    Finish(notes.breakup(), notes.stones) == dawn.finish()
  }
}

// How long work is said to take tells you nothing of whether its seam has changed.
pub proof fn work_is_timed_by_what_was_observed(a: Game, b: Game, deed: Deed) {
  require a.looks_like(b)

  claim if a.ending_of(:work(deed)) returns one and b.ending_of(:work(deed)) returns other {
    one == other
  }
}

// Nor does a watch's time, or that it has none, tell you of a veer that you haven't read of, or of
// a gust or a frost to come.
pub proof fn watch_is_timed_without_the_weather(a: Game, b: Game) {
  require identical(b, Game { ..a, night: Night { ..a.night, weather: b.night.weather } })

  spec (mine, theirs) = (a.night.weather, b.night.weather)

  require mine.dusk_wind == theirs.dusk_wind
  require if a.has_read_mast {
    mine.veers == theirs.veers
  } else {
    mine.veers.filter(turn => turn <= a.now) == theirs.veers.filter(turn => turn <= a.now)
  }

  claim if a.ending_of(:watch) returns one and b.ending_of(:watch) returns other { one == other }
}
