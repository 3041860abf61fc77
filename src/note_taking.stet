// Fills in the notebook with what you've observed of the game.
part of game

pub fn Game.notebook(self) -> Notebook {
  // Once you've read the mast and looked into every noise, your notes have all that sunrise depends
  // on.
  claim result.stones == @night.stones and result.ice.cups == @survey.actual.cups
  claim if result.has_read_mast { result.expected_wind == @night.weather.wind_at(sunrise) }
  claim if result.doubted.is_empty() { result.ice == @survey.actual }

  // Until then, they're wrong only where they say that they may be.
  claim every seam in all_seams {
    result.doubted.has(seam.near) or result.ice.joint(seam) == @survey.actual.joint(seam)
  }

  Notebook {
    now: @now,
    whereabouts: @whereabouts(),
    duties: @duties,
    aware: @aware,
    flask: @flask,
    is_lit: @is_lit,
    present_wind: @present_wind(),
    stones: @night.stones,
    ice: @survey.noted,
    doubted: @survey.doubted(),
    expected_wind: @night.weather.wind_at(if @has_read_mast { sunrise } else { @now }),
    has_read_mast: @has_read_mast,
    hopes: @confided_hopes(),
  }
}

fn Game.confided_hopes(self) -> [Person?; cast_size] {
  claim every at, person in Person.all {
    if @secrets.knows(person) {
      result[at] == @night.hopes.partner(person)
    } else {
      result[at] is none
    }
  }

  var hopes: [Person?; cast_size] = [none; cast_size]
  for at, person in Person.all {
    if @secrets.knows(person) { hopes[at] = @night.hopes.partner(person) }
  }

  hopes
}
