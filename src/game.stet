// A night in progress: what you can do, and what happens while you do it.
part actions, news, observed, timing, turn, waits

import ./cast { Person, cast_size, colleagues }
import ./clock { Turn, sunrise }
import ./dance { Finish, Pairing, pair_off }
import ./deeds { Deed, Obstacle }
import ./events { Entry, Event }
import ./ice { Joint }
import ./lake { Direction, Seam, Square, all_seams, mast_square, urn_square }
import ./lookouts { Duty }
import ./night { Night }
import ./notebook { Notebook }
import ./orders { Order, Refusal }
import ./rival { Mischief, Rival }
import ./sailing { Breakup }
import ./secrets { Reply, Secrets }
import ./survey { Survey }
import ./weather { SnapKind, Spell, Weather, frost_spell, veer_spells }

pub const flask_size = 3
pub type Flask = Int where 0 <= it <= flask_size  // in cups

pub type Game {
  pub readonly night: Night,
  pub readonly now: Turn = 0,
  pub readonly square: Square = urn_square,
  pub readonly survey: Survey,
  rival: Rival,
  duties: [Duty; cast_size] = [:on_round; cast_size],
  pub readonly flask: Flask = flask_size,
  pub readonly is_lit: Bool = true,
  pub readonly secrets: Secrets = Secrets(),
  aware: [Bool; cast_size] = [false; cast_size],  // who knows that you're with them
  has_read_mast: Bool = false,
  pub readonly entries: List<Entry> = [],
}

pub fn Game.new(take night: Night) -> Game {
  claim not result.lets_rival_meddle_in_the_light()
  claim every person: Person { result.duty_of(person) == :on_round }

  Game { survey: Survey(night.dusk_ice), rival: Rival(night), night }
}

pub fn Game.is_over(self) -> Bool { @now == sunrise }
pub fn Game.wind(self) -> Direction { @night.weather.wind_at(@now) }

pub fn Game.duty_of(self, person: Person) -> Duty { @duties[Int(person)] }

pub fn Game.square_of(self, person: Person) -> Square {
  match person {
    :you => @square
    :lucian => @rival.square
    else => @duty_of(person).square_at(@night.round_of(person), @now)
  }
}

// Whoever is on their round is where it has them, which holds for all but Lucian until they're
// posted.
pub proof fn rounds_are_kept(game: Game, person: Person) {
  require person is not :you | :lucian and game.duty_of(person) == :on_round

  claim if game.square_of(person) returns square {
    square == game.night.round_of(person).square_at(game.now)
  }
}

// The wind, and everyone on their round but Lucian, go by the clock alone, whatever you've done.
pub proof fn night_carries_on(a: Game, b: Game, person: Person) {
  require identical(a.night, b.night) and a.now == b.now

  claim a.wind() == b.wind()
  claim if person is not :you | :lucian
      and a.duty_of(person) == :on_round
      and b.duty_of(person) == :on_round
      and a.square_of(person) returns square {
    b.square_of(person) == square
  }
}

// This person has a lantern on one side of the seam: yours if it's lit, or a lookout's on watch.
spec fn Game.has_light_on(self, seam: Seam, person: Person) -> Bool {
  if person == :you {
    @is_lit and seam.touches(@square)
  } else {
    @duty_of(person) is :on_watch(post) and seam.touches(post)
  }
}

spec fn Game.is_watched(self, seam: Seam) -> Bool {
  any person: Person { @has_light_on(seam, person) }
}

// Lucian has reached his seam and hasn't given up, though this person has a light on it.
spec fn Game.lets_rival_meddle_before(self, person: Person) -> Bool {
  @rival.errand is some(errand)
    and @rival.square == errand.seam.near
    and @has_light_on(errand.seam, person)
}

spec fn Game.lets_rival_meddle_in_the_light(self) -> Bool {
  any person: Person { @lets_rival_meddle_before(person) }
}

// The colleagues who are in the same square as you.
fn Game.company(self) -> List<Person> { colleagues.filter(person => @square_of(person) == @square) }

// What would become of the ice if the sun rose now, as it does once the night is over.
pub fn Game.breakup(self) -> Breakup {
  // Sunrise goes by the ice as it is, whatever the notebook says.
  claim result == Breakup(@survey.actual, @night.weather.wind_at(@now))

  Breakup(@survey.actual, @wind())
}

pub fn Game.finish(self) -> Finish { Finish(@breakup(), @night.stones) }

pub fn Game.dance(self) -> Pairing {
  // No two people finished closer to each other than both did to their partners.
  claim every a: Person, b: Person {
    a == b
      or @finish().gap(a, result.partner(a)) <= @finish().gap(a, b)
      or @finish().gap(b, result.partner(b)) <= @finish().gap(a, b)
  }

  pair_off(@finish())
}

// Two stones that firm ice joins, by however long a path, finish just as they lay to each other.
pub proof fn sheets_keep_their_shape(game: Game, path: [Square], a: Person, b: Person) {
  require game.survey.actual.is_firm_path(path, sunrise)
  require path.first() == game.night.stones.of(a) and path.last() == game.night.stones.of(b)

  spec stones = game.night.stones
  claim game.finish().of(a).x - game.finish().of(b).x
    == stones.of(a).column() - stones.of(b).column()
  claim game.finish().of(a).y - game.finish().of(b).y == stones.of(a).row() - stones.of(b).row()

  ice.firm_path_is_one_sheet(game.survey.actual, path, sunrise)
}

fn Game.whereabouts(self) -> [Square; cast_size] {
  claim every at, person in Person.all { result[at] == @square_of(person) }

  var squares = [@square; cast_size]
  for at, person in Person.all { squares[at] = @square_of(person) }
  squares
}

fn Game.confided_hopes(self) -> [Person?; cast_size] {
  claim every at, person in Person.all {
    if @secrets.knows(person) {
      result[at] == @night.hopes.partner(person)
    } else {
      result[at] is none
    }
  }

  var hopes: [Person?; cast_size] = [none; cast_size]
  for at, person in Person.all {
    if @secrets.knows(person) { hopes[at] = @night.hopes.partner(person) }
  }

  hopes
}

pub fn Game.notebook(self) -> Notebook {
  // Once you've read the mast and looked into every noise, your notes have all that sunrise depends
  // on.
  claim result.stones == @night.stones and result.ice.cups == @survey.actual.cups
  claim if result.has_read_mast { result.wind == @night.weather.wind_at(sunrise) }
  claim if result.doubted.is_empty() { result.ice == @survey.actual }

  // Until then, they're wrong only where they say that they may be.
  claim every seam in all_seams {
    result.doubted.has(seam.near) or result.ice.joint(seam) == @survey.actual.joint(seam)
  }

  Notebook {
    now: @now,
    whereabouts: @whereabouts(),
    duties: @duties,
    aware: @aware,
    flask: @flask,
    is_lit: @is_lit,
    present_wind: @wind(),
    stones: @night.stones,
    ice: @survey.noted,
    doubted: @survey.doubted(),
    wind: @night.weather.wind_at(if @has_read_mast { sunrise } else { @now }),
    has_read_mast: @has_read_mast,
    hopes: @confided_hopes(),
  }
}

fn Game.note(edit self, take event: Event) { @entries.push(Entry { at: @now, event }) }
