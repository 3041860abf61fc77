// A night in progress: what you can do, and what happens while you do it.
part news, observed, timing, turn

import ./cast { Person, cast_size, colleagues }
import ./clock { Turn, sunrise }
import ./dance { Finish, Pairing, pair_off }
import ./deeds { Deed, Obstacle }
import ./events { Entry, Event }
import ./ice { Joint }
import ./lake { Direction, Seam, Square, all_seams, mast_square, urn_square }
import ./lookouts { Duty }
import ./night { Night }
import ./notebook { Notebook }
import ./orders { Order, Refusal }
import ./rival { Mischief, Rival }
import ./sailing { Breakup }
import ./secrets { Reply, Secrets }
import ./survey { Survey }
import ./weather { SnapKind, Spell, Weather, frost_spell, veer_spells }

// In a wait of more turns than this, passers-by would crowd the real news out of the notebook.
const longest_attentive_wait = 3

// Two hours. That's enough to cross the grid, so it only ever cuts a chase short.
const longest_walk = 12

// A watch that's begun before 05:00 stops then, to leave time for any last work.
const last_call: Turn = 54

pub const flask_size = 3
pub type Flask = Int where 0 <= it <= flask_size  // in cups

pub type Game {
  pub readonly night: Night,
  pub readonly now: Turn = 0,
  pub readonly square: Square = urn_square,
  pub readonly survey: Survey,
  rival: Rival,
  duties: [Duty; cast_size] = [:on_round; cast_size],
  pub readonly flask: Flask = flask_size,
  pub readonly is_lit: Bool = true,
  pub readonly secrets: Secrets = Secrets(),
  aware: [Bool; cast_size] = [false; cast_size],  // who knows that you're with them
  has_read_mast: Bool = false,
  pub readonly entries: List<Entry> = [],
}

pub fn Game.new(take night: Night) -> Game {
  claim not result.lets_rival_meddle_in_the_light()
  claim every person: Person { result.duty_of(person) == :on_round }

  Game { survey: Survey(night.dusk_ice), rival: Rival(night), night }
}

pub fn Game.is_over(self) -> Bool { @now == sunrise }
pub fn Game.wind(self) -> Direction { @night.weather.wind_at(@now) }

pub fn Game.duty_of(self, person: Person) -> Duty { @duties[Int(person)] }

pub fn Game.square_of(self, person: Person) -> Square {
  match person {
    :you => @square
    :lucian => @rival.square
    else => @duty_of(person).square_at(@night.round_of(person), @now)
  }
}

// Whoever is on their round is where it has them, which holds for all but Lucian until they're
// posted.
pub proof fn rounds_are_kept(game: Game, person: Person) {
  require person is not :you | :lucian and game.duty_of(person) == :on_round

  claim if game.square_of(person) returns square {
    square == game.night.round_of(person).square_at(game.now)
  }
}

// The wind, and everyone on their round but Lucian, go by the clock alone, whatever you've done.
pub proof fn night_carries_on(a: Game, b: Game, person: Person) {
  require identical(a.night, b.night) and a.now == b.now

  claim a.wind() == b.wind()
  claim if person is not :you | :lucian
      and a.duty_of(person) == :on_round
      and b.duty_of(person) == :on_round
      and a.square_of(person) returns square {
    b.square_of(person) == square
  }
}

// This person has a lantern on one side of the seam: yours if it's lit, or a lookout's on watch.
spec fn Game.has_light_on(self, seam: Seam, person: Person) -> Bool {
  if person == :you {
    @is_lit and seam.touches(@square)
  } else {
    @duty_of(person) is :on_watch(post) and seam.touches(post)
  }
}

spec fn Game.is_watched(self, seam: Seam) -> Bool {
  any person: Person { @has_light_on(seam, person) }
}

// Lucian has reached his seam and hasn't given up, though this person has a light on it.
spec fn Game.lets_rival_meddle_before(self, person: Person) -> Bool {
  @rival.errand is some(errand)
    and @rival.square == errand.seam.near
    and @has_light_on(errand.seam, person)
}

spec fn Game.lets_rival_meddle_in_the_light(self) -> Bool {
  any person: Person { @lets_rival_meddle_before(person) }
}

// The colleagues who are in the same square as you.
fn Game.company(self) -> List<Person> { colleagues.filter(person => @square_of(person) == @square) }

// What would become of the ice if the sun rose now, as it does once the night is over.
pub fn Game.breakup(self) -> Breakup {
  // Sunrise goes by the ice as it is, whatever the notebook says.
  claim result == Breakup(@survey.actual, @night.weather.wind_at(@now))

  Breakup(@survey.actual, @wind())
}

pub fn Game.finish(self) -> Finish { Finish(@breakup(), @night.stones) }

pub fn Game.dance(self) -> Pairing {
  // No two people finished closer to each other than both did to their partners.
  claim every a: Person, b: Person {
    a == b
      or @finish().gap(a, result.partner(a)) <= @finish().gap(a, b)
      or @finish().gap(b, result.partner(b)) <= @finish().gap(a, b)
  }

  pair_off(@finish())
}

// Two stones that firm ice joins, by however long a path, finish just as they lay to each other.
pub proof fn sheets_keep_their_shape(game: Game, path: [Square], a: Person, b: Person) {
  require game.survey.actual.is_firm_path(path, sunrise)
  require path.first() == game.night.stones.of(a) and path.last() == game.night.stones.of(b)

  spec stones = game.night.stones
  claim game.finish().of(a).x - game.finish().of(b).x
    == stones.of(a).column() - stones.of(b).column()
  claim game.finish().of(a).y - game.finish().of(b).y == stones.of(a).row() - stones.of(b).row()

  ice.firm_path_is_one_sheet(game.survey.actual, path, sunrise)
}

fn Game.whereabouts(self) -> [Square; cast_size] {
  claim every at, person in Person.all { result[at] == @square_of(person) }

  var squares = [@square; cast_size]
  for at, person in Person.all { squares[at] = @square_of(person) }
  squares
}

fn Game.confided_hopes(self) -> [Person?; cast_size] {
  claim every at, person in Person.all {
    if @secrets.knows(person) {
      result[at] == @night.hopes.partner(person)
    } else {
      result[at] is none
    }
  }

  var hopes: [Person?; cast_size] = [none; cast_size]
  for at, person in Person.all {
    if @secrets.knows(person) { hopes[at] = @night.hopes.partner(person) }
  }

  hopes
}

pub fn Game.notebook(self) -> Notebook {
  // Once you've read the mast and looked into every noise, your notes have all that sunrise depends
  // on.
  claim result.stones == @night.stones and result.ice.cups == @survey.actual.cups
  claim if result.has_read_mast { result.wind == @night.weather.wind_at(sunrise) }
  claim if result.doubted.is_empty() { result.ice == @survey.actual }

  // Until then, they're wrong only where they say that they may be.
  claim every seam in all_seams {
    result.doubted.has(seam.near) or result.ice.joint(seam) == @survey.actual.joint(seam)
  }

  Notebook {
    now: @now,
    whereabouts: @whereabouts(),
    duties: @duties,
    aware: @aware,
    flask: @flask,
    is_lit: @is_lit,
    present_wind: @wind(),
    stones: @night.stones,
    ice: @survey.noted,
    doubted: @survey.doubted(),
    wind: @night.weather.wind_at(if @has_read_mast { sunrise } else { @now }),
    has_read_mast: @has_read_mast,
    hopes: @confided_hopes(),
  }
}

pub fn Game.perform(edit self, order: Order) {
  // An order fails just when it's refused, and then changes nothing, not even the time.
  claim if (old self).refusal(order) is some(reason) {
    fails given and given == reason
  } else {
    succeeds
  }

  claim if fails { identical(self, old self) }

  // No order moves a stone, or changes anything else that was settled at dusk.
  claim identical(@night, old @night)

  // No order walks you for more than two hours.
  claim if order is :wait(_) | :watch {
    @square == old @square
  } else {
    @now <= old @now + 12 + order.job_turns()
  }

  // Work that can be done from where you stand is done from there.
  claim if order is :work(deed) and deed.worksite(old @square) == old @square {
    @square == old @square
  }

  claim @is_accounted_for_since(old self)
  claim if @lets_rival_meddle_in_the_light() { (old self).lets_rival_meddle_in_the_light() }

  if @refusal(order) is some(refusal) { fail refusal }
  if @walk_for(order) { @do_job(order) }
}

// What's left of an order once you've got there.
fn Game.do_job(edit self, order: Order) {
  claim @square == old @square
  claim order is :wait(_) | :watch or @now <= old @now + order.job_turns()
  claim @is_accounted_for_since(old self)
  claim if @lets_rival_meddle_in_the_light() { (old self).lets_rival_meddle_in_the_light() }

  if order is not :walk(_) | :find(_) and @refusal(order) is some(refusal) {
    @note(:thwarted(refusal))
    return
  }

  match order {
    :walk(_) | :find(_) => {}
    :wait(until) => {
      @note(:waited)
      is_dozing = until - @now > longest_attentive_wait
      while @now < until {
        if is_dozing { @pass_turn() } else { @stay_a_turn() }
      }
    }
    :watch => @watch()
    :work(deed) => @work(deed)
    :fill_flask => {
      @flask = flask_size
      @note(:filled_flask)
      @stay_a_turn()
    }
    :read_mast => {
      @has_read_mast = true
      weather = @night.weather
      @note(:read_mast(weather.veers.filter(turn => turn > @now), weather.wind_at(sunrise)))
      @stay_a_turn()
    }
    :talk(person) => {
      @aware[Int(person)] = true
      bystander = @company().first_where(other => other != person)
      @note(:talked(person, @secrets.ask(person, bystander)))
      @stay_a_turn()
    }
    :offer_punch(person) => {
      @aware[Int(person)] = true
      @flask -= 1
      @secrets.learn(person)
      @note(:shared_punch(person))
      @stay_a_turn()
    }
    :post(person, post) => {
      @aware[Int(person)] = true
      @flask -= 1
      @duties[Int(person)] = :on_the_way(@square, post)
      @note(:posted(person, post))
      @stay_a_turn()
    }
    :dismiss(person) => {
      @duties[Int(person)] = :returning(@square_of(person))
      @note(:dismissed(person))
    }
    :set_lantern(is_lit) => {
      @is_lit = is_lit
      @note(:set_lantern(is_lit))
      if is_lit { @look_around(:you) }
    }
  }
}

pub fn Game.refusal(self, order: Order) -> Refusal? {
  if @is_over() { return :night_is_over }
  match order {
    :walk(square) if square == @square => :already_there
    :find(:you) | :talk(:you) | :offer_punch(:you) | :post(:you, _) => :only_myself
    :find(person) if @square_of(person) == @square => :already_there
    :offer_punch(person) if @secrets.knows(person) => :already_confided
    :post(:lucian, _) => :rival_as_lookout
    :post(person, _) if not @secrets.knows(person) => :has_not_confided
    :post(_, post) if @duties.any(duty => duty.post() == post) => :post_is_taken
    :dismiss(person) if @duty_of(person).post() is none => :not_a_lookout
    :work(_) | :read_mast if not @is_lit => :too_dark
    :work(:pour(_)) | :offer_punch(_) | :post(_, _) if @flask == 0 => :flask_is_empty
    :work(deed) => {
      deed.obstacle_from(@square, @survey.noted, @now).map(obstacle => Refusal.pointless(obstacle))
    }
    :fill_flask if @flask == flask_size => :flask_is_full
    :set_lantern(is_lit) if is_lit == @is_lit => :lantern_is_already(is_lit)
    else => none
  }
}

// Where you have to stand to carry out the order.
fn Game.destination(self, order: Order) -> Square {
  match order {
    :walk(square) => square
    :find(person) | :talk(person) | :offer_punch(person) | :post(person, _) => @square_of(person)
    :wait(_) | :watch | :dismiss(_) | :set_lantern(_) => @square
    :work(deed) => deed.worksite(@square)
    :fill_flask => urn_square
    :read_mast => mast_square
  }
}

// Waits for news. Comings and goings aren't noted, so they don't count.
fn Game.watch(edit self) {
  claim @is_accounted_for_since(old self)
  claim if @lets_rival_meddle_in_the_light() { (old self).lets_rival_meddle_in_the_light() }

  @note(:kept_watch)
  until = if @now < last_call { last_call } else { sunrise }
  entries_before = @entries.size
  while @now < until and @entries.size == entries_before {
    invariant @is_accounted_for_since(old self)

    @pass_turn()
  }
}

fn Game.work(edit self, deed: Deed) {
  claim @now == old @now + deed.turns()
  claim @is_accounted_for_since(old self)
  claim if @lets_rival_meddle_in_the_light() { (old self).lets_rival_meddle_in_the_light() }

  @survey.work(deed, @now)
  if deed is :pour(_) { @flask -= 1 }
  @note(:worked(deed))
  if deed is :saw(seam) and @survey.noted.sheets(sunrise).joins(seam.near, seam.far) {
    @note(:sheet_still_whole)
  }

  for _ in 0..deed.turns() {
    invariant @is_accounted_for_since(old self)

    @stay_a_turn()
  }
}

// Returns false if the sun rises on the way, or if you give up a chase.
fn Game.walk_for(edit self, order: Order) -> Bool {
  claim if (old self).destination(order) == old @square { @square == old @square }
  claim @now <= old @now + 12
  claim @is_accounted_for_since(old self)
  claim if @lets_rival_meddle_in_the_light() { (old self).lets_rival_meddle_in_the_light() }

  set_out = @now
  while not @is_over() and @destination(order) != @square and @now - set_out < longest_walk {
    @square = @square.step_toward(@destination(order))
    @pass_turn()
  }

  if @now > set_out { @note(:walked(@square)) }
  if @is_over() { return false }

  if order.quarry() is some(person) and @square_of(person) != @square {
    @note(:gave_up_following(person))
    return false
  }

  true
}

fn Game.note(edit self, take event: Event) { @entries.push(Entry { at: @now, event }) }
