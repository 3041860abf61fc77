// What the world does in each turn, whatever you're doing.
part of game

// Of those who could report a thing, the first does.
const observers: List<Person> = [Person.you][..] + colleagues

// When you stand still, you notice who comes and goes.
fn Game.stay_a_turn(edit self) {
  claim @now == old @now + 1
  claim @is_accounted_for_since(old self)
  claim not @lets_rival_meddle_in_the_light()

  before = @whereabouts().company()
  @pass_turn()
  after = @whereabouts().company()
  for person in colleagues {
    if after.has(person) and not before.has(person) { @note(:came_by(person)) }
    if before.has(person) and not after.has(person) { @note(:moved_on(person, @square_of(person))) }
  }
}

// The world moves on only here, and does so wherever you are.
fn Game.pass_turn(edit self) {
  claim @now == old @now + 1
  claim @is_accounted_for_since(old self)

  // No turn ends with Lucian at work in a lantern's light.
  claim not @lets_rival_meddle_in_the_light()

  // Only the weather changes a seam that's watched, even by a lookout who has just arrived.
  claim every seam: Seam {
    if @is_watched(seam) and @survey.actual.joint(seam) != (old @survey).actual.joint(seam) {
      @has_snap_at(seam)
    }
  }

  claim @has_seen_just_what_is_watched_since(old self)
  claim @has_true_corrections_since(old self)

  @now += 1
  @move_lookouts()
  @run_weather()
  @run_rival()
  @part_company()
  @observe()
}

fn Game.move_lookouts(edit self) {
  claim @is_accounted_for_since(old self) and @has_no_corrections_since(old self)

  for person in colleagues {
    before = @duty_of(person)
    @duties[Int(person)] = before.advanced(@night.round_of(person), @now)
    if before is :on_the_way(_, _) and @duty_of(person) is :on_watch(post) {
      @note(:reached_post(person, post))
    }
  }
}

// A gust or a frost is due at this seam in this turn.
spec fn Game.has_snap_at(self, seam: Seam) -> Bool {
  any snap in @night.weather.snaps { snap.at == @now and snap.seam == seam }
}

fn Game.run_weather(edit self) {
  claim @is_accounted_for_since(old self) and @has_no_corrections_since(old self)
  claim every seam: Seam {
    @survey.actual.joint(seam) == (old @survey).actual.joint(seam) or @has_snap_at(seam)
  }

  if @night.weather.veers.has(@now) { @note(:wind_veered(@present_wind())) }
  for snap in @night.weather.snaps.filter(snap => snap.at == @now) {
    invariant @is_accounted_for_since(old self) and @has_no_corrections_since(old self)

    if not snap.changes(@survey.actual) { continue }
    @survey.disturb(snap.seam, snap.joint())
    @note(:heard_snap(snap.kind, snap.seam.near))
  }
}

fn Game.run_rival(edit self) {
  claim @is_accounted_for_since(old self) and @has_no_corrections_since(old self)

  // Lucian never changes a seam that has a lantern on either side of it.
  claim every seam: Seam {
    if @is_watched(seam) {
      @survey.actual.joint(seam) == (old @survey).actual.joint(seam)
    }
  }

  for done, person in observers {
    invariant identical(self, old self)
    invariant every earlier in observers[..done] { not @lets_rival_meddle_before(earlier) }

    if @catch_rival(person) { return }
  }

  mischief = @rival.act(@night, @survey.actual, @now) else return
  if mischief is :finished(errand) { @survey.disturb(errand.seam, errand.joint) }
  @note(:rival(mischief))
}

// Whoever ends a turn in another square no longer knows where you are.
fn Game.part_company(edit self) {
  for person in colleagues {
    if @aware[Int(person)] and @square_of(person) != @square { @aware[Int(person)] = false }
  }
}

fn Game.observe(edit self) {
  claim @is_accounted_for_since(old self)
  claim not @lets_rival_meddle_in_the_light()
  claim @has_seen_just_what_is_watched_since(old self)
  claim @has_true_corrections_since(old self)

  if not @is_lit { @eavesdrop() }
  for done, person in observers {
    invariant @is_accounted_for_since(old self) and @has_true_corrections_since(old self)

    // Whoever has looked has put Lucian off, if he was in their light.
    invariant every earlier in observers[..done] { not @lets_rival_meddle_before(earlier) }

    @look_around(person)
  }
}

fn Game.look_around(edit self, person: Person) {
  claim @is_accounted_for_since(old self)
  claim @has_true_corrections_since(old self)
  claim not @lets_rival_meddle_before(person)
  claim @rival.errand is none or @rival == old @rival

  // A lantern shows the seams around its own square, and no others.
  claim every seam: Seam {
    @survey.noted.joint(seam)
      == if @has_light_on(seam, person) {
        @survey.actual.joint(seam)
      } else {
        (old @survey).noted.joint(seam)
      }
  }

  lantern = @lantern_of(person) else return
  corrected = @survey.inspect(lantern)
  for done, seam in corrected {
    invariant (old @entries).is_prefix_of(@entries) and @entries.size == old @entries.size + done
    invariant every at in 0..done { @entries[old @entries.size + at].event.shows(corrected[at]) }

    @note(:found_changed(seam, @survey.noted.joint(seam), by: person))
  }

  _ = @catch_rival(person)
}

// Someone who thinks that they're alone with their stone tells it everything.
fn Game.eavesdrop(edit self) {
  [person] = @whereabouts().company() else return
  if @aware[Int(person)] { return }
  if @night.stones.of(person) == @square and not @secrets.knows(person) {
    @secrets.learn(person)
    @note(:overheard(person))
  }
}

// Where this person has a lantern on the ice. Yours has to be lit, and a lookout has to be on
// watch.
fn Game.lantern_of(self, person: Person) -> Square? {
  if person == :you {
    return if @is_lit { some(@square) } else { none }
  }

  if @duty_of(person) is :on_watch(post) { post } else { none }
}

// Returns whether this person's lantern has put Lucian off.
fn Game.catch_rival(edit self, person: Person) -> Bool {
  lantern = @lantern_of(person) else return false
  is_caught = @rival.give_up_if_seen(lantern)
  if is_caught { @note(:rival(:caught(by: person))) }
  is_caught
}
