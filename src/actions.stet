// Carrying out an order: whether it's refused, the walk to where it's done, and then the job.
part of game

// Two hours. That's enough to cross the grid, so it only ever cuts a chase short.
const longest_walk = 12

// What every order has to keep to, and so each step of one. There's an entry for every change, and
// Lucian isn't left at work in a lantern's light unless he was before. He isn't in a new game, so
// this shows that no run of orders ever leaves him there.
spec fn Game.has_played_fair_since(self, before: Game) -> Bool {
  @is_accounted_for_since(before)
    and if @lets_rival_meddle_in_the_light() { before.lets_rival_meddle_in_the_light() }
}

pub fn Game.perform(edit self, order: Order) {
  // An order fails just when it's refused, and then changes nothing, not even the time.
  claim if (old self).refusal(order) is some(reason) {
    fails given and given == reason
  } else {
    succeeds
  }

  claim if fails { identical(self, old self) }

  // No order moves a stone, or changes anything else that was settled at dusk.
  claim identical(@night, old @night)

  // No order walks you for more than two hours.
  claim if order is :wait(_) | :watch {
    @square == old @square
  } else {
    @now <= old @now + 12 + order.job_turns()
  }

  // Work that can be done from where you stand is done from there.
  claim if order is :work(deed) and deed.worksite(old @square) == old @square {
    @square == old @square
  }

  // Every change has its entry, and a lantern always puts Lucian off.
  claim @has_played_fair_since(old self)

  if @refusal(order) is some(refusal) { fail refusal }
  if @walk_to(order.destination(@square)) { @do_job(order) }
}

pub fn Game.refusal(self, order: Order) -> Refusal? {
  if @is_over() { return :night_is_over }
  match order {
    :walk(square) if square == @square => :already_there
    :find(:you) | :talk(:you) | :offer_punch(:you) | :post(:you, _) => :only_myself
    :find(person) if @square_of(person) == @square => :already_there
    :offer_punch(person) if @secrets.knows(person) => :already_confided
    :post(:lucian, _) => :rival_as_lookout
    :post(person, _) if not @secrets.knows(person) => :has_not_confided
    :post(_, post) if @duties.any(duty => duty.post() == post) => :post_is_taken
    :dismiss(person) if @duty_of(person).post() is none => :not_a_lookout
    :work(_) | :read_mast if not @is_lit => :too_dark
    :work(:pour(_)) | :offer_punch(_) | :post(_, _) if @flask == 0 => :flask_is_empty
    :work(deed) => {
      deed.obstacle_from(@square, @survey.noted, @now).map(obstacle => Refusal.pointless(obstacle))
    }
    :fill_flask if @flask == flask_size => :flask_is_full
    :set_lantern(is_lit) if is_lit == @is_lit => :lantern_is_already(is_lit)
    else => none
  }
}

// Where you'd have to stand to be at the destination now.
fn Game.locate(self, destination: Destination) -> Square {
  match destination {
    :square(square) => square
    :person(person) => @square_of(person)
  }
}

// Returns false if the sun rises on the way, or if you give up a chase.
fn Game.walk_to(edit self, destination: Destination) -> Bool {
  claim if (old self).locate(destination) == old @square { @square == old @square }
  claim @now <= old @now + 12
  claim @has_played_fair_since(old self)

  set_out = @now
  while not @is_over() and @locate(destination) != @square and @now - set_out < longest_walk {
    @square = @square.step_toward(@locate(destination))
    @pass_turn()
  }

  if @now > set_out { @note(:walked(@square)) }
  if @is_over() { return false }

  if destination is :person(person) and @square_of(person) != @square {
    @note(:gave_up_following(person))
    return false
  }

  true
}

// What's left of an order once you've got there.
fn Game.do_job(edit self, order: Order) {
  claim @square == old @square
  claim order is :wait(_) | :watch or @now <= old @now + order.job_turns()
  claim @has_played_fair_since(old self)

  if order is :walk(_) | :find(_) { return }
  if @refusal(order) is some(refusal) {
    @note(:thwarted(refusal))
    return
  }

  // Whoever you have business with knows that you're there. Just finding them isn't enough.
  if order.destination(@square) is :person(person) { @aware[Int(person)] = true }

  match order {
    :walk(_) | :find(_) => {}
    :wait(until) => @wait(until)
    :watch => @watch()
    :work(deed) => @work(deed)
    :fill_flask => {
      @flask = flask_size
      @note(:filled_flask)
      @stay_a_turn()
    }
    :read_mast => {
      @has_read_mast = true
      weather = @night.weather
      @note(:read_mast(weather.veers.filter(turn => turn > @now), weather.wind_at(sunrise)))
      @stay_a_turn()
    }
    :talk(person) => {
      bystander = @whereabouts().company().first_where(other => other != person)
      @note(:talked(person, @secrets.ask(person, bystander)))
      @stay_a_turn()
    }
    :offer_punch(person) => {
      @flask -= 1
      @secrets.learn(person)
      @note(:shared_punch(person))
      @stay_a_turn()
    }
    :post(person, post) => {
      @flask -= 1
      @duties[Int(person)] = :on_the_way(@square, post)
      @note(:posted(person, post))
      @stay_a_turn()
    }
    :dismiss(person) => {
      @duties[Int(person)] = :returning(@square_of(person))
      @note(:dismissed(person))
    }
    :set_lantern(is_lit) => {
      @is_lit = is_lit
      @note(:set_lantern(is_lit))
      if is_lit { @look_around(:you) }
    }
  }
}

fn Game.work(edit self, deed: Deed) {
  claim @now == old @now + deed.turns()
  claim @has_played_fair_since(old self)

  @survey.work(deed, @now)
  if deed is :pour(_) { @flask -= 1 }
  @note(:worked(deed))
  if deed is :saw(seam) and @survey.noted.sheets(sunrise).joins(seam.near, seam.far) {
    @note(:sheet_still_whole)
  }

  for _ in 0..deed.turns() {
    invariant @is_accounted_for_since(old self)

    @stay_a_turn()
  }
}
