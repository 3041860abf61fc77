import ./deeds { freezing_turns }
import ./fixtures { happy_couples, plain_night }
import ./ice { Joint }
import ./player { play_at_random }

test "the wind veers while you walk" {
  var game = Game(plain_night())
  game.perform(:wait(8))
  game.perform(:walk(:a1))
  expect game.present_wind() == :south
  expect game.entries.has(Entry { at: 10, event: :wind_veered(:south) })
}

test "colleagues make their rounds whether or not you watch" {
  var watching = Game(plain_night()), away = Game(plain_night())
  for turn in 1..=10 { watching.perform(:wait(turn)) }
  away.perform(:walk(:a1))
  away.perform(:wait(10))
  expect watching.square_of(:gus) == :e2 and away.square_of(:gus) == :e2
  expect watching.entries.has(Entry { at: 6, event: :moved_on(:gus, :d4) })
}

// No one seam can spoil the plain night. With Gerald's ice rotten, he stops dangerously near
// Tenure.
fn meddled_night() -> Night {
  var night = Night { ..plain_night(), sorties: [1] }
  night.dusk_ice.cups[Int(Square.a3)] = 2
  night
}

// Waits until Lucian can be heard at work, and returns the seam that he's working on.
fn wait_for_meddling(edit game: Game) -> Seam {
  loop {
    game.perform(:wait(game.now + 1))
    if game.entries.last()?.event is some(:rival(:began(errand))) { return errand.seam }
  }
}

test "left alone, Lucian spoils a perfect night, and his work can be undone" {
  var game = Game(meddled_night())
  spoiled = wait_for_meddling(edit game)
  game.perform(:wait(45))
  expect happy_couples(game) < 4 and game.survey.doubted() == [spoiled.near]

  game.perform(:walk(spoiled.near))
  is_open = game.survey.noted.joint(spoiled) is :open
  game.perform(:work(if is_open { :freeze(spoiled) } else { :saw(spoiled) }))
  game.perform(:wait(sunrise))
  expect happy_couples(game) == 4
}

test "a lit lantern on either side of the seam puts Lucian off, and a dark one doesn't" {
  var rehearsal = Game(meddled_night())
  target = wait_for_meddling(edit rehearsal)
  is_lit = each(true, false)

  var game = Game(Night { ..meddled_night(), sorties: [20] })
  game.perform(:walk(each(target.near, target.far)))
  if not is_lit { game.perform(:set_lantern(false)) }
  game.perform(:wait(sunrise))
  expect game.entries.any(entry => entry.event == :rival(:caught(by: :you))) == is_lit
  expect (happy_couples(game) == 4) == is_lit
}

test "Lucian is put off at once, even if the lantern is gone a turn later" {
  var rehearsal = Game(meddled_night())
  target = wait_for_meddling(edit rehearsal)

  var game = Game(Night { ..meddled_night(), sorties: [20] })
  game.perform(:set_lantern(false))
  game.perform(:walk(each(target.near, target.far)))
  _ = wait_for_meddling(edit game)
  game.perform(:set_lantern(true))
  game.perform(each(Order.set_lantern(false), :walk(:e4)))
  game.perform(:wait(sunrise))
  expect game.entries.any(entry => entry.event == :rival(:caught(by: :you)))
  expect happy_couples(game) == 4
}

test "Lucian is put off as he arrives, if the lantern is there first" {
  var rehearsal = Game(meddled_night())
  target = wait_for_meddling(edit rehearsal)

  var game = Game(Night { ..meddled_night(), sorties: [20] })
  game.perform(:walk(target.far))
  game.perform(:wait(20))
  while game.square_of(:lucian) != target.near { game.perform(:wait(game.now + 1)) }
  game.perform(:walk(:e4))
  game.perform(:wait(sunrise))
  expect happy_couples(game) == 4
}

test "with the mast read and no noise left unexplained, the forecast comes true" (
  seed: Int,
  orders: List<Order>,
) {
  var game = play_at_random(seed, orders)
  game.perform(:set_lantern(true)) catch _ {}
  game.perform(:read_mast) catch _ {}
  game.perform(:wait(50)) catch _ {}
  while not game.is_over() and game.notebook().doubted.first() is some(square) {
    game.perform(:walk(square))
  }

  notebook = game.notebook()
  if not notebook.doubted.is_empty() or not notebook.has_read_mast { return }
  game.perform(:wait(sunrise)) catch :night_is_over {}
  expect Finish(Breakup(notebook.ice, notebook.expected_wind), notebook.stones)
    == Finish(Breakup(game.survey.actual, game.present_wind()), game.night.stones)
}

test "nothing that you do alters the wind, or the round of anyone unposted but Lucian" (
  seed: Int,
  orders: List<Order>,
) {
  busy = play_at_random(seed, orders)
  var idle = Game(busy.night)
  idle.perform(:wait(busy.now))
  expect idle.present_wind() == busy.present_wind()
  for person in colleagues {
    is_posted = busy.entries.any(entry => entry.event is :posted(lookout, _) and lookout == person)
    if person != :lucian and not is_posted {
      expect idle.square_of(person) == busy.square_of(person)
    }
  }
}

test "whatever you do, every veer, gust, frost and sortie comes at its time" (
  seed: Int,
  orders: List<Order>,
) {
  var game = play_at_random(seed, orders)
  game.perform(:wait(sunrise)) catch :night_is_over {}
  night = game.night
  expect times_of(game, event => event is :wind_veered(_)) == night.weather.veers
  expect times_of(game, event => event == :rival(:set_out)) == night.sorties

  // Each sortie ends one way or the other, by 04:10.
  endings = times_of(game, event => event is :rival(:caught(_) | :finished(_)))
  expect endings.size == 3 and endings[2] <= 49

  // In each turn the weather comes first, and then the work that's entered at that time.
  var ice = copy night.dusk_ice, noises = List<Entry>()
  for turn in 0..=sunrise {
    for snap in night.weather.snaps.filter(snap => snap.at == turn) {
      joint: Joint = if snap.kind == :gust { :open } else { :closed(turn) }
      if (joint is :open) == (ice.joint(snap.seam) is :open) { continue }
      ice.set_joint(snap.seam, joint)
      noises.push(Entry { at: turn, event: :heard_snap(snap.kind, snap.seam.near) })
    }

    for entry in game.entries.filter(entry => entry.at == turn) {
      match entry.event {
        :rival(:finished(errand)) => ice.set_joint(errand.seam, errand.joint)
        :worked(:saw(cut)) => ice.set_joint(cut, :open)
        :worked(:freeze(packed)) => ice.set_joint(packed, :closed(turn + 3))
        :worked(:pour(square)) => ice.cups[Int(square)] += 1
        else => {}
      }
    }
  }

  expect game.survey.actual == ice
  expect game.entries.filter(entry => entry.event is :heard_snap(_, _)) == noises
}

fn times_of(game: Game, is_wanted: fn(Event) -> Bool) -> List<Turn> {
  game.entries.filter(entry => is_wanted(entry.event)).map(entry => entry.at)
}

test "Lucian makes three sorties, and the last leaves time to cross the grid and freeze a seam" (
  seed: Int,
) {
  var game = play_at_random(seed, [])
  game.perform(:set_lantern(false))
  game.perform(:wait(sunrise))
  finished = game.entries.filter(entry => entry.event is :rival(:finished(_)))
  expect finished.size == 3
  expect finished[2].at + Square.a1.steps_to(:e4) + freezing_turns <= sunrise
}
