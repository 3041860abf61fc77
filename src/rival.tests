// Lucian's sorties, and how my lantern stops him. lookouts.tests has how a lookout's does.
import ./deeds { freezing_turns }
import ./fixtures { happy_couples, plain_night }
import ./game { Game }
import ./orders { Order }
import ./player { drawn_night, play_at_random }

// Happy couples count for more than any distance.
fn harm(night: Night, take ice: Ice, seam: Seam) -> Int {
  ice.set_joint(seam, if ice.joint(seam) is :open { :closed(0) } else { :open })
  finish = Finish(Breakup(ice, night.weather.wind_at(sunrise)), night.stones)
  pairing = pair_off(finish)
  night.hopes.couples().sum(couple => {
    is_parted = pairing.partner(couple.first) != couple.second
    (if is_parted { 10_000 } else { 0 }) + finish.gap(couple.first, couple.second)
  })
}

test "Lucian picks the seam that does the most harm" (seed: Int) {
  night = drawn_night(seed)
  chosen = harm(night, night.dusk_ice, worst_errand(night, night.dusk_ice, 0).seam)
  expect all_seams.all(seam => harm(night, night.dusk_ice, seam) <= chosen)
}

test "Lucian makes three sorties, and the last leaves time to cross the grid and freeze a seam" (
  seed: Int,
) {
  var game = play_at_random(seed, [])
  game.perform(:set_lantern(false))
  game.perform(:wait(sunrise))
  finished = game.entries.filter(entry => entry.event is :rival(:finished(_)))
  expect finished.size == 3
  expect finished[2].at + Square.a1.steps_to(:e4) + freezing_turns <= sunrise
}

// No one seam can spoil the plain night. With Gerald's ice rotten, he stops dangerously near
// Tenure.
fn meddled_night() -> Night {
  var night = Night { ..plain_night(), sorties: [1] }
  night.dusk_ice.cups[Int(Square.a3)] = 2
  night
}

// Waits until Lucian can be heard at work, and returns the seam that he's working on.
fn wait_for_meddling(edit game: Game) -> Seam {
  loop {
    game.perform(:wait(game.now + 1))
    if game.entries.last()?.event is some(:rival(:began(errand))) { return errand.seam }
  }
}

test "left alone, Lucian spoils a perfect night, and his work can be undone" {
  var game = Game(meddled_night())
  spoiled = wait_for_meddling(edit game)
  game.perform(:wait(45))
  expect happy_couples(game) < 4 and game.survey.doubted() == [spoiled.near]

  game.perform(:walk(spoiled.near))
  is_open = game.survey.noted.joint(spoiled) is :open
  game.perform(:work(if is_open { :freeze(spoiled) } else { :saw(spoiled) }))
  game.perform(:wait(sunrise))
  expect happy_couples(game) == 4
}

test "a lit lantern on either side of the seam puts Lucian off, and a dark one doesn't" {
  var rehearsal = Game(meddled_night())
  target = wait_for_meddling(edit rehearsal)
  is_lit = each(true, false)

  var game = Game(Night { ..meddled_night(), sorties: [20] })
  game.perform(:walk(each(target.near, target.far)))
  if not is_lit { game.perform(:set_lantern(false)) }
  game.perform(:wait(sunrise))
  expect game.entries.any(entry => entry.event == :rival(:caught(by: :you))) == is_lit
  expect (happy_couples(game) == 4) == is_lit
}

test "Lucian is put off at once, even if the lantern is gone a turn later" {
  var rehearsal = Game(meddled_night())
  target = wait_for_meddling(edit rehearsal)

  var game = Game(Night { ..meddled_night(), sorties: [20] })
  game.perform(:set_lantern(false))
  game.perform(:walk(each(target.near, target.far)))
  _ = wait_for_meddling(edit game)
  game.perform(:set_lantern(true))
  game.perform(each(Order.set_lantern(false), :walk(:e4)))
  game.perform(:wait(sunrise))
  expect game.entries.any(entry => entry.event == :rival(:caught(by: :you)))
  expect happy_couples(game) == 4
}

test "Lucian is put off as he arrives, if the lantern is there first" {
  var rehearsal = Game(meddled_night())
  target = wait_for_meddling(edit rehearsal)

  var game = Game(Night { ..meddled_night(), sorties: [20] })
  game.perform(:walk(target.far))
  game.perform(:wait(20))
  while game.square_of(:lucian) != target.near { game.perform(:wait(game.now + 1)) }
  game.perform(:walk(:e4))
  game.perform(:wait(sunrise))
  expect happy_couples(game) == 4
}
