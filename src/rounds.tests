// Colleagues keep to their rounds, whatever I do.
import ./cast { colleagues }
import ./events { Entry }
import ./fixtures { plain_night }
import ./game { Game }
import ./orders { Order }
import ./player { play_at_random }

test "a round lingers at each stop, and starts again" {
  round = Round { stops: [:a1, :c1, :b1], linger: 3 }
  var path = List<Text>()
  for turn in 0..12 { path.push(round.square_at(turn).name) }
  expect path.join(" ") == "a1 a1 a1 b1 c1 c1 c1 b1 b1 b1 a1 a1"
}

test "nobody moves more than a square in a turn" (round: Round, now: Turn) {
  if now > 0 {
    expect round.square_at(now - 1).steps_to(round.square_at(now)) <= 1
  }
}

test "colleagues make their rounds whether or not you watch" {
  var watching = Game(plain_night()), away = Game(plain_night())
  for turn in 1..=10 { watching.perform(:wait(turn)) }
  away.perform(:walk(:a1))
  away.perform(:wait(10))
  expect watching.square_of(:gus) == :e2 and away.square_of(:gus) == :e2
  expect watching.entries.has(Entry { at: 6, event: :moved_on(:gus, :d4) })
}

test "nothing that you do alters the wind, or the round of anyone unposted but Lucian" (
  seed: Int,
  orders: List<Order>,
) {
  busy = play_at_random(seed, orders)
  var idle = Game(busy.night)
  idle.perform(:wait(busy.now))
  expect idle.present_wind() == busy.present_wind()
  for person in colleagues {
    is_posted = busy.entries.any(entry => entry.event is :posted(lookout, _) and lookout == person)
    if person != :lucian and not is_posted {
      expect idle.square_of(person) == busy.square_of(person)
    }
  }
}
