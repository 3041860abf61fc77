// Walks to a square, and then chases, which are walks to a person.
import ./cast { Person, colleagues }
import ./clock { time_of }
import ./deal { deal }
import ./fixtures { plain_night }
import ./game { Game }
import ./lake { Square }
import ./orders { Order }
import ./player {
  drawn_night, entries_on, expect_told, last_reply, play_at_random, playing, typed, unwrapped,
}
import ./session { Session }

test "a walk takes a turn for each square" {
  var game = Game(plain_night())
  game.perform(:walk(:a1))
  expect game.square == :a1 and game.now == 5
  expect game.perform(:walk(:a1)) fails :already_there
}

test "a walk is entered in the notebook, and ends with a look around" {
  expect last_reply(["east"]).starts_with("20:10 Proceeded to D4. D4, the Dance Floor.")
  expect last_reply(["east"]).contains("Stone present: Firmware Update (Kwame's).")
  expect last_reply(["east"]).contains("Seams: north open, east frozen, west frozen.")
}

test "sunrise ends a walk halfway, and nothing can be done afterward" {
  var game = Game(plain_night())
  game.perform(:wait(58))
  game.perform(:walk(:a1))
  expect game.is_over() and game.square == :a4
  expect game.perform(:walk(:a1)) fails :night_is_over
}

test "a job that's somewhere else begins with the walk there" {
  expect last_reply(["pour a4"]).starts_with("20:20 Proceeded to A4. 20:20 Spilled one cup")
}

test "an order is dropped after its walk only because of something learned on the way" (
  seed: Int,
  orders: List<Order>,
  last: Order,
) {
  var game = play_at_random(seed, orders)
  entries_before = game.entries.size
  game.perform(last) catch _ {}
  events = game.entries[entries_before..].map(entry => entry.event)
  expect events.any(event => event is :found_changed(_, _, _) | :overheard(_))
    or not events.any(event => event is :thwarted(_))
}

test "you can catch up with someone who is walking away" {
  var game = Game(plain_night())
  expect game.perform(:find(:gus)) fails :already_there
  game.perform(:wait(7))
  game.perform(:find(:gus))
  expect game.square == :e2 and game.whereabouts().company() == [:gus, :juno]
}

test "a chase is given up after two hours, and no cup is spent" {
  var session = playing(deal(214), ["wait 290"])
  expect session.answer("when offer Lucian punch").lines
    == ["That would take 120 minutes, and leave me at A2 at 02:50, still behind."]

  page = session.answer("offer Lucian punch")
  expect entries_on(page).last_items(2)
    == ["02:50 Proceeded to A2.", "02:50 Gave up following Lucian, for now."]
  expect unwrapped(page)
    .ends_with("[02:50 | A2 | wind from the south | 3 cups of punch | lantern lit]")
  expect unwrapped(session.answer("notes")).contains("Lucian no data")
}

test "a chase succeeds if I catch up in its last turn, and otherwise can be taken up again" {
  var session = playing(deal(41), ["wait 240"])
  expect session.answer("when talk to Lucian").lines
    == ["That would take 130 minutes, and leave me at D3 at 02:10."]

  _ = session.answer("wait")
  expect session.answer("when find Lucian").lines
    == ["That would take 120 minutes, and leave me at D3 at 02:10, still behind."]
  expect entries_on(session.answer("find Lucian")).last_items(2)
    == ["02:10 Proceeded to D3.", "02:10 Gave up following Lucian, for now."]
  expect entries_on(session.answer("find Lucian")).last() == "02:20 Proceeded to D2."
}

test "a chase whose last turn ends at sunrise has no entry for giving up" {
  var session = playing(deal(829), ["wait 480"])
  expect_told(session, "when find Lucian", "That would take until sunrise.")
  expect entries_on(session.answer("find Lucian")) == [
    "04:20 B2-B3 is open water now. Survey corrected.",
    "04:20 A3-B3 is open water now. Survey corrected.",
    "04:40 A1-A2 is open water now. Survey corrected.",
    "06:00 Proceeded to E2.",
  ]
  expect session.is_over()
}

// A plain model of a chase, in which I order each step myself, twelve times at most.
fn followed(take game: Game, person: Person) -> Game {
  for _ in 0..12 {
    if game.is_over() or game.square_of(person) == game.square { break }
    game.perform(:walk(game.square.step_toward(game.square_of(person))))
  }

  game
}

// Tries each order that would walk me to this person.
fn expect_chases_as_modeled(session: Session, person: Person) {
  model = followed(session.game, person)
  is_behind = model.square_of(person) != model.square and not model.is_over()
  for order in [Order.find(person), :talk(person), :offer_punch(person), :post(person, :a1)] {
    if session.game.refusal(order) is not none { continue }

    var chaser = copy session
    told = unwrapped(chaser.answer("when {typed(order)}"))
    entries = entries_on(chaser.answer(typed(order)))
    game = chaser.game
    job_turns = if is_behind or model.is_over() or order is :find(_) { 0 } else { 1 }
    expect (game.square, game.now) == (model.square, model.now + job_turns)
    expect told.ends_with("still behind.") == is_behind
    expect entries.any(entry => entry.contains("Gave up")) == is_behind
    if job_turns == 0 {
      expect (game.flask, game.secrets, game.duty_of(person))
        == (model.flask, model.secrets, model.duty_of(person))
    }

    if is_behind {
      expect entries.last_items(2) == [
        "{time_of(model.now)} Proceeded to {model.square.label()}.",
        "{time_of(model.now)} Gave up following {person.title}, for now.",
      ]
    }
  }
}

fn expect_chases_all_night(take session: Session, person: Person) {
  while not session.is_over() {
    expect_chases_as_modeled(session, person)
    _ = session.answer("wait")
  }
}

test "a chase of anyone, begun at any time, goes as a plain model does" (
  seed: Int,
  square: Square,
  person: Person,
) {
  session = playing(drawn_night(seed), ["go {square.name}"])
  expect_chases_all_night(session, person)
}

// Few chases are long. On night 829, the twelfth turn of one for Lucian ends at sunrise. On night
// 276, Kwame can't be caught even on his round, and once he has confided I can try to post him.
test "even the longest chases go as a plain model does" {
  (seed, lines): (Int, List<Text>) =
    each((214, []), (829, []), (276, []), (276, ["offer kwame", "fill"]))
  session = playing(deal(seed), lines)
  for person in colleagues { expect_chases_all_night(session, person) }
}
