// These play whole lines, on night 5 and then on generated nights.
import ./cast { Person, colleagues }
import ./events { Entry }
import ./fixtures { plain_night }
import ./game { Game }
import ./lake { all_seams }
import ./orders { Order }
import ./player { drawn_night, entries_on, expect_told, night_five, type_in, typed, unwrapped }
import ./session { Session }

test "a lookout sets out at once, and is on watch on arriving" {
  var session = night_five(["offer Mei punch"])
  expect session.answer("post Mei at B2").lines == [
    "20:10  Posted Mei at B2, with a cup of punch against the cold.",
    "20:20  Mei moved on, to B4.",
    "",
    "[20:20 | C4 | wind from the north | 1 cup of punch | lantern lit]",
  ]
  expect session.answer("people").lines.last_items(2) == ["", "Lookouts: Mei on the way to B2."]
  expect entries_on(session.answer("watch"))
    == ["20:20 Kept watch.", "20:40 Mei is on watch at B2."]
  expect unwrapped(session.answer("people")).contains("Mei, shrimp biologist B2")
  expect unwrapped(session.answer("people")).ends_with("Lookouts: Mei at B2.")
  expect unwrapped(session.answer("go B2")).contains("west open. Mei is here, on watch. [21:10 |")
}

test "a posting is refused on the spot, for the first reason that applies" {
  not_confided = "Only someone who has confided would stand in the cold for me."
  var session = night_five()
  expect_told(session, "post Gus at B2", not_confided)

  // Odile's word makes Mei's hope only presumable.
  _ = session.answer("offer Odile punch")
  expect_told(session, "post Mei at B2", not_confided)

  expect entries_on(session.answer("post odile c4")) == [
    "20:10 Posted Odile at C4, with a cup of punch against the cold.",
    "20:20 Odile is on watch at C4.",
  ]
  expect_told(session, "post Odile at C4", "That post is taken.")

  _ = session.answer("offer Gus punch")
  expect_told(session, "post me at C4", "I am right here, and have nothing to declare.")
  expect_told(session, "post Lucian at C4", "That would be setting the fox to watch the ice.")
  expect_told(session, "post Mei at C4", not_confided)
  expect_told(session, "post Gus at C4", "That post is taken.")
  expect_told(session, "post Gus at B2", "The flask is empty. I can FILL it at the urn (C4).")
  expect unwrapped(session.answer("look"))
    .contains("Odile is here, on watch. Gus is here, whisking")
}

test "Lucian can't be posted even once he has confided" {
  session = night_five(["offer Lucian punch"])
  expect_told(session, "post Lucian at B2", "That would be setting the fox to watch the ice.")
}

test "a post is taken while its lookout is still on the way" {
  session = night_five(["offer Mei punch", "offer Gus punch", "post Mei at A1"])
  expect_told(session, "post Gus at A1", "That post is taken.")
}

test "a lookout can be posted in the dark, and is company like anyone else" {
  var session = night_five(["douse", "go C3", "watch"])
  expect entries_on(session.answer("post Gus at A2")) == [
    "21:30 Posted Gus at A2, with a cup of punch against the cold.",
    "21:40 Gus moved on, to B3.",
  ]
  expect unwrapped(session.answer("go A2"))
    .contains("make out the ice. Gus is here, on watch. Juno is here, and has not noticed me.")
  _ = session.answer("talk Juno")
  expect entries_on(session.answer("talk Juno"))[0]
    == "22:20 Juno starts to say something, sees Gus, and makes it a cough."
  expect not session.game.secrets.knows(:juno)
}

test "a posting includes the walk, and PEOPLE lists the lookouts by the roster" {
  var session = night_five(["offer Juno punch", "post Juno at D2", "offer Gus punch", "fill"])
  expect entries_on(session.answer("post Gus at E2")) == [
    "20:50 Proceeded to D4.",
    "20:50 Posted Gus at E2, with a cup of punch against the cold.",
    "21:00 Gus moved on, to E4.",
    "21:00 Mei came by.",
  ]
  expect unwrapped(session.answer("people"))
    .ends_with("Lookouts: Gus on the way to E2, Juno at D2.")
}

test "a long list of lookouts is wrapped" {
  var session = Session(plain_night())
  for at, person in colleagues.filter(person => person != :lucian) {
    post = Square.all[at]
    type_in(edit session, ["offer {person.name}", "post {person.name} {post.name}", "fill"])
  }

  expect session.answer("people").lines.last_items(3) == [
    "",
    "Lookouts: Odile at A1, Tully at B1, Gus at C1, Juno at D1, Mei at E1, Kwame on",
    "the way to A2.",
  ]
}

const not_a_lookout = "That isn't one of my lookouts."

test "a dismissal takes no time, and the lookout walks back to their round" {
  var session = night_five(["offer Mei punch", "post Mei at B2", "watch", "go B2"])
  expect unwrapped(session.answer("dismiss Mei"))
    == "21:10 Waved Mei off watch. [21:10 | B2 | wind from the north | 1 cup of punch | lantern lit]"
  expect_told(session, "dismiss Mei", not_a_lookout)
  expect not unwrapped(session.answer("look")).contains("on watch")
  expect entries_on(session.answer("wait 30")) == [
    "21:10 Waited.",
    "21:20 Odile came by.",
    "21:20 Mei moved on, to C2.",
    "21:30 Odile moved on, to B1.",
  ]
  expect unwrapped(session.answer("people")).contains("Mei, shrimp biologist E2")
  expect unwrapped(session.answer("people")).ends_with("Control Sample, E2")
}

test "only a lookout can be dismissed" {
  session = night_five(["offer Mei punch"])
  expect_told(session, "dismiss {each(Person.all).name}", not_a_lookout)
}

test "a lookout can be dismissed from afar and on the way, which frees the post" {
  var session = night_five(["offer Mei punch", "offer Gus punch", "post Mei at A1", "fill"])
  expect entries_on(session.answer("dismiss Mei")) == ["20:40 Waved Mei off watch."]
  _ = session.answer("post Gus at A1")
  expect unwrapped(session.answer("people")).ends_with("Lookouts: Gus on the way to A1.")
}

const first_alarms: List<Text> = [
  "21:50 Wind veered. Now from the east.",
  "21:50 A gust, and a long crack like a rifle shot, from D2.",
  "21:50 Lucian's lantern has left its round. He is whistling, and the spare saw is missing.",
]

fn Session.doubted(self) -> List<Square> { @game.notebook().doubted }

test "a lookout calls a crack and stops Lucian from the far side, though my lantern is out" {
  var session = night_five(["offer Juno punch", "post Juno at E2", "douse", "watch"])
  expect entries_on(session.answer("watch"))[1..]
    == first_alarms + ["21:50 Juno calls: D2-E2 is open water now. Survey corrected."]

  // She can't see D2's other seams, so it stays in doubt.
  expect session.answer("map").lines[3] == "2   [ J   ]   [     ]   [     ]   [  ?  ]   [ Y   ]"
  expect entries_on(session.answer("watch"))[1..]
    == ["22:20 Juno has raised a lantern on Lucian. He remembers an appointment."]
}

test "of two lookouts at one seam, only the first on the roster reports" {
  var session =
    night_five(["offer Juno punch", "post Juno at D2", "offer Gus punch", "fill", "post Gus at E2"])
  expect entries_on(session.answer("wait 60"))[2..]
    == first_alarms + ["21:50 Gus calls: D2-E2 is open water now. Survey corrected."]
  expect session.doubted().is_empty()
  expect entries_on(session.answer("watch"))[1..]
    == ["22:20 Gus has raised a lantern on Lucian. He remembers an appointment."]
}

test "a lookout who arrives as Lucian would finish is in time" {
  var session = night_five(["offer Gus punch", "wait 140", "post Gus at D2"])
  expect entries_on(session.answer("watch")) == [
    "22:40 Kept watch.",
    "23:00 Gus is on watch at D2.",
    "23:00 Gus has raised a lantern on Lucian. He remembers an appointment.",
    "23:00 Gus calls: D2-E2 is open water now. Survey corrected.",
  ]
  expect session.doubted().is_empty()
}

test "a lookout who is only passing neither looks nor catches" {
  var session = night_five(["offer Gus punch", "wait 140", "post Gus at D1"])
  expect entries_on(session.answer("watch"))[1..]
    == ["23:00 The noise at D2 has stopped. A smug cough."]
  expect session.game.square_of(:gus) == :d2
  expect entries_on(session.answer("watch"))[1..] == ["23:10 Gus is on watch at D1."]
  expect session.doubted() == [:d2]
}

test "a lookout can be posted elsewhere, and I report before they do" {
  var session = night_five(["offer Gus punch", "wait 140", "post Gus at D1", "watch", "watch"])
  expect entries_on(session.answer("post Gus at D2")) == [
    "23:50 Proceeded to D1.",
    "23:50 Posted Gus at D2, with a cup of punch against the cold.",
    "00:00 Gus is on watch at D2.",
    "00:00 Lucian's lantern has left its round. He is whistling, and the spare saw is missing.",
    "00:00 Gus moved on, to D2.",
  ]
  [_, caught] = entries_on(session.answer("watch")) else panic("he's caught once")
  expect caught.starts_with("00:40 Raised the lantern on Lucian")
  expect unwrapped(session.answer("people")).ends_with("Lookouts: Gus at D2.")
}

test "a lookout calls a seam that has closed" {
  var session = night_five(["offer Gus punch", "wait 170", "post Gus at E3"])
  expect unwrapped(session.answer("wait 250"))
    .contains("01:40 Gus calls: E3-E4 has closed. Survey corrected.")
}

test "a dismissed lookout neither looks nor catches" {
  var session = night_five(["offer Juno punch", "post Juno at E2", "wait 80", "dismiss Juno"])
  expect entries_on(session.answer("watch"))[1..] == first_alarms
  expect entries_on(session.answer("watch"))[1]
    .starts_with("22:30 Furtive slopping of slush from D2.")
}

// A generated posting would nearly always be refused, so `recruit` sees to the secret and the cup.
type Move = recruit(Person, Square) | dismiss(Person) | order(Order)

fn Move.lines(self) -> List<Text> {
  match self {
    :recruit(person, post) => [
      "offer {person.name}",
      "post {person.name} {post.name}",
      "fill",
      "post {person.name} {post.name}",
    ]
    :dismiss(person) => ["dismiss {person.name}"]
    :order(order) => [typed(order)]
  }
}

// A plain model of one colleague, who goes by the entries that post and dismiss them.
data Walker { square: Square, post: Square? = none, is_on_watch: Bool = false }

// Where each colleague but Lucian is at the end of each turn so far.
fn modeled_walks(game: Game) -> List<Map<Person, Walker>> {
  var walkers = Map.of(
    colleagues.filter(person => person != :lucian),
    person => (person, Walker { square: game.night.round_of(person).square_at(0) }),
  )

  var turns: List<Map<Person, Walker>> = [walkers]
  for turn in 1..=game.now {
    for entry in game.entries.filter(entry => entry.at == turn - 1) {
      if entry.event is :posted(person, post) { walkers[person].post = post }
      if entry.event is :dismissed(person) { walkers[person].post = none }
    }

    for person, edit walker in walkers {
      goal = walker.post else game.night.round_of(person).square_at(turn)
      walker.square = walker.square.step_toward(goal)
      walker.is_on_watch = walker.post == walker.square
    }

    turns.push(walkers)
  }

  turns
}

// Plays the moves and then the rest of the night, and checks the game after every line.
fn play_out(seed: Int, moves: [Move], check: fn(Game)) -> Game {
  var session = Session(drawn_night(seed))
  for line in moves.flat_map(move => move.lines()) + List.filled(10, "wait 60") {
    if session.is_over() { break }
    _ = session.answer(line)
    check(session.game)
  }

  session.game
}

test "everyone walks as a plain model does, and each arrival is entered once" (
  seed: Int,
  moves: List<Move>,
) {
  game = play_out(seed, moves, so_far => {
    for person, walker in modeled_walks(so_far)[so_far.now] {
      expect so_far.square_of(person) == walker.square
    }
  })

  walks = modeled_walks(game)
  var arrivals = List<Entry>()
  for turn in 1..=game.now {
    for person, walker in walks[turn] {
      posting = Entry { at: turn - 1, event: :posted(person, walker.square) }
      if walker.is_on_watch
          and (not walks[turn - 1][person].is_on_watch or game.entries.has(posting)) {
        arrivals.push(Entry { at: turn, event: :reached_post(person, walker.square) })
      }
    }
  }

  expect game.entries.filter(entry => entry.event is :reached_post(_, _)) == arrivals
}

test "Lucian neither starts nor finishes beside a lookout, and only one on watch catches him" (
  seed: Int,
  moves: List<Move>,
) {
  game = play_out(seed, moves, _ => {})
  walks = modeled_walks(game)
  for entry in game.entries {
    if entry.event is :rival(:began(errand) | :finished(errand)) {
      expect not walks[entry.at].any(
        (_, walker) => walker.is_on_watch and errand.seam.touches(walker.square)
      )
    }

    if entry.event is :rival(:caught(person)) and person != :you {
      expect walks[entry.at][person].is_on_watch
    }
  }

  expect game.entries.count(entry => entry.event is :rival(:caught(_) | :finished(_))) == 3
}

test "a lookout's calls are all news, all of their own post, and keep my notes of it true" (
  seed: Int,
  moves: List<Move>,
) {
  game = play_out(seed, moves, so_far => {
    for person in colleagues {
      :on_watch(post) = so_far.duty_of(person) else continue
      expect not so_far.survey.is_in_doubt(post)
      for seam in all_seams.filter(seam => seam.touches(post)) {
        expect so_far.survey.noted.joint(seam) == so_far.survey.actual.joint(seam)
      }
    }
  })

  // The ice and the notes are replayed from the entries.
  walks = modeled_walks(game)
  var actual = copy game.night.dusk_ice, noted = copy game.night.dusk_ice
  for entry in game.entries {
    match entry.event {
      :worked(deed) => {
        deed.apply(edit actual, entry.at)
        deed.apply(edit noted, entry.at)
      }
      :heard_snap(kind, _) => for snap in game.night.weather.snaps {
        if snap.kind == kind { actual.set_joint(snap.seam, snap.joint()) }
      }
      :rival(:finished(errand)) => actual.set_joint(errand.seam, errand.joint)
      :found_changed(seam, joint, finder) => {
        expect joint == actual.joint(seam) and (joint is :open) != (noted.joint(seam) is :open)
        if walks[entry.at].get(finder) is some(lookout) {
          expect lookout.is_on_watch and seam.touches(lookout.square)
        }

        noted.set_joint(seam, joint)
      }
      else => {}
    }
  }

  // No entry tells when a seam that closed again became firm.
  expect actual == game.survey.actual and noted.cups == game.survey.noted.cups
  for seam in all_seams {
    expect noted.is_open(seam) == game.survey.noted.is_open(seam)
      and noted.is_firm(seam, game.now) == game.survey.noted.is_firm(seam, game.now)
  }
}
