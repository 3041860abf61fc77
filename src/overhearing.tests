// Who can be overheard, who knows that I'm there, and what people say to their stones.
import ./cast { Person, colleagues }
import ./clock { time_of }
import ./dance { Pairing }
import ./deal { deal }
import ./entries { write_entry }
import ./events { Entry, Event }
import ./fixtures { hopes_joining, plain_night }
import ./game { Game }
import ./lake { Direction }
import ./notebook { Notebook }
import ./page { Page }
import ./player { drawn_night, entries_on, night_five, playing, unwrapped }
import ./session { Session }

test "in the dark you overhear people at their own stones, but can't work" {
  var game = Game(plain_night())
  game.perform(:walk(:a3))
  expect not game.secrets.knows(:mei)
  game.perform(:set_lantern(false))
  game.perform(:walk(:a4))
  expect game.secrets.knows(:lucian) and not game.secrets.knows(:mei)
  expect game.perform(:work(:pour(:a4))) fails :too_dark
}

test "nobody confides in their stone, or in you, while someone else is there" {
  // Gus is with Juno, at her stone, from turn 9 to turn 14.
  var game = Game(plain_night())
  game.perform(:walk(:e2))
  game.perform(:wait(10))
  for _ in 0..2 { game.perform(:talk(:gus)) }
  game.perform(:set_lantern(false))
  game.perform(:wait(14))
  expect not game.secrets.knows(:gus) and not game.secrets.knows(:juno)
  game.perform(:wait(15))
  expect game.secrets.knows(:juno)
}

test "a secret is overheard only in the dark, from someone alone with their own stone" (
  seed: Int,
  owner: Person,
) {
  var game = Game(drawn_night(seed))
  game.perform(:walk(game.night.stones.of(owner))) catch :already_there {}
  game.perform(:set_lantern(false))
  var known = Set.of([Person.you])
  while not game.is_over() {
    game.perform(:wait(game.now + 1))
    if colleagues.filter(person => game.square_of(person) == game.square) == [owner] {
      known.add(owner)
    }

    expect Set.of(Person.all.filter(person => game.secrets.knows(person))) == known
  }
}

test "a watch in the dark stops for an overheard secret" {
  var session = night_five(["douse", "go C3"])
  [kept, heard] = entries_on(session.answer("watch")) else panic("there are two entries")
  expect kept == "20:10 Kept watch." and heard.starts_with("21:30 Gus has not seen me")
  expect time_of(session.game.now) == "21:30"
}

test "a lookout spoils my eavesdropping until they've been dismissed and have gone" {
  var session = night_five(["douse", "go C3", "watch", "post Gus at A2", "go A2", "wait 20"])
  expect entries_on(session.answer("dismiss Gus")) == ["22:30 Waved Gus off watch."]
  expect not session.game.secrets.knows(:juno)
  expect entries_on(session.answer("watch"))[1].starts_with("22:40 Juno has not seen me")
}

test "someone whom I interview in the dark knows that I'm there, even if we move on together" {
  var session = playing(deal(13), ["douse"])
  interview = unwrapped(session.answer("talk to Tully"))
  expect interview.contains("There may be more. 20:40 Kwame moved on, to C2. C1, the Old Tracks.")
  expect interview.contains("Tully is here, and knows that I am too. [20:40 |")
  expect entries_on(session.answer("wait")) == ["20:40 Waited.", "20:50 Odile came by."]
  expect unwrapped(session.answer("south")).contains(
    "Odile is here, and has not noticed me. Tully is here, and knows that I am too. Juno is here, and has not noticed me."
  )
  expect not session.game.secrets.knows(:tully)
}

test "someone whom I've talked to remembers me when I douse the lantern, but not once I leave" {
  var session = playing(deal(9), ["talk to Mei", "douse"])
  expect entries_on(session.answer("wait")) == ["20:40 Waited."]
  expect unwrapped(session.answer("look")).contains("Mei is here, and knows that I am too.")

  _ = session.answer("go A2")
  back = unwrapped(session.answer("go A3"))
  expect back.starts_with("21:10 Mei has not seen me, and is confiding in Gerald.")
  expect back.contains("Mei is here, and has not noticed me.")
}

test "someone who leaves and comes back during one long wait has forgotten me" {
  // Gus is at his stone from turn 15 to turn 20, and is back at turn 40.
  var session = playing(plain_night(), ["go E1", "wait 110", "talk to Gus", "douse"])
  heard = entries_on(session.answer("wait 240")).filter(entry => entry.contains("Gus has not seen"))
  expect heard.map(entry => Text(entry[..5])) == ["02:40"]
}

test "someone whom I've talked to isn't overheard, even once the lookout has gone" {
  var session =
    night_five(["douse", "go C3", "watch", "post Gus at A2", "go A2", "talk Juno", "talk Juno"])
  expect entries_on(session.answer("dismiss Gus")) == ["22:30 Waved Gus off watch."]
  expect entries_on(session.answer("watch"))
    == ["22:30 Kept watch.", "23:00 The noise at D2 has stopped. A smug cough."]
}

test "someone whom I've posted still knows that I'm there once they're dismissed" {
  var session = night_five(["douse", "go C3", "watch"])
  expect entries_on(session.answer("post Gus at C3")) == [
    "21:30 Posted Gus at C3, with a cup of punch against the cold.",
    "21:40 Gus is on watch at C3.",
  ]
  expect session.answer("look").lines[1] == "Gus is here, on watch."
  expect entries_on(session.answer("dismiss Gus")) == ["21:40 Waved Gus off watch."]
  expect session.answer("look").lines[1] == "Gus is here, and knows that I am too."
}

test "someone whom I overhear on my way to give them punch gets none, and hasn't noticed me" {
  var session = playing(deal(1), ["douse"])
  page = session.answer("offer Odile")
  expect entries_on(page)[0].starts_with("20:20 Odile has not seen me, and is confiding in Tenure.")
  expect entries_on(page)[1..] == [
    "20:20 Proceeded to D3.",
    "20:20 Thought again. I have that secret already. More punch would only bring on singing.",
  ]
  expect page.lines.last_items(3) == [
    "Odile is here, and has not noticed me.",
    "",
    "[20:20 | D3 | wind from the east | 3 cups of punch | lantern out]",
  ]
}

// Each of these takes a turn at most, and most are aimed at one person.
type Move = talk | offer | post(Direction) | dismiss | follow | step(Direction) | wait | switch

fn Move.line(self, notebook: Notebook, person: Person) -> Text {
  (here, there) = (notebook.here(), notebook.square_of(person))
  match self {
    :dismiss => "dismiss {person.name}"
    :step(side) => side.name
    :wait => "wait"
    :switch => if notebook.is_lit { "douse" } else { "light" }
    _ if here != there => "go {here.step_toward(there).name}"
    :talk => "talk to {person.name}"
    :offer => "offer {person.name} punch"
    :post(side) => "post {person.name} at {(here.neighbor(side) else here).name}"
    :follow => "wait"
  }
}

// How the square's description would go on about this person, if the lantern were out.
fn line_in_the_dark(take session: Session, person: Person) -> Text {
  _ = session.answer("douse")
  session.answer("look").lines.filter_map(line => line.strip_prefix("{person.title} ")).join("")
}

test "whoever I've dealt with knows that I'm there until we part, and anyone else is overheard" (
  seed: Int,
  owner: Person,
  is_lit: Bool,
  moves: List<Move>,
) {
  // I begin by waiting for them at their stone.
  var session = Session(drawn_night(seed))
  stone = session.game.night.stones.of(owner)
  _ = session.answer("go {stone.name}")
  while session.game.square_of(owner) != stone and session.game.now < 40 {
    _ = session.answer("wait")
  }

  if not is_lit { _ = session.answer("douse") }
  var knowing = Set<Person>()
  for move in moves {
    before = copy session.game
    page = unwrapped(session.answer(move.line(before.notebook(), owner)))
    if session.is_over() { return }

    game = session.game
    company = colleagues.filter(person => game.square_of(person) == game.square)
    for entry in game.entries[before.entries.size..] {
      if entry.event is :talked(person, _) | :shared_punch(person) | :posted(person, _) {
        knowing.add(person)
      }
    }

    knowing.retain(person => company.has(person))
    for person in colleagues {
      is_overheard = game.now > before.now
        and not game.is_lit
        and company == [person]
        and game.night.stones.of(person) == game.square
        and not before.secrets.knows(person)
        and not knowing.has(person)
      expect page.contains("{person.title} has not seen me") == is_overheard
    }

    for person in company {
      expect line_in_the_dark(session, person)
        == if game.duty_of(person) is :on_watch(_) {
          "is here, on watch."
        } else if knowing.has(person) {
          "is here, and knows that I am too."
        } else {
          "is here, and has not noticed me."
        }
    }
  }
}

test "an admirer who is overheard calls me the one with the notebook" {
  var session = night_five(["douse", "go c3"])
  expect unwrapped(session.answer("wait 90")).contains(
    `21:30 Gus has not seen me, and is confiding in Dumpling. "Who do you think gets the middle of the lasagna? Every time? It's the one with the notebook. It has always been the one with the notebook." Pencil broke. Cause unknown.`
  )
  expect unwrapped(session.answer("notes")).contains("Gus me Juno no data")

  session = playing(deal(60), ["douse"])
  heard = unwrapped(session.answer("go e2"))
  expect heard.contains(`it's mostly Tully." Noted.`)
  expect heard.contains(`I wish I could, with the one with the notebook." Pencil broke.`)
}

test "an admirer who confides to my face calls me you" {
  var session = night_five()
  expect unwrapped(session.answer("offer Gus punch"))
    .contains(`It's you. It has always been you." Pencil broke. Cause unknown.`)
}

fn printed(event: Event, hopes: Pairing) -> Text {
  var page = Page()
  write_entry(edit page, Entry { at: 0, event }, hopes)
  unwrapped(page)
}

test "nobody who is alone with their stone calls anyone you" {
  speaker = each(colleagues)
  hoped_for = each(Person.all.filter(person => person != speaker))
  entry = printed(:overheard(speaker), hopes_joining(speaker, hoped_for))

  // Gus really is putting this question to Dumpling.
  expect not entry.replace("Who do you think", "").lower_ascii().contains("you")
}

test "where a name would go, I'm you to my face, and the one with the notebook to a stone" {
  speaker = each(colleagues)
  other = each(colleagues.filter(person => person != speaker))
  (event, my_name) = each(
    (Event.talked(speaker, :confides), "you"),
    (Event.shared_punch(speaker), "you"),
    (Event.overheard(speaker), "the one with the notebook"),
  )

  about_other = printed(event, hopes_joining(speaker, other))
  expect about_other.contains(other.title) and about_other.ends_with("Noted.")
  expect printed(event, hopes_joining(speaker, :you))
    == about_other.replace(other.title, my_name).replace("Noted.", "Pencil broke. Cause unknown.")
}
