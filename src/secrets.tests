// These play whole lines, to see who knows that I'm there, and who can be overheard.
import ./cast { colleagues }
import ./deal { deal }
import ./fixtures { plain_night }
import ./lake { Direction }
import ./notebook { Notebook }
import ./player { drawn_night, entries_on, playing, unwrapped }
import ./session { Session }

test "someone whom I interview in the dark knows that I'm there, even if we move on together" {
  var session = playing(deal(13), ["douse"])
  interview = unwrapped(session.answer("talk to Tully"))
  expect interview.contains("There may be more. 20:40 Kwame moved on, to C2. C1, the Old Tracks.")
  expect interview.contains("Tully is here, and knows that I am too. [20:40 |")
  expect entries_on(session.answer("wait")) == ["20:40 Waited.", "20:50 Odile came by."]
  expect unwrapped(session.answer("south")).contains(
    "Odile is here, and has not noticed me. Tully is here, and knows that I am too. Juno is here, and has not noticed me."
  )
  expect not session.game.secrets.knows(:tully)
}

test "dousing the lantern doesn't make them forget me, but leaving does" {
  var session = playing(deal(9), ["talk to Mei", "douse"])
  expect entries_on(session.answer("wait")) == ["20:40 Waited."]
  expect unwrapped(session.answer("look")).contains("Mei is here, and knows that I am too.")

  _ = session.answer("go A2")
  back = unwrapped(session.answer("go A3"))
  expect back.starts_with("21:10 Mei has not seen me, and is confiding in Gerald.")
  expect back.contains("Mei is here, and has not noticed me.")
}

// Each of these takes a turn at most, and most are aimed at one person.
type Move = talk | offer | post(Direction) | dismiss | follow | step(Direction) | wait | switch

fn Move.line(self, notebook: Notebook, person: Person) -> Text {
  (here, there) = (notebook.here(), notebook.square_of(person))
  match self {
    :dismiss => "dismiss {person.name}"
    :step(side) => side.name
    :wait => "wait"
    :switch => if notebook.is_lit { "douse" } else { "light" }
    _ if here != there => "go {here.step_toward(there).name}"
    :talk => "talk to {person.name}"
    :offer => "offer {person.name} punch"
    :post(side) => "post {person.name} at {(here.neighbor(side) else here).name}"
    :follow => "wait"
  }
}

// How the square's description would go on about this person, if the lantern were out.
fn line_in_the_dark(take session: Session, person: Person) -> Text {
  _ = session.answer("douse")
  session.answer("look").lines.filter_map(line => line.strip_prefix("{person.title} ")).join("")
}

test "whoever I've dealt with knows that I'm there until we part, and anyone else is overheard" (
  seed: Int,
  owner: Person,
  is_lit: Bool,
  moves: List<Move>,
) {
  // I begin by waiting for them at their stone.
  var session = Session(drawn_night(seed))
  stone = session.game.night.stones.of(owner)
  _ = session.answer("go {stone.name}")
  while session.game.square_of(owner) != stone and session.game.now < 40 {
    _ = session.answer("wait")
  }

  if not is_lit { _ = session.answer("douse") }
  var knowing = Set<Person>()
  for move in moves {
    before = copy session.game
    page = unwrapped(session.answer(move.line(before.notebook(), owner)))
    if session.is_over() { return }

    game = session.game
    company = colleagues.filter(person => game.square_of(person) == game.square)
    for entry in game.entries[before.entries.size..] {
      if entry.event is :talked(person, _) | :shared_punch(person) | :posted(person, _) {
        knowing.add(person)
      }
    }

    knowing.retain(person => company.has(person))
    for person in colleagues {
      is_overheard = game.now > before.now
        and not game.is_lit
        and company == [person]
        and game.night.stones.of(person) == game.square
        and not before.secrets.knows(person)
        and not knowing.has(person)
      expect page.contains("{person.title} has not seen me") == is_overheard
    }

    for person in company {
      expect line_in_the_dark(session, person)
        == if game.duty_of(person) is :on_watch(_) {
          "is here, on watch."
        } else if knowing.has(person) {
          "is here, and knows that I am too."
        } else {
          "is here, and has not noticed me."
        }
    }
  }
}

test "someone who leaves and comes back during one long wait has forgotten me" {
  // Gus is at his stone from turn 15 to turn 20, and is back at turn 40.
  var session = playing(plain_night(), ["go E1", "wait 110", "talk to Gus", "douse"])
  heard = entries_on(session.answer("wait 240")).filter(entry => entry.contains("Gus has not seen"))
  expect heard.map(entry => Text(entry[..5])) == ["02:40"]
}
