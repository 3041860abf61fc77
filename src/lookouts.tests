// These play whole lines, and check the words that a player reads.
import ./cast { Person, colleagues }
import ./deal { deal }
import ./fixtures { plain_night }
import ./player { entries_on, unwrapped }
import ./session { Session }

// Night 5 after these lines, which are separated by semicolons.
fn night_five(lines: Str) -> Session {
  var session = Session(deal(5))
  for line in lines.split(';') { _ = session.answer(line) }
  session
}

fn Session.entries(edit self, line: Str) -> List<Text> { entries_on(@answer(line)) }
fn Session.reply(edit self, line: Str) -> Text { unwrapped(@answer(line)) }

fn Session.expect_refused(edit self, line: Str, reason: Str) {
  before = copy self
  expect @reply(line) == reason
  expect self == before
}

test "a lookout sets out at once, and is on watch on arriving" {
  var session = night_five("offer Mei punch")
  expect session.answer("post Mei at B2").lines == [
    "20:10  Posted Mei at B2, with a cup of punch against the cold.",
    "20:20  Mei moved on, to B4.",
    "",
    "[20:20 | C4 | wind from the north | 1 cup of punch | lantern lit]",
  ]
  expect session.answer("people").lines.last_items(2) == ["", "Lookouts: Mei on the way to B2."]
  expect session.entries("watch") == ["20:20 Kept watch.", "20:40 Mei is on watch at B2."]
  expect session.reply("people").contains("Mei, shrimp biologist B2")
  expect session.reply("people").ends_with("Lookouts: Mei at B2.")
  expect session.reply("go B2").contains("west open. Mei is here, on watch. [21:10 |")
}

test "a posting is refused on the spot, for the first reason that applies" {
  not_confided = "Only someone who has confided would stand in the cold for me."
  var session = night_five("")
  session.expect_refused("post Gus at B2", not_confided)

  // Odile's word makes Mei's hope only presumable.
  _ = session.answer("offer Odile punch")
  session.expect_refused("post Mei at B2", not_confided)

  expect session.entries("post odile c4") == [
    "20:10 Posted Odile at C4, with a cup of punch against the cold.",
    "20:20 Odile is on watch at C4.",
  ]
  session.expect_refused("post Odile at C4", "That post is taken.")

  _ = session.answer("offer Gus punch")
  session.expect_refused("post me at C4", "I am right here, and have nothing to declare.")
  session.expect_refused("post Lucian at C4", "That would be setting the fox to watch the ice.")
  session.expect_refused("post Mei at C4", not_confided)
  session.expect_refused("post Gus at C4", "That post is taken.")
  session.expect_refused("post Gus at B2", "The flask is empty. I can FILL it at the urn (C4).")
  expect session.reply("look").contains("Odile is here, on watch. Gus is here, whisking")
}

test "Lucian can't be posted even once he has confided" {
  var session = night_five("offer Lucian punch")
  session.expect_refused("post Lucian at B2", "That would be setting the fox to watch the ice.")
}

test "a post is taken while its lookout is still on the way" {
  var session = night_five("offer Mei punch; offer Gus punch; post Mei at A1")
  session.expect_refused("post Gus at A1", "That post is taken.")
}

test "a lookout can be posted in the dark, and is company like anyone else" {
  var session = night_five("douse; go C3; watch")
  expect session.entries("post Gus at A2") == [
    "21:30 Posted Gus at A2, with a cup of punch against the cold.",
    "21:40 Gus moved on, to B3.",
  ]
  expect session.reply("go A2")
    .contains("make out the ice. Gus is here, on watch. Juno is here, and has not noticed me.")
  _ = session.answer("talk Juno")
  expect session.entries("talk Juno")[0]
    == "22:20 Juno starts to say something, sees Gus, and makes it a cough."
  expect not session.game.secrets.knows(:juno)
}

test "a posting includes the walk, and PEOPLE lists the lookouts by the roster" {
  var session = night_five("offer Juno punch; post Juno at D2; offer Gus punch; fill")
  expect session.entries("post Gus at E2") == [
    "20:50 Proceeded to D4.",
    "20:50 Posted Gus at E2, with a cup of punch against the cold.",
    "21:00 Gus moved on, to E4.",
    "21:00 Mei came by.",
  ]
  expect session.reply("people").ends_with("Lookouts: Gus on the way to E2, Juno at D2.")
}

test "a long list of lookouts is wrapped" {
  var session = Session(plain_night())
  for at, person in colleagues.filter(person => person != :lucian) {
    for line in ["offer {person.name}", "post {person.name} {Square.all[at].name}", "fill"] {
      _ = session.answer(line)
    }
  }

  expect session.answer("people").lines.last_items(3) == [
    "",
    "Lookouts: Odile at A1, Tully at B1, Gus at C1, Juno at D1, Mei at E1, Kwame on",
    "the way to A2.",
  ]
}

const not_a_lookout = "That isn't one of my lookouts."

test "a dismissal takes no time, and the lookout walks back to their round" {
  var session = night_five("offer Mei punch; post Mei at B2; watch; go B2")
  expect session.reply("dismiss Mei")
    == "21:10 Waved Mei off watch. [21:10 | B2 | wind from the north | 1 cup of punch | lantern lit]"
  session.expect_refused("dismiss Mei", not_a_lookout)
  expect not session.reply("look").contains("on watch")
  expect session.entries("wait 30") == [
    "21:10 Waited.",
    "21:20 Odile came by.",
    "21:20 Mei moved on, to C2.",
    "21:30 Odile moved on, to B1.",
  ]
  expect session.reply("people").contains("Mei, shrimp biologist E2")
  expect session.reply("people").ends_with("Control Sample, E2")
}

test "only a lookout can be dismissed" {
  var session = night_five("offer Mei punch")
  session.expect_refused("dismiss {each(Person.all).name}", not_a_lookout)
}

test "a lookout can be dismissed from afar and on the way, which frees the post" {
  var session = night_five("offer Mei punch; offer Gus punch; post Mei at A1; fill")
  expect session.entries("dismiss Mei") == ["20:40 Waved Mei off watch."]
  _ = session.answer("post Gus at A1")
  expect session.reply("people").ends_with("Lookouts: Gus on the way to A1.")
}

test "a lookout spoils my eavesdropping until they've been dismissed and have gone" {
  var session = night_five("douse; go C3; watch; post Gus at A2; go A2; talk Juno; talk Juno")
  expect session.entries("dismiss Gus") == ["22:30 Waved Gus off watch."]
  expect not session.game.secrets.knows(:juno)
  expect session.entries("watch")[1].starts_with("22:40 Juno has not seen me")
}

const first_alarms: List<Text> = [
  "21:50 Wind veered. Now from the east.",
  "21:50 A gust, and a long crack like a rifle shot, from D2.",
  "21:50 Lucian's lantern has left its round. He is whistling, and the spare saw is missing.",
]

fn Session.doubted(self) -> List<Square> { @game.notebook().doubted }

test "a lookout calls a crack and stops Lucian from the far side, though my lantern is out" {
  var session = night_five("offer Juno punch; post Juno at E2; douse; watch")
  expect session.entries("watch")[1..]
    == first_alarms + ["21:50 Juno calls: D2-E2 is open water now. Survey corrected."]

  // She can't see D2's other seams, so it stays in doubt.
  expect session.answer("map").lines[3] == "2   [ J   ]   [     ]   [     ]   [  ?  ]   [ Y   ]"
  expect session.entries("watch")[1..]
    == ["22:20 Juno has raised a lantern on Lucian. He remembers an appointment."]
}

test "of two lookouts at one seam, only the first on the roster reports" {
  var session =
    night_five("offer Juno punch; post Juno at D2; offer Gus punch; fill; post Gus at E2")
  expect session.entries("wait 60")[2..]
    == first_alarms + ["21:50 Gus calls: D2-E2 is open water now. Survey corrected."]
  expect session.doubted().is_empty()
  expect session.entries("watch")[1..]
    == ["22:20 Gus has raised a lantern on Lucian. He remembers an appointment."]
}

test "a lookout who arrives as Lucian would finish is in time" {
  var session = night_five("offer Gus punch; wait 140; post Gus at D2")
  expect session.entries("watch") == [
    "22:40 Kept watch.",
    "23:00 Gus is on watch at D2.",
    "23:00 Gus has raised a lantern on Lucian. He remembers an appointment.",
    "23:00 Gus calls: D2-E2 is open water now. Survey corrected.",
  ]
  expect session.doubted().is_empty()
}

test "a lookout who is only passing neither looks nor catches" {
  var session = night_five("offer Gus punch; wait 140; post Gus at D1")
  expect session.entries("watch")[1..] == ["23:00 The noise at D2 has stopped. A smug cough."]
  expect session.game.square_of(:gus) == :d2
  expect session.entries("watch")[1..] == ["23:10 Gus is on watch at D1."]
  expect session.doubted() == [:d2]
}

test "a lookout can be posted elsewhere, and I report before they do" {
  var session = night_five("offer Gus punch; wait 140; post Gus at D1; watch; watch")
  expect session.entries("post Gus at D2") == [
    "23:40 D2-E2 has closed. Survey corrected.",
    "23:50 Proceeded to D1.",
    "23:50 Posted Gus at D2, with a cup of punch against the cold.",
    "00:00 Gus is on watch at D2.",
    "00:00 Lucian's lantern has left its round. He is whistling, and the spare saw is missing.",
    "00:00 Gus moved on, to D2.",
  ]
  [_, caught] = session.entries("watch") else panic("he's caught once")
  expect caught.starts_with("00:40 Raised the lantern on Lucian")
  expect session.reply("people").ends_with("Lookouts: Gus at D2.")
}

test "a lookout calls a seam that has closed" {
  var session = night_five("offer Gus punch; wait 170; post Gus at E2")
  expect session.reply("wait 80").contains("Gus calls: D2-E2 has closed. Survey corrected.")
}

test "a dismissed lookout neither looks nor catches" {
  var session = night_five("offer Juno punch; post Juno at E2; wait 80; dismiss Juno")
  expect session.entries("watch")[1..] == first_alarms
  expect session.entries("watch")[1].starts_with("22:30 Furtive slopping of slush from D2.")
}
