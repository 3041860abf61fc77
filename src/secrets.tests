// What talk and punch get out of people. overhearing.tests has the third way to learn a hope.
import ./fixtures { plain_night }
import ./game { Game }
import ./player { last_reply, night_five, unwrapped }

test "a secret takes two talks, and privacy" {
  var secrets = Secrets()
  expect secrets.ask(:mei, :gus) == :hints and secrets.ask(:mei, :gus) == :shy_before(:gus)
  expect not secrets.knows(:mei)
  expect secrets.ask(:mei, none) == :confides and secrets.knows(:mei)
  expect secrets.ask(:mei, none) == :chats
}

test "talk alone never gets it out of Lucian" {
  var secrets = Secrets()
  expect secrets.ask(:lucian, none) == :hints and secrets.ask(:lucian, none) == :too_proud
}

test "someone who is shy in company confides once you're alone" {
  var game = Game(plain_night())
  game.perform(:walk(:e2))
  game.perform(:wait(10))  // Gus is here from turn 9 to turn 14.
  for _ in 0..2 { game.perform(:talk(:juno)) }
  expect game.entries.any(entry => entry.event == :talked(:juno, :shy_before(:gus)))
  expect not game.secrets.knows(:juno)
  game.perform(:wait(17))
  game.perform(:talk(:juno))
  expect game.secrets.knows(:juno)
}

test "a cup of punch gets a secret at once, and isn't wasted on one that you know" {
  var game = Game(plain_night())
  game.perform(:offer_punch(:lucian))
  expect game.secrets.knows(:lucian) and game.flask == 2
  expect game.perform(:offer_punch(:lucian)) fails :already_confided
}

test "a first talk describes the one hoped for, and a confession names them" {
  expect last_reply(["talk to lucian"]).contains("a suitable present for four hundred shrimp")
  expect last_reply(["offer lucian punch"]).contains("it kept saying Mei")
  expect last_reply(["talk kwame", "talk kwame"]).contains("it's mostly you.\" Pencil broke.")
}

test "Lucian confides only for punch, and anyone who has confided only chats" {
  var session = night_five()
  for (line, entry) in [
    ("talk Lucian", "20:30 Interviewed Lucian, who has no views on the dance,"),
    ("talk Lucian", "20:40 Lucian does not have hopes, he has projections."),
    ("offer Lucian", "21:20 Administered one cup of punch to Lucian. Onset was rapid."),
    ("talk Lucian", `21:30 Lucian: "If you have repeated a word of that,`),
    ("offer Lucian", "I have that secret already. More punch would only bring on singing."),
    ("talk Kwame", "22:10 Interviewed Kwame, who has no views on the dance,"),
    ("talk Kwame", "23:10 Kwame checks that we are alone."),
    ("talk Kwame", `23:20 Kwame: "From above you can see it:`),
  ] {
    expect unwrapped(session.answer(line)).contains(entry)
  }

  expect session.answer("notes").lines[1..9] == [
    "  Odile   no data",
    "  Tully   Lucian, presumably",
    "  Gus     me, presumably",
    "  Juno    Kwame, presumably",
    "  Mei     no data",
    "  Lucian  Tully",
    "  Kwame   Juno",
    "  Me      Gus",
  ]
}
