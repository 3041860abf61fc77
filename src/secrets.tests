// What talk and punch get out of people. overhearing.tests has the third way to learn a hope.
import ./fixtures { plain_night }
import ./game { Game }
import ./player { last_reply }

test "a secret takes two talks, and privacy" {
  var secrets = Secrets()
  expect secrets.ask(:mei, :gus) == :hints and secrets.ask(:mei, :gus) == :shy_before(:gus)
  expect not secrets.knows(:mei)
  expect secrets.ask(:mei, none) == :confides and secrets.knows(:mei)
  expect secrets.ask(:mei, none) == :chats
}

test "talk alone never gets it out of Lucian" {
  var secrets = Secrets()
  expect secrets.ask(:lucian, none) == :hints and secrets.ask(:lucian, none) == :too_proud
}

test "someone who is shy in company confides once you're alone" {
  var game = Game(plain_night())
  game.perform(:walk(:e2))
  game.perform(:wait(10))  // Gus is here from turn 9 to turn 14.
  for _ in 0..2 { game.perform(:talk(:juno)) }
  expect game.entries.any(entry => entry.event == :talked(:juno, :shy_before(:gus)))
  expect not game.secrets.knows(:juno)
  game.perform(:wait(17))
  game.perform(:talk(:juno))
  expect game.secrets.knows(:juno)
}

test "a cup of punch gets a secret at once, and isn't wasted on one that you know" {
  var game = Game(plain_night())
  game.perform(:offer_punch(:lucian))
  expect game.secrets.knows(:lucian) and game.flask == 2
  expect game.perform(:offer_punch(:lucian)) fails :already_confided
}

test "a first talk describes the one hoped for, and a confession names them" {
  expect last_reply(["talk to lucian"]).contains("a suitable present for four hundred shrimp")
  expect last_reply(["offer lucian punch"]).contains("it kept saying Mei")
  expect last_reply(["talk kwame", "talk kwame"]).contains("it's mostly you.\" Pencil broke.")
}
