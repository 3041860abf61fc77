// These play whole lines, to see who knows that I'm there, and who can be overheard.
import ./deal { deal }
import ./player { entries_on, unwrapped }
import ./session { Session }

test "someone whom I interview in the dark knows that I'm there, even if we move on together" {
  var session = Session(deal(13))
  _ = session.answer("douse")
  interview = unwrapped(session.answer("talk to Tully"))
  expect interview.contains("There may be more. 20:40 Kwame moved on, to C2. C1, the Old Tracks.")
  expect interview.contains("Tully is here, and knows that I am too. [20:40 |")
  expect entries_on(session.answer("wait")) == ["20:40 Waited.", "20:50 Odile came by."]
  expect unwrapped(session.answer("south")).contains(
    "Odile is here, and has not noticed me. Tully is here, and knows that I am too. Juno is here, and has not noticed me."
  )
  expect not session.game.secrets.knows(:tully)
}

test "dousing the lantern doesn't make them forget me, but leaving does" {
  var session = Session(deal(9))
  for line in ["talk to Mei", "douse"] { _ = session.answer(line) }
  expect entries_on(session.answer("wait")) == ["20:40 Waited."]
  expect unwrapped(session.answer("look")).contains("Mei is here, and knows that I am too.")

  _ = session.answer("go A2")
  back = unwrapped(session.answer("go A3"))
  expect back.starts_with("21:10 Mei has not seen me, and is confiding in Gerald.")
  expect back.contains("Mei is here, and has not noticed me.")
}
