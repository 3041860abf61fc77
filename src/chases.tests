// These play orders that walk me to a person.
import ./deal { deal }
import ./player { entries_on, unwrapped }
import ./session { Session }

test "a chase is given up after two hours, and no cup is spent" {
  var session = Session(deal(214))
  _ = session.answer("wait 290")
  expect session.answer("when offer Lucian punch").lines
    == ["That would take 120 minutes, and leave me at A2 at 02:50, still behind."]

  page = session.answer("offer Lucian punch")
  expect entries_on(page).last_items(2)
    == ["02:50 Proceeded to A2.", "02:50 Gave up following Lucian, for now."]
  expect unwrapped(page)
    .ends_with("[02:50 | A2 | wind from the south | 3 cups of punch | lantern lit]")
  expect unwrapped(session.answer("notes")).contains("Lucian no data")
}

test "catching up in the last turn counts, and a chase can be taken up again" {
  var session = Session(deal(41))
  _ = session.answer("wait 240")
  expect session.answer("when talk to Lucian").lines
    == ["That would take 130 minutes, and leave me at D3 at 02:10."]

  _ = session.answer("wait")
  expect session.answer("when find Lucian").lines
    == ["That would take 120 minutes, and leave me at D3 at 02:10, still behind."]
  expect entries_on(session.answer("find Lucian")).last_items(2)
    == ["02:10 Proceeded to D3.", "02:10 Gave up following Lucian, for now."]
  expect entries_on(session.answer("find Lucian")).last() == "02:20 Proceeded to D2."
}
