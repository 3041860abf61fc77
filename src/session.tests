// What holds of a sitting, whatever is typed.
import ./fixtures { plain_night }
import ./page { page_width }
import ./player { drawn_night, entries_on, night_five, typed }

test "reading, mistakes and refusals cost nothing" {
  var session = Session(plain_night())
  line = each(
    "look",
    "map",
    "people",
    "notes",
    "forecast",
    "suppose pour a1",
    "hint",
    "x gus",
    "x gerald",
    "inventory",
    "rules",
    "help",
    "",
    "frobnicate",
    "south",
    "go c4",
    "push gerald",
    "watch lucian",
  )
  _ = session.answer(line)
  expect session.game == Game(plain_night())
}

const vocabulary: List<Text> = "saw freeze pour suppose go talk offer post dismiss wait watch douse light fill read hint look n e a1 b1 b2 mei me lucian gerald 20 -".words()
  .map(word => Text(word))

test "no line breaks the game, or runs off the page" (lines: List<List<u8>>, noise: Text) {
  var session = Session(plain_night())
  _ = session.answer(noise)
  for picks in lines {
    line = picks.first_items(4).map(pick => vocabulary[Int(pick) % vocabulary.size]).join(" ")
    expect session.answer(line).lines.all(row => row.size <= page_width)
  }
}

test "every entry is printed, however long you sleep" (seed: Int, orders: List<Order>) {
  var session = Session(drawn_night(seed)), times = List<Text>()
  for line in orders.map(typed) + ["sleep"] {
    for entry in entries_on(session.answer(line)) { times.push(entry[..5]) }
  }

  expect times == session.game.entries.map(entry => time_of(entry.at))
}

const readme: Str = embed "../README.md"

test "the example in README.md runs as shown" {
  example = (readme.cut_text("```text\n> ").1 else panic("there's an example")).cut_text("```").0
  var session = night_five()
  for exchange in example.split_text("\n> ") {
    (line, some(reply)) = exchange.cut('\n') else panic("each line has a reply")
    expect session.answer(line).lines.join("\n") == reply.trim_end()
  }
}
