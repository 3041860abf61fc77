// A player for tests, who types whole lines and reads the replies.
import random
import ./clock { minutes_per_turn }
import ./deal { deal }
import ./fixtures { plain_night }
import ./game { Game }
import ./night { Night }
import ./orders { Order }
import ./page { Page }
import ./session { Session }

// Any night that could be drawn, with all its weather and meddling.
pub fn drawn_night(seed: Int) -> Night {
  var rng = random.new(seed)
  Night.draw(edit rng)
}

// A sitting at this night, after these lines.
pub fn playing(take night: Night, lines: [Text] = []) -> Session {
  var session = Session(night)
  type_in(edit session, lines)
  session
}

// Most examples are of night 5.
pub fn night_five(lines: [Text] = []) -> Session { playing(deal(5), lines) }

pub fn type_in(edit session: Session, lines: [Text]) {
  for line in lines { _ = session.answer(line) }
}

// Plays the lines on the plain night, and returns the last reply with its wrapping undone.
pub fn last_reply(lines: [Text]) -> Text {
  var session = playing(plain_night(), lines[..lines.size - 1])
  unwrapped(session.answer(lines[lines.size - 1]))
}

// The reply is just this, line breaks and all, and nothing has changed.
pub fn expect_told(take session: Session, line: Str, reply: Str) {
  before = copy session
  expect (line, session.answer(line).lines.join("\n")) == (line, Text(reply))
  expect session == before
}

// The line that gives this order. A generated wait would usually use up most of the night, so waits
// are cut to an hour at most.
pub fn typed(order: Order) -> Text {
  match order {
    :walk(square) => "go {square.name}"
    :find(person) => "find {person.title}"
    :wait(until) => "wait {(until % 6 + 1) * minutes_per_turn}"
    :watch => "watch"
    :work(deed) => deed.label()
    :fill_flask => "fill"
    :read_mast => "read mast"
    :talk(person) => "talk to {person.title}"
    :offer_punch(person) => "offer {person.title} punch"
    :post(person, post) => "post {person.title} at {post.label()}"
    :dismiss(person) => "dismiss {person.title}"
    :set_lantern(is_lit) => if is_lit { "light" } else { "douse" }
  }
}

// Types any orders at all, on a night with all its weather and meddling.
pub fn play_at_random(seed: Int, orders: [Order]) -> Game {
  playing(drawn_night(seed), orders.map(typed)).game
}

// The page's timed entries, each with its wrapping undone, as in "20:10 Proceeded to D4."
pub fn entries_on(page: Page) -> List<Text> {
  var found = List<Text>()
  for line in page.lines {
    if line.is_empty() { break }
    if line.get(2) == ':' { found.push(line.replace("  ", " ")) }
    if line.starts_with("       ") and edit found.last() is some(entry) {
      entry.add(" {line.trim()}")
    }
  }

  found
}

// The page as one line, with its wrapping undone.
pub fn unwrapped(page: Page) -> Text { page.lines.join(" ").words().list().join(" ") }

// Where the chart puts each initial, in squares east and south of A1. It's read as the eye would,
// by what stands under what.
pub fn charted(page: Page) -> Map<Text, (Int, Int)> {
  top = page.lines.find_where(line => line.replace(" ", "") == "ABCDE") else panic("no chart")
  rows = page.lines[top + 1..].split_where(line => line.is_empty())[0]
  starts = cell_starts(rows[0])
  lettered = cell_starts(page.lines[top])
  column_a = starts.find(lettered[0]) else panic("no column A")
  expect starts[column_a..].first_items(lettered.size) == lettered

  north = -(rows.find_where(row => row.starts_with("1")) else panic("no row 1"))
  var places = Map<Text, (Int, Int)>()
  for down, row in rows {
    expect cell_starts(row) == starts
    for across, cell in row[starts[0]..].words().list() {
      for initial in cell.trim_chars(".").chars {
        places["{initial}"] = (across - column_a, north + down)
      }
    }
  }

  places
}

// Leaves out the row's number.
fn cell_starts(line: Str) -> List<Int> {
  var starts = List<Int>()
  for at in 1..line.size {
    if line[at - 1] == ' ' and line[at] != ' ' { starts.push(at) }
  }

  starts
}
