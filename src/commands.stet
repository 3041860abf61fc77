// Turns a typed line into a command.
import ./cast { Person }
import ./clock { Turn, minutes_per_turn, sunrise }
import ./deeds { Deed }
import ./game { Order }
import ./lake { Direction, Seam, Square, urn_square }

// Only an order takes any time.
pub type Command = order(Order) | look | map | people | help | touch_stone | quit

pub table Confusion | reply: Str {
  unknown_verb      | "Not a recognized field procedure. HELP lists them."
  which_place       | "Where? Give a direction, a square such as B2, or a landmark such as MAST."
  which_seam        | "Which seam? Give a side of this square, as in SAW EAST, or two neighbors, as in SAW B2-C2."
  off_the_grid      | "The survey grid ends there, and so does the ice."
  which_person      | "Who? PEOPLE lists the camp."
  how_long          | "For how long? Give a number of minutes, as in WAIT 30."
}

const fillers: List<Text> = [
  "the", "to", "at", "a", "of", "for", "with", "on", "in", "into", "some",
  "and",
  "between",
  "ice",
  "seam",
  "punch",
  "cup",
  "here",
]

fn words_of(line: Str) -> List<Text> {
  line.lower_ascii()
    .replace("-", " ")
    .words()
    .filter(word => not fillers.has(word))
    .map(word => Text(word))
}

// Directions and lengths of time are taken from `here` and `now`.
pub fn parse(line: Str, here: Square, now: Turn) -> Command {
  words = words_of(line)
  verb = words.first() else fail Confusion.unknown_verb
  rest = words[1..]
  if parse_deed(words, here) is some(deed) { return :order(:work(deed)) }
  match verb[..] {
    "go" | "walk" => :order(
      if person_of(rest) is some(person) { :find(person) } else { :walk(parse_place(rest, here)) }
    )
    "find" | "follow" => :order(:find(parse_person(rest)))
    "talk" | "ask" | "t" => :order(:talk(parse_person(rest)))
    "offer" | "give" => :order(:offer_punch(parse_person(rest)))
    "light" => :order(:set_lantern(true))
    "douse" | "extinguish" => :order(:set_lantern(false))
    "wait" | "z" => :order(:wait(parse_wait(rest, now)))
    "sleep" => :order(:wait(sunrise))
    "fill" | "refill" => :order(:fill_flask)
    "look" | "l" => :look
    "map" | "m" => :map
    "people" | "who" | "p" => :people
    "help" | "?" => :help
    "touch" | "push" | "pull" | "move" | "kick" | "take" | "lift" | "nudge" => :touch_stone
    "quit" | "q" => :quit
    else => {
      if direction_of(verb) is none and Square.from_name(verb) is none {
        fail Confusion.unknown_verb
      }

      :order(:walk(parse_place(words, here)))
    }
  }
}

// Returns none if the first word isn't a way to work on the ice.
fn parse_deed(words: [Text], here: Square) -> Deed? {
  verb = try words.first()
  rest = words[1..]
  match verb[..] {
    "saw" | "cut" => :saw(parse_seam(rest, here))
    "freeze" | "join" => :freeze(parse_seam(rest, here))
    "pour" | "weaken" => :pour(if rest.is_empty() { here } else { parse_place(rest, here) })
    else => none
  }
}

// Takes "east", "b2 east" or "b2 c2". A square alone is a neighbor of this one.
fn parse_seam(words: [Text], here: Square) -> Seam {
  (from, toward) = match words {
    [word] => (here, word)
    [first, second] => (Square.from_name(first) else fail Confusion.which_seam, second)
    else => fail Confusion.which_seam
  }

  side = direction_of(toward)
    else Direction.all.first_where(
      side => from.neighbor(side) is some(next) and next.name == toward
    )
    else fail Confusion.which_seam
  from.seam(side) else fail Confusion.off_the_grid
}

fn person_of(words: [Text]) -> Person? {
  [word] = words else return none
  if word == "me" or word == "myself" { :you } else { Person.from_name(word) }
}

fn parse_person(words: [Text]) -> Person { person_of(words) else fail Confusion.which_person }

fn direction_of(word: Str) -> Direction? {
  Direction.all.first_where(direction => word == direction.name or word == direction.name[..1])
}

fn parse_place(words: [Text], here: Square) -> Square {
  if words is [word] {
    if direction_of(word) is some(side) {
      return here.neighbor(side) else fail Confusion.off_the_grid
    }

    if Square.from_name(word) is some(square) { return square }
    if word == "urn" { return urn_square }
  }

  Square.all.first_where(square => is_called(square.title, words)) else fail Confusion.which_place
}

// A name can be shortened to any of its words.
fn is_called(name: Str, words: [Text]) -> Bool {
  name_words = words_of(name)
  not words.is_empty() and words.all(word => name_words.has(word))
}

// Returns when the wait ends. It's rounded up to a whole turn, and sunrise cuts it short.
fn parse_wait(words: [Text], now: Turn) -> Turn {
  minutes = match words {
    [] => minutes_per_turn
    [number] | [number, "minutes"] => number.to_int() else fail Confusion.how_long
    else => fail Confusion.how_long
  }

  if minutes < 1 { fail Confusion.how_long }
  now + min(minutes.ceil_div(minutes_per_turn), sunrise - now)
}
