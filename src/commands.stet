// Turns a typed line into a command.
part clauses

import ./cast { Person }
import ./clock { Turn, minutes_per_turn, sunrise }
import ./deeds { Deed }
import ./lake { Direction, Seam, Square, urn_square }
import ./orders { Order }

// Only an order takes any time.
pub type Command =
  | order(Order)
  | when(Order)
  | look
  | examine_stone(owner: Person)
  | examine_person(Person)
  | inventory
  | map
  | people
  | notes
  | forecast
  | suppose(List<Deed>)
  | hint
  | rules
  | help
  | touch_stone
  | quit

pub table Confusion | reply: Str {
  unknown_verb      | "Not a recognized field procedure. HELP lists them."
  stray_words       | "I followed the verb, but not the rest. HELP has examples."
  which_place       | "Where? Give a direction, a square such as B2, or a landmark such as MAST."
  pour_where        | "Pour where? Give a direction or a square such as B2. POUR alone means here."
  which_seam        | "Which seam? Give a side of this square, as in SAW EAST, or two neighbors, as in SAW B2-C2."
  off_the_grid      | "The survey grid ends there, and so does the ice."
  which_person      | "Who? PEOPLE lists the camp."
  post_whom         | "Post whom, and where? As in POST MEI AT B2."
  suppose_what      | "Suppose what? List some work, as in SUPPOSE SAW B2-C2, POUR A1."
  when_what         | "When what? Give an order, as in WHEN TALK TO MEI."
  how_long          | "For how long? Give a number of minutes, as in WAIT 30."
}

const fillers: List<Text> = [
  "the", "to", "at", "a", "of", "for", "with", "on", "in", "into", "some", "and", "between",
]

// A link only leads up to another word, and says nothing by itself.
fn is_link(word: Text) -> Bool { fillers.has(word) or word == "," }

// A comma counts as a word, since it may end a deed within SUPPOSE.
fn words_of(line: Str) -> List<Text> {
  var words = List<Text>()
  for word in line.lower_ascii().replace(",", " , ").words() {
    is_number = word.to_int() is not none  // Its hyphen is a minus sign.
    for part in (if is_number { Text(word) } else { word.replace("-", " ") }).words() {
      words.push(part)
    }
  }

  words
}

// A filler leads up to another word. One that comes last is kept, since the line may be cut short.
fn without_fillers(typed: [Text]) -> List<Text> {
  var words = List<Text>()
  for word in typed {
    if word == "," { continue }
    if words.last() is some(last) and fillers.has(last) { _ = words.pop() }
    words.push(word)
  }

  words
}

// The words that go without saying after this verb. After another, they'd ask for something else.
// The table `Work` has them for work on the ice.
table implied_by(verb: Str) -> Str {
  "offer" or "give"        => "some cup punch"
  "fill" or "refill"       => "my flask it up hot cup punch from urn"
  "light"                  => "my lantern lamp it up on here"
  "douse" or "extinguish"  => "my lantern lamp light it here"
  "wait" or "z" or "sleep" => "here"
  "quit" or "q"            => "game"
  else                     => ""
}

// `unwanted` lists its words with spaces between them.
fn without_words(words: [Text], unwanted: Str) -> List<Text> {
  words.filter(word => not unwanted.words().has(word))
}

pub spec fn begins_with_when(line: Str) -> Bool { words_of(line).first() == "when" }
pub spec fn says_here(line: Str) -> Bool { words_of(line).has("here") }

// Directions and lengths of time are taken from `my_square` and `now`.
pub fn parse(line: Str, my_square: Square, now: Turn) -> Command {
  claim if succeeds and begins_with_when(line) { result is :when(_) }
  claim if succeeds and says_here(line) and result is :order(:work(deed)) {
    deed.worksite(my_square) == my_square
  }

  typed = words_of(line)

  // All the WHENs in front are taken off at once, since a line may have any number of them.
  lead = typed.find_where(word => word != "when" and not is_link(word)) else typed.size
  last_when = typed[..lead].find_last_where(word => word == "when")
    else return parse_words(typed, my_square, now)

  asked = typed[last_when + 1..]
  if asked.all(word => word == ",") { fail Confusion.when_what }
  :order(order) = parse_words(asked, my_square, now) else fail Confusion.when_what
  if typed[..last_when].has("when") { fail Confusion.when_what }
  :when(order)
}

// Reads a line that doesn't begin with WHEN.
fn parse_words(typed: [Text], my_square: Square, now: Turn) -> Command {
  claim if succeeds and typed.has("here") and result is :order(:work(deed)) {
    deed.worksite(my_square) == my_square
  }

  verb_at = typed.find_where(word => not is_link(word)) else fail Confusion.unknown_verb
  (before, verb, after) = (typed[..verb_at], typed[verb_at][..], typed[verb_at + 1..])
  if work_of(verb) is some(work) {
    return :order(:work(Clause { before, work, after }.deed(work.implied, my_square)))
  }

  if verb is "suppose" | "if" { return :suppose(parse_supposition(after, my_square)) }

  rest = without_words(without_fillers(after), implied_by(verb))
  match verb {
    "move" if stone_owner(rest) is not none or rest == ["stone"] => :touch_stone
    "go" | "walk" | "move" => :order(
      if person_of(rest) is some(person) {
        :find(person)
      } else {
        :walk(parse_place(rest, my_square))
      }
    )
    "find" | "follow" => :order(:find(parse_person(rest)))
    "talk" | "ask" | "t" => :order(:talk(parse_person(rest)))
    "offer" | "give" => :order(:offer_punch(parse_person(rest)))
    "post" => :order(parse_post(rest))
    "dismiss" => :order(:dismiss(parse_person(rest)))
    "light" => alone(:order(:set_lantern(true)), rest)
    "douse" | "extinguish" => alone(:order(:set_lantern(false)), rest)
    "wait" | "z" => :order(:wait(parse_wait(rest, now)))
    "sleep" => :order(:wait(if rest.is_empty() { sunrise } else { parse_wait(rest, now) }))
    "watch" => alone(:order(:watch), rest)
    "fill" | "refill" => alone(:order(:fill_flask), rest)
    "read" => match rest {
      [] | ["mast" | "barograph"] | ["weather", "mast"] => :order(:read_mast)
      ["notes" | "notebook"] => :notes
      else => fail Confusion.unknown_verb
    }
    "notes" | "notebook" => :notes
    "forecast" | "f" => :forecast
    "look" | "l" | "examine" | "x" => {
      if stone_owner(rest) is some(owner) { return :examine_stone(owner) }
      if person_of(rest) is some(person) { :examine_person(person) } else { :look }
    }
    "inventory" | "i" => :inventory
    "map" | "m" => :map
    "people" | "who" | "p" => :people
    "hint" | "think" => :hint
    "rules" => :rules
    "help" | "?" => :help
    "touch" | "push" | "pull" | "kick" | "take" | "lift" | "nudge" => :touch_stone
    "quit" | "q" => alone(:quit, rest)
    else => {
      if direction_of(verb) is none and Square.from_name(verb) is none {
        fail Confusion.unknown_verb
      }

      :order(:walk(parse_place(without_fillers(typed), my_square)))
    }
  }
}

// For a verb that takes nothing after it.
fn alone(take command: Command, rest: [Text]) -> Command {
  if not rest.is_empty() { fail Confusion.stray_words }
  command
}

fn person_of(words: [Text]) -> Person? {
  [word] = words else return none
  if word == "me" or word == "myself" { :you } else { Person.from_name(word) }
}

fn stone_owner(words: [Text]) -> Person? {
  Person.all.first_where(owner => is_called(owner.stone, words))
}

fn parse_person(words: [Text]) -> Person { person_of(words) else fail Confusion.which_person }

// Takes "mei b2", and neither a direction nor a landmark.
fn parse_post(words: [Text]) -> Order {
  [_, label] = words else fail Confusion.post_whom
  person = person_of(words[..1]) else fail Confusion.post_whom
  :post(person, Square.from_name(label) else fail Confusion.post_whom)
}

fn direction_of(word: Str) -> Direction? {
  Direction.all.first_where(direction => word == direction.name or word == direction.name[..1])
}

// Takes "east" or "b2".
fn square_given(words: [Text], my_square: Square) -> Square? {
  [word] = words else return none
  side = direction_of(word) else return Square.from_name(word)
  my_square.neighbor(side) else fail Confusion.off_the_grid
}

fn parse_place(words: [Text], my_square: Square) -> Square {
  if square_given(words, my_square) is some(square) { return square }
  if words is ["urn"] | ["punch", "urn"] { return urn_square }
  Square.all.first_where(square => is_called(square.title, words)) else fail Confusion.which_place
}

// A name can be shortened to any of its words.
fn is_called(name: Str, words: [Text]) -> Bool {
  name_words = without_fillers(words_of(name))
  not words.is_empty() and words.all(word => name_words.has(word))
}

// Returns when the wait ends. It's rounded up to a whole turn, and sunrise cuts it short.
fn parse_wait(words: [Text], now: Turn) -> Turn {
  minutes = match words {
    [] => minutes_per_turn
    [number] | [number, "minutes"] => minutes_of(number) else fail Confusion.how_long
    else => fail Confusion.how_long
  }

  now + min(minutes.ceil_div(minutes_per_turn), sunrise - now)
}

// A longer number, or one that begins with 0, may be a time of day, such as 2300 or 030.
fn minutes_of(word: Str) -> Int? {
  if word.size > 3 or word.starts_with("0") { none } else { word.parse_digits(10) }
}
