// Reads work on the ice, whether it's ordered or only supposed.
part of commands

// `implied` has the words that go without saying after the verb.
table Work | implied: Str         | bad_place: Confusion {
  saw      | "ice seam"           | :which_seam
  freeze   | "ice seam"           | :which_seam
  pour     | "some cup punch ice" | :pour_where
}

table work_of(verb: Str) -> Work? {
  "saw" or "cut"     => :saw
  "freeze" or "join" => :freeze
  "pour" or "weaken" => :pour
  else               => none
}

const implied_by_any_work = "some cup punch ice seam"

// SUPPOSE lets any word about work pass after a saw or a freeze, since its deeds run together. But
// a pour can't be undone, so what's supposed has to be read just as the order itself would be.
fn Work.implied_within_suppose(self) -> Str {
  if self == :pour { @implied } else { implied_by_any_work }
}

// The words that belong to one piece of work, on either side of its verb.
data Clause { before: [Text], work: Work, after: [Text] }

fn Clause.says_here(self) -> Bool { @before.has("here") or @after.has("here") }

// "Here" gives no place by itself. It insists that the place is one that you needn't walk to.
fn Clause.deed(self, implied: Str, my_square: Square) -> Deed {
  place = without_words(without_fillers(@after), "{implied} here")
  if not @says_here() { return @work.deed_at(place, my_square) }

  deed = @work.deed_at(place, my_square) catch _ { fail @work.bad_place }
  if deed.worksite(my_square) != my_square { fail @work.bad_place }
  deed
}

fn Work.deed_at(self, place: [Text], my_square: Square) -> Deed {
  match self {
    :saw => :saw(parse_seam(place, my_square))
    :freeze => :freeze(parse_seam(place, my_square))
    :pour => :pour(parse_pour(place, my_square))
  }
}

// Punch can't be undone, so this takes no landmark: "on the floor" needn't mean the Dance Floor.
fn parse_pour(words: [Text], my_square: Square) -> Square {
  if words.is_empty() { return my_square }
  square_given(words, my_square) else fail Confusion.pour_where
}

// Takes "east", "b2 east" or "b2 c2". A square alone is a neighbor of this one.
fn parse_seam(words: [Text], my_square: Square) -> Seam {
  (from, toward) = match words {
    [word] => (my_square, word)
    [first, second] => (Square.from_name(first) else fail Confusion.which_seam, second)
    else => fail Confusion.which_seam
  }

  side = direction_of(toward)
    else Direction.all.first_where(
      side => from.neighbor(side) is some(next) and next.name == toward
    )
    else fail Confusion.which_seam
  from.seam(side) else fail Confusion.off_the_grid
}

// Reads the words after SUPPOSE. Each verb of work begins a clause, and the first clause also has
// whatever comes before its verb.
fn parse_supposition(words: [Text], my_square: Square) -> List<Deed> {
  first_verb = words.find_where(is_work_verb) else fail Confusion.suppose_what
  opening = words[..first_verb]
  if not opening.all(can_lead_up_to_work) { fail Confusion.suppose_what }

  var deeds = List<Deed>()
  for at, word in words {
    work = work_of(word) else continue
    before = if at == first_verb { opening } else { [] }
    clause = Clause { before, work, after: up_to_next_clause(words[at + 1..], work) }
    deeds.push(clause.deed(work.implied_within_suppose(), my_square))
  }

  deeds
}

fn is_work_verb(word: Text) -> Bool { work_of(word) is not none }

fn can_lead_up_to_work(word: Text) -> Bool {
  is_link(word) or word == "here" or implied_by_any_work.words().has(word)
}

// A clause ends where the links that lead up to the next verb begin. But a pour keeps those before
// a comma or an "and", so that "pour a, cut east" is cut short, and "pour, a cut east" isn't.
fn up_to_next_clause(after_verb: [Text], work: Work) -> [Text] {
  next_verb = after_verb.find_where(is_work_verb) else return after_verb
  between = after_verb[..next_verb]
  links_begin = (between.find_last_where(word => not is_link(word)) else -1) + 1
  if work != :pour { return between[..links_begin] }

  links = between[links_begin..]
  kept = links.find_where(word => word is "," | "and") else links.size
  between[..links_begin + kept]
}
