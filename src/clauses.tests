// How work is read: its seam or square, then pours, then SUPPOSE, and then the word "here".
import ./phrases { read, small_words }
import ./player { expect_told, night_five, unwrapped }

expect read(each("saw north", "cut c3", "saw C3-C4", "saw c3 s", "saw the seam between c4 and c3"))
  == :order(:work(:saw(Seam { near: :c3, far: :c4 })))

expect read("freeze b2 west") == :order(:work(:freeze(Seam { near: :a2, far: :b2 })))
expect read(each("saw", "saw a1 c3", "saw a1 a1", "freeze e1 a2", "saw n s")) fails :which_seam
expect read("saw south") fails :off_the_grid

expect read(each("pour", "pour punch on the ice", "pour c4", "pour a cup here", "pour some"))
  == :order(:work(:pour(:c4)))

const pour_where = "Pour where? Give a direction or a square such as B2. POUR alone means here."

const which_seam =
  "Which seam? Give a side of this square, as in SAW EAST, or two neighbors, as\nin SAW B2-C2."

test "punch isn't poured on a landmark" {
  session = night_five()
  for line in [
    "pour punch on the floor",
    "pour punch in the urn",
    "weaken the lines",
    "pour dance floor",
    "pour a",
    "suppose saw A1-A2, pour floor",
  ] {
    expect_told(session, line, pour_where)
  }

  expect_told(session, "pour south", "The survey grid ends there, and so does the ice.")
}

test "a walk takes a landmark, and a pour takes a direction, a square or no place" {
  var session = night_five()
  expect unwrapped(session.answer("go floor")).starts_with("20:10 Proceeded to D4.")
  for (line, entry) in [
    ("pour north", "20:20 Spilled one cup of hot punch on D3"),
    ("pour punch on C3", "20:40 Spilled one cup of hot punch on C3"),
    ("pour a cup of punch on the ice", "20:50 Spilled one cup of hot punch on C3"),
  ] {
    expect unwrapped(session.answer(line)).contains(entry)
  }
}

// Every way to name a place, every word of a landmark's name, and some words that name nothing.
fn place_phrases() -> List<Text> {
  Square.all.flat_map(square => square.title.lower_ascii().words().map(word => Text(word)))
    + Square.all.flat_map(square => [Text(square.name), square.title.lower_ascii()])
    + "north east south west n e s w urn punch cup ice here seam f1 mei".words()
      .map(word => Text(word))
    + small_words
}

// The squares that these words give by label or by direction. If they give no place, it's
// `my_square`.
fn squares_given(phrase: Str, my_square: Square) -> List<Square> {
  said = phrase.words()
    .filter(word => not small_words.has(word))
    .filter(word => word is not "cup" | "punch" | "ice" | "here")
  if said.is_empty() { return [my_square] }
  if phrase.words().has("here") {
    return if said == [my_square.name] { [my_square] } else { [] }
  }

  Square.all.filter(square => {
    (short, long) = match (square.column() - my_square.column(), square.row() - my_square.row()) {
      (0, -1) => ("n", "north")
      (1, 0) => ("e", "east")
      (0, 1) => ("s", "south")
      (-1, 0) => ("w", "west")
      else => ("", "")
    }

    said is [word] and (word == square.name or word == short or word == long)
  })
}

fn squares_poured(line: Str, my_square: Square) -> List<Square> {
  command = parse(line, my_square, 6) catch _ { return [] }
  :order(:work(:pour(square))) = command else panic("a pour is read as nothing else")
  [square]
}

test "punch is poured just where I stand, or where I said by a direction or a label" (
  my_square: Square,
) {
  verb = each("pour", "weaken")
  phrases = place_phrases()
  for first in phrases + [""] {
    for second in phrases {
      phrase = "{first} {second}"
      is_cut_short = small_words.has(second)
      meant: List<Square> = if is_cut_short { [] } else { squares_given(phrase, my_square) }
      expect (phrase, squares_poured("{verb} {phrase}", my_square)) == (phrase, meant)
    }
  }
}

expect read("suppose pour, saw north and pour a1")
  == :suppose([:pour(:c4), :saw(Seam { near: :c3, far: :c4 }), :pour(:a1)])

expect read(each("suppose", "suppose not")) fails :suppose_what
expect read("suppose pour a, saw a1-a2") fails :pour_where
expect read("suppose pour punch on the seam") fails :pour_where

expect read("suppose a pour at b2 and a cut between a1 and a2")
  == :suppose([:pour(:b2), :saw(Seam { near: :a1, far: :a2 })])

test "a pour within SUPPOSE can be cut short by the comma before the next deed" {
  expect_told(night_five(), "suppose pour a, cut east", pour_where)
}

test "within SUPPOSE, and only there, a saw or a freeze may have words about punch after it" {
  verb = each("saw", "freeze")
  expect read("suppose {verb} east, a cup of punch") == read("suppose {verb} east")
  expect read("{verb} east, a cup of punch") fails :which_seam
}

// The deeds that the line does, times or supposes, or else why it's a typing mistake.
fn deeds_read(line: Str, my_square: Square = :c4) -> (List<Deed>, Confusion?) {
  command = parse(line, my_square, 6) catch confusion { return ([], confusion) }
  match command {
    :order(:work(deed)) | :when(:work(deed)) => ([deed], none)
    :suppose(deeds) => (deeds, none)
    else => panic("work is read as nothing else")
  }
}

test "a pour within SUPPOSE is read just as it would be on a line of its own" {
  verb = each("pour", "weaken")
  (before, after) = each(
    ("", ""),
    ("", ","),
    ("saw a1-a2,", ""),
    ("", ", cut n"),
    ("", "and freeze b2-c2"),
    ("a", ", a cut n"),
    ("the", "and the cut n"),
    ("a cut n and a", ", and a freeze w"),
  )
  for first in ["", "punch on", "north", "a"] {
    for second in place_phrases() + [""] {
      pour = "{verb} {first} {second}"
      (deeds, confusion) = deeds_read("suppose {before} {pour} {after}")

      // In "pour and, cut n", the "and" joins two deeds.
      alone = if second == "and" and after is not "" | "," { "{verb} {first}" } else { pour }
      expect (pour, (deeds.filter(deed => deed is :pour(_)), confusion))
        == (pour, deeds_read(alone))
    }
  }
}

test "work that says here, and names somewhere else, is a typing mistake" {
  var session = night_five()
  for (line, mistake) in [
    ("pour here and at B2", pour_where),
    ("pour here and east", pour_where),
    ("weaken B2 here", pour_where),
    ("suppose saw A1-A2, pour here and at B2", pour_where),
    ("when pour here and at B2", pour_where),
    ("saw here and A1-A2", which_seam),
    ("freeze here and at B2-C2", which_seam),
    ("suppose saw here and A1-A2, pour B2", which_seam),
  ] {
    expect_told(session, line, mistake)
  }

  for (line, start) in [
    ("pour here at C4", "20:00 Spilled one cup of hot punch on C4,"),
    ("freeze the ice here to the north", "20:10 Coaxed the floes at C3-C4 together,"),
    ("suppose pour here and pour B2", "In pencil, supposing that I pour C4 and pour B2:"),
  ] {
    expect unwrapped(session.answer(line)).starts_with(start)
  }
}

test "work that says here and points off the grid is asked for its place, as if it were elsewhere" {
  session = night_five()
  expect_told(session, "saw here south", which_seam)
  expect_told(session, "pour here south", pour_where)
  expect_told(session, "saw south", "The survey grid ends there, and so does the ice.")
}

test "within SUPPOSE, a here in front of the first verb belongs to that deed" {
  expect_told(night_five(), "suppose here pour B2", pour_where)
}

// Every way to give the place of a pour or a seam, and many that give none.
fn work_places() -> List<Text> {
  sides = Direction.all.map(side => Text(side.name))
  labels = Square.all.map(square => Text(square.name))
  [Text("")][..]
    + sides
    + labels
    + labels.flat_map(label => sides.map(side => "{label} {side}"))
    + lake.all_seams.map(seam => seam.label())
}

test "work that says here is read as usual if it's at my square, and is otherwise a mistake" (
  my_square: Square,
) {
  (verb, mistake) = each(
    ("pour", Confusion.pour_where),
    ("saw", Confusion.which_seam),
    ("freeze", Confusion.which_seam),
  )
  for place in work_places() {
    is_here = match deeds_read("{verb} {place}", my_square).0 {
      [:pour(square)] => square == my_square
      [:saw(seam) | :freeze(seam)] => seam.touches(my_square)
      else => false
    }

    // The # stands for the word. One deed's "here" says nothing about another's place.
    for form in [
      "{verb} # {place}",
      "{verb} {place} #",
      "when {verb} # {place}",
      "suppose # {verb} {place}, pour e1",
      "suppose {verb} {place} #, saw a1-a2",
      "suppose pour a1 and {verb} # {place}",
    ] {
      line = form.replace("#", "here")
      meant = if is_here { deeds_read(form.replace("#", ""), my_square) } else { ([], mistake) }
      expect (line, deeds_read(line, my_square)) == (line, meant)
    }
  }
}
