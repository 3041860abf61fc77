import ./phrases { other_words, read, small_words }

expect read(each("n", "NORTH", "go north", "c3", "Walk to the Crossroads")) == :order(:walk(:c3))
expect read("go to the time-lapse camera") == :order(:walk(:d1))
expect read(each("go urn", "go to the punch urn")) == :order(:walk(:c4))
expect read("south") fails :off_the_grid
expect read(each("go", "go f1", "go north east")) fails :which_place
expect read(each("the", "xyzzy", "é")) fails :unknown_verb
expect read(each("kick Gerald", "move gerald", "move the stone")) == :touch_stone
expect read("move north") == :order(:walk(:c3))
expect read(each("x chance of rain", "look at rain")) == :examine_stone(:juno)
expect read(each("x exhibit", "x Exhibit A")) == :examine_stone(:tully)
expect read("examine me") == :examine_person(:you)

expect read(each("when north", "WHEN, go to C3", "and when n", "when to c3")) == :when(:walk(:c3))

expect read(
  each("when", "when,", "when - ", "when push gerald", "when when", "when the when n")
) fails :when_what

expect read(each("when the", "when dance", "when when dance", "whence n")) fails :unknown_verb
expect read("when suppose") fails :suppose_what
expect read("go when") fails :which_place

test "every landmark can be reached by its name, and by the last word of it" {
  square = each(Square.all)
  expect read("go {square.title}") == :order(:walk(square))
  expect read("go {square.title.cut_last(' ').1 else ""}") == :order(:walk(square))
}

expect read(each("saw north", "cut c3", "saw C3-C4", "saw c3 s", "saw the seam between c4 and c3"))
  == :order(:work(:saw(Seam { near: :c3, far: :c4 })))

expect read("freeze b2 west") == :order(:work(:freeze(Seam { near: :a2, far: :b2 })))
expect read(each("saw", "saw a1 c3", "saw a1 a1", "freeze e1 a2", "saw n s")) fails :which_seam
expect read("saw south") fails :off_the_grid

expect read(each("pour", "pour punch on the ice", "pour c4", "pour a cup here", "pour some"))
  == :order(:work(:pour(:c4)))

expect read(each("find Mei", "go to mei")) == :order(:find(:mei))
expect read(each("find", "find godot")) fails :which_person
expect read(each("talk to Gus", "t gus")) == :order(:talk(:gus))
expect read(each("offer Gus punch", "give a cup of punch to gus")) == :order(:offer_punch(:gus))
expect read(each("post Mei at B2", "post mei b2")) == :order(:post(:mei, :b2))

expect read(
  each("post", "post Mei", "post B2 Mei", "post Mei at F9", "post Gerald at B2")
) fails :post_whom

expect read(
  each("post Mei at the mast", "post Mei north", "post Mei here", "post Mei at B2 for")
) fails :post_whom

expect read("dismiss Mei") == :order(:dismiss(:mei))
expect read(each("dismiss", "dismiss Mei at B2")) fails :which_person
expect read(each("douse the lantern", "extinguish my light")) == :order(:set_lantern(false))
expect read(each("light my lamp", "light it up", "light on")) == :order(:set_lantern(true))
expect read(each("fill up", "refill the flask with punch at the urn")) == :order(:fill_flask)
expect read(each("q", "quit the game")) == :quit
expect read(each("fill b2-c2", "light out", "douse the ice", "quit sawing")) fails :stray_words

expect read(each("read", "read the mast")) == :order(:read_mast)
expect read("read the sign") fails :unknown_verb

expect read("suppose pour, saw north and pour a1")
  == :suppose([:pour(:c4), :saw(Seam { near: :c3, far: :c4 }), :pour(:a1)])

expect read(each("suppose", "suppose not")) fails :suppose_what
expect read("suppose pour a, saw a1-a2") fails :pour_where
expect read("suppose pour punch on the seam") fails :pour_where

expect read("suppose a pour at b2 and a cut between a1 and a2")
  == :suppose([:pour(:b2), :saw(Seam { near: :a1, far: :a2 })])

// Only an order takes time, so none of these may ever become one.
expect read(each("notes", "notebook", "read notes", "read the notebook")) == :notes
expect read(each("look", "l", "examine", "x")) == :look
expect read(each("forecast", "f")) == :forecast
expect read(each("inventory", "i")) == :inventory
expect read(each("map", "m")) == :map
expect read(each("people", "who", "p")) == :people
expect read(each("hint", "think")) == :hint
expect read(each("help", "?")) == :help
expect read("if pour") == :suppose([:pour(:c4)])
expect read(each("touch", "push", "pull", "kick", "take", "lift", "nudge")) == :touch_stone

// The words that someone might use who wanted this, or none if it's free and can't be regretted.
fn words_meaning(command: Command) -> Text? {
  match command {
    :order(:walk(square)) => "go move {words_for_square(square)}"
    :order(:find(person)) => "go move find {person.name}"
    :order(:wait(_)) => "wait sleep here 30"
    :order(:watch) => "watch"
    :order(:work(:saw(seam))) => "saw {words_for_seam(seam)}"
    :order(:work(:freeze(seam))) => "freeze {words_for_seam(seam)}"
    :order(:work(:pour(:c4))) => "pour cup punch ice here c4"
    :order(:work(:pour(:c3))) => "pour cup punch ice north c3"
    :order(:work(:pour(square))) => "pour cup punch ice {square.name}"
    :order(:fill_flask) => "fill flask cup punch urn"
    :order(:read_mast) => "read mast"
    :order(:talk(person)) => "talk {person.name}"
    :order(:offer_punch(person)) => "offer cup punch {person.name}"
    :order(:post(person, post)) => "post {person.name} {post.name}"
    :order(:dismiss(person)) => "dismiss {person.name}"
    :order(:set_lantern(true)) => "light lantern here on"
    :order(:set_lantern(false)) => "douse lantern light here"
    :quit => "quit"
    else => none
  }
}

fn words_for_square(square: Square) -> Text {
  match square {
    :c2 => "c2 mast"
    :c3 => "c3 north"
    :c4 => "c4 punch urn"
    else => square.name
  }
}

fn words_for_seam(seam: Seam) -> Text {
  "ice seam north {seam.near.name} {seam.far.name} {if seam.touches(:c4) { "here" } else { "" }}"
}

// A small word may lead up to another, but a line that ends in one has been cut short.
fn expect_no_word_ignored(words: [Text]) {
  line = words.join(" ")
  command = read(line) catch _ { return }
  meant = words_meaning(command) else return
  ignored = words.filter(word => not meant.words().has(word) and not small_words.has(word))
  is_cut_short = words.last() is some(last) and not meant.words().has(last)
  expect (line, ignored, is_cut_short) == (line, [], false)
}

test "no line of up to three words is carried out with one of them ignored" {
  vocabulary = small_words + other_words
  for first in vocabulary {
    expect_no_word_ignored([first])
    for second in vocabulary {
      expect_no_word_ignored([first, second])
      for third in vocabulary { expect_no_word_ignored([first, second, third]) }
    }
  }
}

test "nor is a longer line" (picks: List<u8>) {
  vocabulary = small_words + other_words
  rest = picks.first_items(5).map(pick => vocabulary[Int(pick) % vocabulary.size])
  for verb in other_words { expect_no_word_ignored([verb][..] + rest) }
}

// Every way to name a place, every word of a landmark's name, and some words that name nothing.
fn place_phrases() -> List<Text> {
  Square.all.flat_map(square => square.title.lower_ascii().words().map(word => Text(word)))
    + Square.all.flat_map(square => [Text(square.name), square.title.lower_ascii()])
    + "north east south west n e s w urn punch cup ice here seam f1 mei".words()
      .map(word => Text(word))
    + small_words
}

// The squares that these words give by label or by direction. If they give no place, it's
// `my_square`.
fn squares_given(phrase: Str, my_square: Square) -> List<Square> {
  said = phrase.words()
    .filter(word => not small_words.has(word))
    .filter(word => word is not "cup" | "punch" | "ice" | "here")
  if said.is_empty() { return [my_square] }
  if phrase.words().has("here") {
    return if said == [my_square.name] { [my_square] } else { [] }
  }

  Square.all.filter(square => {
    (short, long) = match (square.column() - my_square.column(), square.row() - my_square.row()) {
      (0, -1) => ("n", "north")
      (1, 0) => ("e", "east")
      (0, 1) => ("s", "south")
      (-1, 0) => ("w", "west")
      else => ("", "")
    }

    said is [word] and (word == square.name or word == short or word == long)
  })
}

fn squares_poured(line: Str, my_square: Square) -> List<Square> {
  command = parse(line, my_square, 6) catch _ { return [] }
  :order(:work(:pour(square))) = command else panic("a pour is read as nothing else")
  [square]
}

test "punch is poured just where I stand, or where I said by a direction or a label" (
  my_square: Square,
) {
  verb = each("pour", "weaken")
  phrases = place_phrases()
  for first in phrases + [""] {
    for second in phrases {
      phrase = "{first} {second}"
      is_cut_short = small_words.has(second)
      meant: List<Square> = if is_cut_short { [] } else { squares_given(phrase, my_square) }
      expect (phrase, squares_poured("{verb} {phrase}", my_square)) == (phrase, meant)
    }
  }
}

// The deeds that the line does, times or supposes, or else why it's a typing mistake.
fn deeds_read(line: Str, my_square: Square = :c4) -> (List<Deed>, Confusion?) {
  command = parse(line, my_square, 6) catch confusion { return ([], confusion) }
  match command {
    :order(:work(deed)) | :when(:work(deed)) => ([deed], none)
    :suppose(deeds) => (deeds, none)
    else => panic("work is read as nothing else")
  }
}

test "a pour within SUPPOSE is read just as it would be on a line of its own" {
  verb = each("pour", "weaken")
  (before, after) = each(
    ("", ""),
    ("", ","),
    ("saw a1-a2,", ""),
    ("", ", cut n"),
    ("", "and freeze b2-c2"),
    ("a", ", a cut n"),
    ("the", "and the cut n"),
    ("a cut n and a", ", and a freeze w"),
  )
  for first in ["", "punch on", "north", "a"] {
    for second in place_phrases() + [""] {
      pour = "{verb} {first} {second}"
      (deeds, confusion) = deeds_read("suppose {before} {pour} {after}")

      // In "pour and, cut n", the "and" joins two deeds.
      alone = if second == "and" and after is not "" | "," { "{verb} {first}" } else { pour }
      expect (pour, (deeds.filter(deed => deed is :pour(_)), confusion))
        == (pour, deeds_read(alone))
    }
  }
}

// Every way to give the place of a pour or a seam, and many that give none.
fn work_places() -> List<Text> {
  sides = Direction.all.map(side => Text(side.name))
  labels = Square.all.map(square => Text(square.name))
  [Text("")][..]
    + sides
    + labels
    + labels.flat_map(label => sides.map(side => "{label} {side}"))
    + lake.all_seams.map(seam => seam.label())
}

test "work that says here is read as usual if it's at my square, and is otherwise a mistake" (
  my_square: Square,
) {
  (verb, mistake) = each(
    ("pour", Confusion.pour_where),
    ("saw", Confusion.which_seam),
    ("freeze", Confusion.which_seam),
  )
  for place in work_places() {
    is_here = match deeds_read("{verb} {place}", my_square).0 {
      [:pour(square)] => square == my_square
      [:saw(seam) | :freeze(seam)] => seam.touches(my_square)
      else => false
    }

    // The # stands for the word. One deed's "here" says nothing about another's place.
    for form in [
      "{verb} # {place}",
      "{verb} {place} #",
      "when {verb} # {place}",
      "suppose # {verb} {place}, pour e1",
      "suppose {verb} {place} #, saw a1-a2",
      "suppose pour a1 and {verb} # {place}",
    ] {
      line = form.replace("#", "here")
      meant = if is_here { deeds_read(form.replace("#", ""), my_square) } else { ([], mistake) }
      expect (line, deeds_read(line, my_square)) == (line, meant)
    }
  }
}
