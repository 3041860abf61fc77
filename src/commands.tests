import ./fixtures { plain_night }
import ./phrases { other_words, read, small_words }
import ./player { playing }

expect read(each("n", "NORTH", "go north", "c3", "Walk to the Crossroads")) == :order(:walk(:c3))
expect read("go to the time-lapse camera") == :order(:walk(:d1))
expect read(each("go urn", "go to the punch urn")) == :order(:walk(:c4))
expect read("south") fails :off_the_grid
expect read(each("go", "go f1", "go north east")) fails :which_place
expect read(each("the", "xyzzy", "é")) fails :unknown_verb
expect read(each("kick Gerald", "move gerald", "move the stone")) == :touch_stone
expect read("move north") == :order(:walk(:c3))
expect read(each("x chance of rain", "look at rain")) == :examine_stone(:juno)
expect read(each("x exhibit", "x Exhibit A")) == :examine_stone(:tully)
expect read("examine me") == :examine_person(:you)

expect read(each("when north", "WHEN, go to C3", "and when n", "when to c3")) == :when(:walk(:c3))

expect read(
  each("when", "when,", "when - ", "when push gerald", "when when", "when the when n")
) fails :when_what

expect read(each("when the", "when dance", "when when dance", "whence n")) fails :unknown_verb
expect read("when suppose") fails :suppose_what
expect read("go when") fails :which_place

test "every landmark can be reached by its name, and by the last word of it" {
  square = each(Square.all)
  expect read("go {square.title}") == :order(:walk(square))
  expect read("go {square.title.cut_last(' ').1 else ""}") == :order(:walk(square))
}

expect read(each("find Mei", "go to mei")) == :order(:find(:mei))
expect read(each("find", "find godot")) fails :which_person
expect read(each("talk to Gus", "t gus")) == :order(:talk(:gus))
expect read(each("offer Gus punch", "give a cup of punch to gus")) == :order(:offer_punch(:gus))
expect read(each("post Mei at B2", "post mei b2")) == :order(:post(:mei, :b2))

expect read(
  each("post", "post Mei", "post B2 Mei", "post Mei at F9", "post Gerald at B2")
) fails :post_whom

expect read(
  each("post Mei at the mast", "post Mei north", "post Mei here", "post Mei at B2 for")
) fails :post_whom

expect read("dismiss Mei") == :order(:dismiss(:mei))
expect read(each("dismiss", "dismiss Mei at B2")) fails :which_person
expect read(each("douse the lantern", "extinguish my light")) == :order(:set_lantern(false))
expect read(each("light my lamp", "light it up", "light on")) == :order(:set_lantern(true))
expect read(each("fill up", "refill the flask with punch at the urn")) == :order(:fill_flask)
expect read(each("q", "quit the game")) == :quit
expect read(each("fill b2-c2", "light out", "douse the ice", "quit sawing")) fails :stray_words

expect read(each("read", "read the mast")) == :order(:read_mast)
expect read("read the sign") fails :unknown_verb

// Only an order takes time, so none of these may ever become one.
expect read(each("notes", "notebook", "read notes", "read the notebook")) == :notes
expect read(each("look", "l", "examine", "x")) == :look
expect read(each("forecast", "f")) == :forecast
expect read(each("inventory", "i")) == :inventory
expect read(each("map", "m")) == :map
expect read(each("people", "who", "p")) == :people
expect read(each("hint", "think")) == :hint
expect read(each("help", "?")) == :help
expect read("if pour") == :suppose([:pour(:c4)])
expect read(each("touch", "push", "pull", "kick", "take", "lift", "nudge")) == :touch_stone

// The words that someone might use who wanted this, or none if it's free and can't be regretted.
fn words_meaning(command: Command) -> Text? {
  match command {
    :order(:walk(square)) => "go move {words_for_square(square)}"
    :order(:find(person)) => "go move find {person.name}"
    :order(:wait(_)) => "wait sleep here 30"
    :order(:watch) => "watch"
    :order(:work(:saw(seam))) => "saw {words_for_seam(seam)}"
    :order(:work(:freeze(seam))) => "freeze {words_for_seam(seam)}"
    :order(:work(:pour(:c4))) => "pour cup punch ice here c4"
    :order(:work(:pour(:c3))) => "pour cup punch ice north c3"
    :order(:work(:pour(square))) => "pour cup punch ice {square.name}"
    :order(:fill_flask) => "fill flask cup punch urn"
    :order(:read_mast) => "read mast"
    :order(:talk(person)) => "talk {person.name}"
    :order(:offer_punch(person)) => "offer cup punch {person.name}"
    :order(:post(person, post)) => "post {person.name} {post.name}"
    :order(:dismiss(person)) => "dismiss {person.name}"
    :order(:set_lantern(true)) => "light lantern here on"
    :order(:set_lantern(false)) => "douse lantern light here"
    :quit => "quit"
    else => none
  }
}

fn words_for_square(square: Square) -> Text {
  match square {
    :c2 => "c2 mast"
    :c3 => "c3 north"
    :c4 => "c4 punch urn"
    else => square.name
  }
}

fn words_for_seam(seam: Seam) -> Text {
  "ice seam north {seam.near.name} {seam.far.name} {if seam.touches(:c4) { "here" } else { "" }}"
}

// A small word may lead up to another, but a line that ends in one has been cut short.
fn expect_no_word_ignored(words: [Text]) {
  line = words.join(" ")
  command = read(line) catch _ { return }
  meant = words_meaning(command) else return
  ignored = words.filter(word => not meant.words().has(word) and not small_words.has(word))
  is_cut_short = words.last() is some(last) and not meant.words().has(last)
  expect (line, ignored, is_cut_short) == (line, [], false)
}

test "no line of up to three words is carried out with one of them ignored" {
  vocabulary = small_words + other_words
  for first in vocabulary {
    expect_no_word_ignored([first])
    for second in vocabulary {
      expect_no_word_ignored([first, second])
      for third in vocabulary { expect_no_word_ignored([first, second, third]) }
    }
  }
}

test "no line of up to six words is carried out with one of them ignored" (picks: List<u8>) {
  vocabulary = small_words + other_words
  rest = picks.first_items(5).map(pick => vocabulary[Int(pick) % vocabulary.size])
  for verb in other_words { expect_no_word_ignored([verb][..] + rest) }
}

test "a line that's cut short, or that asks for something else, isn't carried out" {
  var session = playing(plain_night(), ["pour", "go e2"])
  before = copy session
  _ = session.answer(
    each(
      "pour a",
      "sleep for",
      "wait -600",
      "quit sawing",
      "fill b2-c2",
      "fill in the seam",
      "read the ice",
      "punch a1",
      "douse the ice with punch",
    )
  )
  expect session == before
}
