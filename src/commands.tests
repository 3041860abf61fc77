// The player stands at C4, at 21:00.
fn read(line: Str) -> Command { parse(line, :c4, 6) }

expect read(each("n", "NORTH", "go north", "c3", "Walk to the Crossroads")) == :order(:walk(:c3))
expect read("go to the time-lapse camera") == :order(:walk(:d1))
expect read("south") fails :off_the_grid
expect read(each("go", "go f1", "go north east")) fails :which_place
expect read(each("the", "xyzzy", "é")) fails :unknown_verb
expect read(each("kick Gerald", "move gerald", "move the stone")) == :touch_stone
expect read("move north") == :order(:walk(:c3))
expect read(each("x chance of rain", "look at rain")) == :examine_stone(:juno)
expect read("examine me") == :examine_person(:you)

expect read("wait") == :order(:wait(7))
expect read(each("wait for 25 minutes", "sleep 30")) == :order(:wait(9))
expect read(each("sleep", "wait 9223372036854775807")) == :order(:wait(sunrise))
expect read(each("wait 0", "wait soon", "wait 2 hours")) fails :how_long

test "every landmark can be reached by its name, and by the last word of it" {
  square = each(Square.all)
  expect read("go {square.title}") == :order(:walk(square))
  expect read("go {square.title.cut_last(' ').1 else ""}") == :order(:walk(square))
}

expect read(each("saw north", "cut c3", "saw C3-C4", "saw c3 s", "saw the seam between c4 and c3"))
  == :order(:work(:saw(Seam { near: :c3, far: :c4 })))

expect read("freeze b2 west") == :order(:work(:freeze(Seam { near: :a2, far: :b2 })))
expect read(each("saw", "saw a1 c3", "saw a1 a1", "freeze e1 a2", "saw n s")) fails :which_seam
expect read("saw south") fails :off_the_grid
expect read(each("pour", "pour punch on the ice", "pour c4")) == :order(:work(:pour(:c4)))

expect read(each("find Mei", "go to mei")) == :order(:find(:mei))
expect read(each("find", "find godot")) fails :which_person
expect read(each("talk to Gus", "t gus")) == :order(:talk(:gus))
expect read(each("offer Gus punch", "give a cup of punch to gus")) == :order(:offer_punch(:gus))
expect read("douse the lantern") == :order(:set_lantern(false))

expect read(each("read", "read the mast")) == :order(:read_mast)
expect read("read the sign") fails :unknown_verb

expect read("suppose pour, saw north and pour a1")
  == :suppose([:pour(:c4), :saw(Seam { near: :c3, far: :c4 }), :pour(:a1)])

expect read(each("suppose", "suppose not")) fails :suppose_what

// Only an order takes time, so none of these may ever become one.
expect read(each("notes", "notebook", "read notes", "read the notebook")) == :notes
expect read(each("look", "l", "examine", "x")) == :look
expect read(each("forecast", "f")) == :forecast
expect read(each("inventory", "i")) == :inventory
expect read(each("map", "m")) == :map
expect read(each("people", "who", "p")) == :people
expect read(each("hint", "think")) == :hint
expect read(each("help", "?")) == :help
expect read("if pour") == :suppose([:pour(:c4)])
expect read(each("touch", "push", "pull", "kick", "take", "lift", "nudge")) == :touch_stone
