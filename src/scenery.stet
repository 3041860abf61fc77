// What the lantern shows.
import ./cast { Person, colleagues }
import ./ice { Joint }
import ./clock { Turn, time_of }
import ./lake { Direction, Square }
import ./notebook { Notebook }
import ./page { Page }

table scenery(square: Square) -> Str {
  :a1 => "The limit of the survey. Beyond this stake, nothing is significant."
  :b1 => "A knob of black rock, from which people have watched nothing happen since 1948."
  :c1 => "Last century's furrows run under the ice, side by side. Two of them swerve as one."
  :d1 => "It has taken 400,000 photographs. Its battery has failed on three nights, all of them eventful."
  :e1 => "Where stones come from. They fall off, and then take a decade to think about it."
  :a2 => "Eleven thousand years old, and has never once been asked to dance."
  :b2 => "A left boot, upright in the mud since March. It has been given a sample number."
  :c2 => "Ten meters of guy wire and spinning cups. A barograph ticks in a box at its foot."
  :d2 => "The ice is so clear here that there are two of every star. Not relevant to the study."
  :e2 => "Three small craters, each with a flag. Kwame calls them landings."
  :a3 => "Eggs that waited nine years for rain have hatched, and are courting at once. No comment."
  :b3 => "A brass disk that gives the elevation. A second disk, a foot away, disagrees."
  :c3 => "Every path in camp crosses here. People meet by accident, some of them several times a day."
  :d3 => "Depth: seven centimeters. Tully has installed a life ring."
  :e3 => "DO NOT TOUCH THE STONES, it says, and under that, in newer paint, WITH ANYTHING."
  :a4 => "It coughs like someone about to say something, and then doesn't."
  :b4 => "Eight tents, pitched at carefully casual distances."
  :c4 => "Duckboards lead down from the mess tent. The punch urn mutters on a camp stove."
  :d4 => "Four sheets of plywood and a wind-up gramophone, under a tarpaulin, waiting."
  :e4 => "It was only going to be parked here for a minute."
}

table portrait(person: Person) -> Str {
  :odile  => "Has buried three theories and two husbands, and misses the theories."
  :tully  => "Patrols three million acres, and worries about each of them."
  :gus    => "Built like a chest freezer. Has never been able to say anything that he could bake instead."
  :juno   => "Right 70% of the time, and 70% sure of it."
  :mei    => "Studies animals that live for three weeks, and takes every one of them hard."
  :lucian => "Has simulated the lake so well that he regards this one as a rough draft."
  :kwame  => "Arrived with four drones. Cheerful."
  :you    => "An impartial observer, with a saw."
}

table stone_portrait(owner: Person) -> Str {
  :odile  => "It weighs ninety kilos, has not moved in years, and can't be got rid of."
  :tully  => "It has been cautioned twice for leaving the marked trail."
  :gus    => "It is round and pale, and someone has put a windbreak up for it."
  :juno   => "It is gray, with brighter patches later."
  :mei    => "It is the only stone that she could name without a dichotomous key."
  :lucian => "It is small and sharp, and lies exactly where people need to walk."
  :kwame  => "It always seems about to start, and then needs another twenty minutes."
  :you    => "It is an ordinary stone, to which nothing is supposed to happen."
}

// What someone may be found doing. They take these in turn.
table pastimes(person: Person) -> [Str; 3] {
  :odile  => ["is here on a shooting stick. In 41 seasons she has never seen a stone move, and she is not going to blink now.", "is here, telling the ice that it was thicker in her day.", "is here, resting her eyes in a scholarly manner."]
  :tully  => ["is here, counting the stones. Still eight.", "is here, writing a citation for a moth.", "is here, brushing out his own footprints as he makes them."]
  :gus    => ["is here, whisking something in the dark.", "is here with a tray of buns, in case of emergency.", "is here, tasting the lake. It needs less salt."]
  :juno   => ["is here, holding up a wet finger and a calibrated spare.", "is here, frowning at a cloud that she didn't authorize.", "is here, probably."]
  :mei    => ["is here on her knees, whispering encouragement into a jar.", "is here, carrying a shrimp across the path.", "is here, dripping to the elbows and perfectly content."]
  :lucian => ["is here, in a scarf, being disappointed by the data.", "is here, dictating his acceptance speech.", "is here, trying to read this over my shoulder. GO AWAY LUCIAN."]
  :kwame  => ["is here, looking upward with fading confidence.", "is here, warming six batteries in his armpits.", "is here, apologizing to a propeller."]
  :you    => ["am here."; 3]
}

fn stone_title(owner: Person) -> Text {
  if owner == :you { "{owner.stone} (mine)" } else { "{owner.stone} ({owner.title}'s)" }
}

pub fn describe_place(edit page: Page, notebook: Notebook) {
  here = notebook.here()
  if not notebook.is_lit {
    page.paragraph("{here.label()}, {here.title}. Too dark to make out the ice.")
    describe_company(edit page, notebook)
    return
  }

  page.paragraph("{here.label()}, {here.title}. {scenery(here)}")
  if notebook.stones.owner_at(here) is some(owner) {
    page.say("Stone present: {stone_title(owner)}. {stone_portrait(owner)}")
  }

  seams = Direction.all.filter_map(side => {
    seam = try here.seam(side)
    some("{side.name} {joint_state(notebook.ice.joint(seam), notebook.now)}")
  })

  page.say("Seams: {seams.join(", ")}.")
  describe_company(edit page, notebook)
}

fn describe_company(edit page: Page, notebook: Notebook) {
  for person in notebook.whereabouts.company() {
    doing = if notebook.duty_of(person) is :on_watch(_) {
      "is here, on watch."
    } else if notebook.is_lit {
      pastimes(person)[notebook.now / 4 % 3]
    } else if notebook.is_aware(person) {
      "is here, and knows that I am too."
    } else {
      "is here, and has not noticed me."
    }

    page.say("{person.title} {doing}")
  }
}

pub fn describe_stone(edit page: Page, notebook: Notebook, owner: Person) {
  page.say("{stone_title(owner)}, in {notebook.stones.of(owner).label()}. {stone_portrait(owner)}")
}

pub fn describe_person(edit page: Page, notebook: Notebook, person: Person) {
  page.say(
    "{person.heading()}, {person.role}, now at {notebook.square_of(person).label()}. {portrait(person)}"
  )
}

pub fn list_equipment(edit page: Page, notebook: Notebook) {
  page.say(
    "Lantern, one. Ice saw, one. Punch, {notebook.flask.with_noun("cup", "cups")}. Notebook, this. Ulterior motives, none."
  )
}

pub fn list_people(edit page: Page, notebook: Notebook) {
  page.line("{"Who".pad_end(30)}{"Now at".pad_end(8)}Stone")
  for person in Person.all {
    who = "{person.heading()}, {person.role}"
    stone = "{person.stone}, {notebook.stones.of(person).label()}"
    page.line("{who.pad_end(30)}{notebook.square_of(person).label().pad_end(8)}{stone}")
  }

  lookouts = colleagues.filter_map(person => {
    duty = notebook.duty_of(person)
    post = try duty.post()
    some(
      "{person.title} {if duty is :on_watch(_) { "at" } else { "on the way to" }} {post.label()}"
    )
  })

  if not lookouts.is_empty() { page.paragraph("Lookouts: {lookouts.join(", ")}.") }
}

fn joint_state(joint: Joint, now: Turn) -> Text {
  match joint {
    :open => "open"
    :closed(firm_at) => if firm_at <= now { "frozen" } else { "slush until {time_of(firm_at)}" }
  }
}
