// What a careful matchmaker would do next, knowing only what you know.
import ./cast { Person }
import ./dance { couple_count }
import ./lake { Square }
import ./notebook { Notebook }
import ./orders { Order }
import ./page { Page, listed }
import ./planner { Goal, Plan, best_plan, possible_deeds }
import ./schedule { Worker }

// A search this deep takes a moment. Each level costs about fifteen times the last.
const deeds_ahead = 3

pub type Advice =
  | light_lantern
  | fill_flask
  | loosen_tongue(Person)
  | read_mast
  | inspect(Square)
  | work(Plan)  // starting with its first deed
  | keep_watch
  | out_of_ideas

pub fn advise(notebook: Notebook) -> Advice {
  if not notebook.is_lit { return :light_lantern }

  here = notebook.here()
  couples = notebook.hoped_couples()
  if couples.size < couple_count {
    nearest = notebook.unaccounted_for().min_by(person => here.steps_to(notebook.square_of(person)))
      else panic("a missing couple has people in it")
    return if notebook.flask == 0 { :fill_flask } else { :loosen_tongue(nearest) }
  }

  if not notebook.has_read_mast { return :read_mast }
  if notebook.doubted.min_by(square => here.steps_to(square)) is some(square) {
    return :inspect(square)
  }

  choices = possible_deeds(notebook.ice)
    .filter(deed => deed.obstacle_from(here, notebook.ice, notebook.now) is none)
    .sorted_by(deed => deed.stint(here, notebook.now).starts_at)
  goal = Goal { stones: notebook.stones, wind: notebook.expected_wind, couples }
  worker = Worker { square: here, now: notebook.now, flask: notebook.flask }
  plan = best_plan(goal, notebook.ice, choices, deeds_ahead, deeds => {
    worker.schedule(deeds, notebook.ice) is not none
  })

  steps = worker.schedule(plan.deeds, notebook.ice) else panic("there's time for the best plan")
  match steps.first() {
    some(step) if step.fills_first => :fill_flask
    some(_) => :work(Plan { ..plan, deeds: steps.map(step => step.deed) })
    none => if plan.happy_couples == couple_count { :keep_watch } else { :out_of_ideas }
  }
}

// The order that follows this advice.
pub fn Advice.order(self) -> Order? {
  match self {
    :light_lantern => :set_lantern(true)
    :fill_flask => :fill_flask
    :loosen_tongue(person) => :offer_punch(person)
    :read_mast => :read_mast
    :inspect(square) => :walk(square)
    :work(plan) => :work(plan.deeds[0])
    :keep_watch => :watch
    :out_of_ideas => none
  }
}

pub fn write_hint(edit page: Page, advice: Advice) {
  (thought, command): (Text, Text) = match advice {
    :light_lantern => ("I think better with the lantern lit.", "light")
    :fill_flask => ("I shall need more punch.", "fill")
    :loosen_tongue(person) =>
      ("I don't know whom {person.title} hopes for.", "offer {person.title} punch")
    :read_mast => ("Everything depends on the wind at sunrise.", "read mast")
    :inspect(square) =>
      ("Something has happened to the ice at {square.label()}.", "go {square.label()}")
    :work(plan) => (
      "I make it {plan.happy_couples.with_noun("happy couple", "happy couples")}, if I {listed(plan.deeds.map(deed => deed.label()))}.",
      plan.deeds[0].label(),
    )
    :keep_watch =>
      ("As things stand, everyone will be happy. I should keep an ear on the ice.", "watch")
    :out_of_ideas =>
      ("No three pieces of work that I have time for would improve on this.", "forecast")
  }

  page.say(thought)
  page.line("Try: {command}")
}
