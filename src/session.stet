// One sitting at the game: a line comes in, and a page goes out.
import ./advice
import ./briefing
import ./chart
import ./clock { time_of }
import ./commands { Command }
import ./entries
import ./finale
import ./forecast
import ./game { Game, Order }
import ./night { Night }
import ./notebook { Notebook }
import ./page { Page }
import ./scenery

pub type Session { pub readonly game: Game, has_quit: Bool = false }

pub fn Session.new(take night: Night) -> Session { Session { game: Game(night) } }

pub fn Session.is_over(self) -> Bool { @has_quit or @game.is_over() }

pub fn Session.opening(self, seed: Int) -> Page {
  var page = Page()
  briefing.write_opening(edit page, seed, @game.night.hopes.partner(:you))
  scenery.describe_place(edit page, @game.notebook())
  write_status(edit page, @game.notebook())
  page
}

pub fn Session.answer(edit self, line: Str) -> Page {
  var page = Page()
  if line.is_blank() { return page }

  command = commands.parse(line, @game.square, @game.now) catch confusion {
    page.say(confusion.reply)
    return page
  }

  @obey(edit page, command)
  page
}

fn Session.obey(edit self, edit page: Page, command: Command) {
  notebook = @game.notebook()
  match command {
    :order(order) => @play(edit page, order)
    :look => {
      scenery.describe_place(edit page, notebook)
      write_status(edit page, notebook)
    }
    :examine_stone(owner) => scenery.describe_stone(edit page, notebook, owner)
    :examine_person(person) => scenery.describe_person(edit page, notebook, person)
    :inventory => scenery.list_equipment(edit page, notebook)
    :map => chart.draw_ice(edit page, notebook)
    :people => scenery.list_people(edit page, notebook)
    :notes => forecast.write_notes(edit page, notebook)
    :forecast => forecast.write_forecast(edit page, notebook)
    :suppose(deeds) => forecast.write_supposition(edit page, notebook, deeds)
    :hint => advice.write_hint(edit page, advice.advise(notebook))
    :rules => briefing.write_rules(edit page)
    :help => briefing.write_help(edit page)
    :touch_stone =>
      page.say("Touching a stone is forbidden. Somewhere in the dark, Tully's head comes up.")
    :quit => {
      @has_quit = true
      page.say("Observations discontinued. The stones will have to manage.")
    }
  }
}

fn Session.play(edit self, edit page: Page, order: Order) {
  entries_before = @game.entries.size
  square_before = @game.square
  @game.perform(order) catch refusal {
    page.say(entries.refusal_text(refusal))
    return
  }

  for entry in @game.entries[entries_before..] {
    entries.write_entry(edit page, entry, @game.night.hopes)
  }

  if @game.is_over() {
    finale.write_sunrise(edit page, @game)
    return
  }

  notebook = @game.notebook()
  if @game.square != square_before { scenery.describe_place(edit page, notebook) }
  write_status(edit page, notebook)
}

fn write_status(edit page: Page, notebook: Notebook) {
  page.gap()
  facts = [
    time_of(notebook.now),
    notebook.here().label(),
    "wind from the {notebook.present_wind.name}",
    "{notebook.flask.with_noun("cup", "cups")} of punch",
    if notebook.is_lit { "lantern lit" } else { "lantern out" },
  ]
  page.line("[{facts.join(" | ")}]")
}
