// One sitting at the game: a line comes in, and a page goes out.
import ./advice
import ./briefing
import ./chart
import ./clock { minutes_per_turn, sunrise, time_of }
import ./commands
import ./entries
import ./finale
import ./forecast
import ./game { Game }
import ./night { Night }
import ./notebook { Notebook }
import ./orders { Order, Refusal }
import ./page { Page }
import ./scenery

pub type Session { pub readonly game: Game, has_quit: Bool = false }

pub fn Session.new(take night: Night) -> Session { Session { game: Game(night) } }

pub fn Session.is_over(self) -> Bool { @has_quit or @game.is_over() }

pub fn Session.opening(self, seed: Int) -> Page {
  var page = Page()
  briefing.write_opening(edit page, seed, @game.night.hopes.partner(:you))
  scenery.describe_place(edit page, @game.notebook())
  write_status(edit page, @game.notebook())
  page
}

pub fn Session.answer(edit self, line: Str) -> Page {
  // Reading, a typing mistake and a refused action leave the game as it was, and the time with it.
  claim if idle_reply(old @game, line) is some(page) {
    result == page and identical(@game, old @game)
  }

  // Asking WHEN changes nothing at all, whatever follows it.
  claim if commands.begins_with_when(line) or respond(line, (old @game).notebook()) is :when(_) {
    identical(self, old self)
  }

  // Work that says "here" never walks you anywhere.
  claim if commands.says_here(line) and respond(line, (old @game).notebook()) is :order(:work(_)) {
    @game.square == old @game.square
  }

  // No line moves a stone, or changes anything else that was settled at dusk.
  claim identical(@game.night, old @game.night)

  match respond(line, @game.notebook()) {
    :reply(page) => page
    :order(order) => @play(order)
    :when(order) => timing_page(@game, order)
    :quit(page) => {
      @has_quit = true
      page
    }
  }
}

type Response = reply(Page) | order(Order) | when(Order) | quit(Page)

// This has only the notebook, so it can neither change the game nor give any of it away.
fn respond(line: Str, notebook: Notebook) -> Response {
  claim if result is :order(order) {
    commands.parse(line, notebook.here(), notebook.now) == :order(order)
  }

  claim if commands.begins_with_when(line) { result is :reply(_) | :when(_) }

  var page = Page()
  if line.is_blank() { return :reply(page) }

  command = commands.parse(line, notebook.here(), notebook.now) catch confusion {
    return :reply(saying(confusion.reply))
  }

  match command {
    :order(order) => return :order(order)
    :when(order) => return :when(order)
    :look => {
      scenery.describe_place(edit page, notebook)
      write_status(edit page, notebook)
    }
    :examine_stone(owner) => scenery.describe_stone(edit page, notebook, owner)
    :examine_person(person) => scenery.describe_person(edit page, notebook, person)
    :inventory => scenery.list_equipment(edit page, notebook)
    :map => chart.draw_ice(edit page, notebook)
    :people => scenery.list_people(edit page, notebook)
    :notes => forecast.write_notes(edit page, notebook)
    :forecast => forecast.write_forecast(edit page, notebook)
    :suppose(deeds) => forecast.write_supposition(edit page, notebook, deeds)
    :hint => advice.write_hint(edit page, advice.advise(notebook))
    :rules => briefing.write_rules(edit page)
    :help => briefing.write_help(edit page)
    :touch_stone =>
      page.say("Touching a stone is forbidden. Somewhere in the dark, Tully's head comes up.")
    :quit => return :quit(saying("Observations discontinued. The stones will have to manage."))
  }

  :reply(page)
}

fn Session.play(edit self, order: Order) -> Page {
  claim if (old @game).refusal(order) is some(refusal) {
    result == refusal_page(refusal) and identical(@game, old @game)
  }

  claim identical(@game.night, old @game.night)
  claim if order is :work(deed) and deed.worksite(old @game.square) == old @game.square {
    @game.square == old @game.square
  }

  entries_before = @game.entries.size
  square_before = @game.square
  @game.perform(order) catch refusal { return refusal_page(refusal) }

  var page = Page()
  for entry in @game.entries[entries_before..] {
    entries.write_entry(edit page, entry, @game.night.hopes)
  }

  if @game.is_over() {
    finale.write_sunrise(edit page, @game)
    return page
  }

  notebook = @game.notebook()
  if @game.square != square_before { scenery.describe_place(edit page, notebook) }
  write_status(edit page, notebook)
  page
}

fn timing_page(game: Game, order: Order) -> Page {
  claim if game.refusal(order) is some(refusal) { result == refusal_page(refusal) }

  ending = game.ending_of(order) catch refusal { return refusal_page(refusal) }
  saying(match ending {
    none => "There's no telling. That would depend on the weather."
    some(end) if end.at == sunrise => "That would take until sunrise."
    some(end) if end.at == game.now => "That would take no time."
    some(end) => {
      minutes = (end.at - game.now) * minutes_per_turn
      warning = if end.is_behind { ", still behind" } else { "" }
      "That would take {minutes} minutes, and leave me at {end.square.label()} at {time_of(end.at)}{warning}."
    }
  })
}

fn refusal_page(refusal: Refusal) -> Page { saying(entries.refusal_text(refusal)) }

fn saying(text: Str) -> Page {
  var page = Page()
  page.say(text)
  page
}

fn write_status(edit page: Page, notebook: Notebook) {
  page.gap()
  facts = [
    time_of(notebook.now),
    notebook.here().label(),
    "wind from the {notebook.present_wind.name}",
    "{notebook.flask.with_noun("cup", "cups")} of punch",
    if notebook.is_lit { "lantern lit" } else { "lantern out" },
  ]
  page.line("[{facts.join(" | ")}]")
}

// The reply to any line but an order that's carried out or timed.
fn idle_reply(game: Game, line: Str) -> Page? {
  match respond(line, game.notebook()) {
    :reply(page) | :quit(page) => page
    :order(order) | :when(order) => refusal_page(try game.refusal(order))
  }
}

// That reply is the same in two games that look alike, whatever each of them hides.
pub proof fn replies_give_nothing_away(a: Game, b: Game, line: Str) {
  require a.looks_like(b)

  claim if idle_reply(a, line) returns one and idle_reply(b, line) returns other { one == other }

  game.notebook_has_only_what_was_observed(a, b)
  if a.notebook() returns notebook and respond(line, notebook) returns :order(order) {
    game.refusals_go_by_what_was_observed(a, b, order)
  }
}
