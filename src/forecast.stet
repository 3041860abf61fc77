// The notebook's pages on what's known so far, and on what sunrise would bring.
import ./cast { Person }
import ./chart
import ./dance { Couple, Finish, pair_off }
import ./deeds { Deed }
import ./entries
import ./notebook { Notebook }
import ./page { Page, listed }

pub fn write_notes(edit page: Page, notebook: Notebook) {
  page.line("Who hopes for whom (confidential):")
  for person in Person.all {
    hope: Text = match (notebook.confided_by(person), notebook.hope_of(person)) {
      (some(hoped_for), _) => hoped_for.title
      (none, some(admirer)) => "{admirer.title}, presumably"
      (none, none) => "no data"
    }

    page.line("  {person.heading().pad_end(8)}{hope}")
  }

  write_caveats(edit page, notebook)
}

// Pencils in the deeds, with no thought for the time that they'd take, and forecasts the result.
pub fn write_supposition(edit page: Page, take notebook: Notebook, deeds: [Deed]) {
  for deed in deeds {
    if deed.obstacle(notebook.ice, 0) is some(obstacle) {
      page.say("Can't {deed.label()}. {entries.refusal_text(:pointless(obstacle))}")
      return
    }

    deed.apply(edit notebook.ice, 0)
  }

  page.say("In pencil, supposing that I {listed(deeds.map(deed => deed.label()))}:")
  page.gap()
  write_forecast(edit page, notebook)
}

pub fn write_forecast(edit page: Page, notebook: Notebook) {
  claim before chart.draw_finish(_, drawn) { drawn == Finish(notebook.breakup(), notebook.stones) }

  breakup = notebook.breakup()
  finish = Finish(breakup, notebook.stones)

  page.line("Tracks, sheet by sheet:")
  for crew in breakup.crews(notebook.stones) {
    track = breakup.track(notebook.stones.of(crew[0]))
    stones = crew.map(owner => "{owner.initial()} ({notebook.stones.of(owner).label()})").join(", ")
    swerve = if track.swerve == 0 {
      "no swerve"
    } else {
      "{track.swerve} {track.heading.veered().name}"
    }

    page.hang("  {"{track.run} {track.heading.name}, {swerve}".pad_end(21)}", stones)
  }

  page.gap()
  chart.draw_finish(edit page, finish)
  page.paragraph("Couples, closest first:")
  for couple in pair_off(finish).couples_by_gap(finish) {
    names = "{couple.first.title} and {couple.second.title}"
    gap = chart.gap_text(finish.gap(couple.first, couple.second))
    page.line("  {names.pad_end(20)}{gap.pad_end(15)}{judgment(couple, notebook)}")
  }

  write_caveats(edit page, notebook)
}

fn judgment(couple: Couple, notebook: Notebook) -> Text {
  hoped = notebook.hoped_couples()
  if hoped.has(couple) { return "as hoped" }

  missed = hoped.filter(other => other.includes(couple.first) or other.includes(couple.second))
  if missed.is_empty() { return "hopes unknown" }
  "no: wanted {listed(missed.map(other => "{other.first.initial()}+{other.second.initial()}"))}"
}

fn write_caveats(edit page: Page, notebook: Notebook) {
  if notebook.has_read_mast {
    page.paragraph("The sunrise wind will be from the {notebook.expected_wind.name}, by the mast.")
  } else {
    page.paragraph(
      "The wind is from the {notebook.present_wind.name} for now, but may veer. I should READ the mast (C2)."
    )
  }

  if not notebook.doubted.is_empty() {
    squares = listed(notebook.doubted.map(square => square.label()))
    page.say("My survey may be out of date. I haven't looked into the noise at {squares}.")
  }
}
