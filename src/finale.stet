// Sunrise, when the notebook loses its composure.
import ./cast { Person, Stones }
import ./chart
import ./couples
import ./dance { Couple, Finish, Pairing, couple_count }
import ./game { Game }
import ./lake { Direction }
import ./page { Page, listed }
import ./sailing { Breakup }

pub fn write_sunrise(edit page: Page, game: Game) {
  // The tracks, the chart and the gaps are those of the ice as it is, and not of the notebook.
  claim before write_breakup(_, told, stones, wind) {
    told == game.breakup() and stones == game.night.stones and wind == game.present_wind()
  }

  claim before chart.draw_finish(_, drawn) { drawn == game.finish() }
  claim before write_dance(_, couple, measured, _) {
    measured == game.finish() and game.dance().partner(couple.first) == couple.second
  }

  finish = game.finish()
  pairing = game.dance()

  write_breakup(edit page, game.breakup(), game.night.stones, game.present_wind())
  page.gap()
  chart.draw_finish(edit page, finish)
  page.paragraph("Breakfast. Tully measures the gaps, and Gus winds the gramophone.")
  for couple in pairing.couples_by_gap(finish) {
    write_dance(edit page, couple, finish, game.night.hopes)
  }

  granted = pairing.couples_shared_with(game.night.hopes)
  page.paragraph(verdict(granted))
  page.paragraph("Happy couples: {granted} of {couple_count}.")
}

fn write_breakup(edit page: Page, breakup: Breakup, stones: Stones, wind: Direction) {
  page.gap()
  page.hang("06:00  ", "Sunrise. Wind from the {wind.name}. Ice audibly under stress.")
  page.hang("06:01  ", "Possible displacement of one stone. Probably parallax.")
  page.hang("06:02  ", "It is not parallax.")

  crews = breakup.crews(stones)
  for at, crew in crews {
    track = breakup.track(stones.of(crew[0]))
    names = listed(crew.map(owner => Text(owner.stone)))
    run = "{track.run.with_noun("square", "squares")} {track.heading.name}"
    page.hang("06:{(3 + at).zero_pad(2)}  ", departure(at, names, run, crew.size > 1))
  }

  aside = wind.opposite().veered().name
  page.hang(
    "06:12  ",
    "THE WIND IS VEERING. EVERYTHING IS TURNING {aside.upper_ascii()}. LOOK AT THEM!",
  )
  for crew in crews {
    names = listed(crew.map(owner => Text(owner.stone)))
    track = breakup.track(stones.of(crew[0]))
    page.hang("       - ", "{names}: {swerve_text(track.swerve, aside)}")
  }

  page.hang(
    "06:20  ",
    "All stopped. Long shining tracks all over the mud. Have been shouting, apparently.",
  )
}

// Each sheet that sets off is reported with less restraint than the last.
fn departure(place: Int, names: Str, run: Str, are_several: Bool) -> Text {
  together = if are_several { ", all of a piece" } else { "" }
  match place {
    0 => "{names} observed to proceed {run}{together}. Remaining calm."
    1 => "Also {names}, {run}{together}. The ice is ringing like a tray of glasses!"
    2 => "And now {names}! {run}{together}! Oh, you beauty!"
    3 => "{names} TOO! {run}{together}! They GLIDE, nobody said that they GLIDE"
    4 => "GO ON, {names.upper_ascii()}! {run}{together}! GO ON!!"
    5 => "{names.upper_ascii()}!!! {run}{together}!!! have lost hat"
    6 => "{names.upper_ascii()} {run} I LOVE GEOLOGY"
    else => "AND {names.upper_ascii()}, {run}, EVERY LAST ONE, WHEEEE"
  }
}

fn swerve_text(squares: Int, direction: Str) -> Text {
  match squares {
    0 => "no swerve! The ice has dissolved in a cloud of cloves!"
    1 => "1 square {direction}, tipsily, and aground!"
    else => "{squares} squares {direction}, like skating!"
  }
}

fn write_dance(edit page: Page, couple: Couple, finish: Finish, hopes: Pairing) {
  Couple { first, second } = couple
  heading = "{first.title} and {second.title}".upper_ascii()
  page.paragraph("{heading} ({chart.gap_text(finish.gap(first, second))})")
  if hopes.partner(first) == second {
    page.hang("  ", couples.delight(first, second.title))
    page.hang("  ", couples.delight(second, first.title))
  } else {
    page.hang("  ", couples.mismatch(couple))
    page.hang("  ", "({longing(first, hopes)}, and {longing(second, hopes)}.)")
  }
}

fn longing(person: Person, hopes: Pairing) -> Text {
  hoped_for = hopes.partner(person).title
  if person == :you {
    "I am not looking at {hoped_for}"
  } else {
    "{person.title} keeps looking at {hoped_for}"
  }
}

// Three happy couples would leave the fourth with each other, so there are never just three.
table verdict(granted: Int) -> Str {
  0    => "Conclusions: nobody got who they wanted, Lucian has won his bet and looks wretched about it, and I SAW THE STONES MOVE. Worst dance in the history of science. Wouldn't have missed it."
  1    => "Conclusions: one couple is incandescent, and six people are being very brave. A small sample, but WHAT an effect size! Further work is needed. I volunteer."
  2    => "Conclusions: half the camp is walking on air, and the other half on each other's feet. And the stones SAILED! Applying for next season at once."
  else => "Conclusions: EVERYONE. Every single one!! Results significant, others significant, best night of my life. Methods: the stones did it by themselves. No further questions. DANCING"
}
