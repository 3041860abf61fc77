// What the notebook's entries have to tell you, as the night goes on. Only claims use this.
part of game

// The ice never changes without your seeing it or hearing where, and no entry is ever taken back.
spec fn Game.has_told_changes_since(self, before: Game) -> Bool {
  before.entries.is_prefix_of(@entries)
    and every seam: Seam {
      @survey.actual.joint(seam) == before.survey.actual.joint(seam)
        or any at in before.entries.size..@entries.size { @entries[at].event.locates(seam) }
    }
    and every square: Square {
      @survey.actual.cups_in(square) == before.survey.actual.cups_in(square)
        or any at in before.entries.size..@entries.size {
          @entries[at].event == :worked(:pour(square))
        }
    }
}

// The event is your own work on this seam, or a noise from the square that its change puts in
// doubt.
spec fn Event.locates(self, seam: Seam) -> Bool {
  match self {
    :worked(:saw(worked) | :freeze(worked)) => worked == seam
    :heard_snap(_, square) => square == seam.near
    :rival(:finished(errand)) => errand.seam == seam
    else => false
  }
}
