// What the notebook's entries have to tell you, as the night goes on. Only claims use this.
part of game

// Entries are only ever added, and the new ones tell of each change that has to be told.
spec fn Game.is_accounted_for_since(self, before: Game) -> Bool {
  before.entries.is_prefix_of(@entries)
    and @has_told_changes_since(before)
    and @has_learned_only_by_entries_since(before)
    and @has_posted_whoever_left_since(before)
}

// Nobody leaves their round without an entry that says that you posted them.
spec fn Game.has_posted_whoever_left_since(self, before: Game) -> Bool {
  every person: Person {
    before.duty_of(person) != :on_round
      or @duty_of(person) == :on_round
      or any at in before.entries.size..@entries.size { @entries[at].event.recruit() == person }
  }
}

// The ice never changes without your seeing it or hearing where.
spec fn Game.has_told_changes_since(self, before: Game) -> Bool {
  every seam: Seam {
    @survey.actual.joint(seam) == before.survey.actual.joint(seam)
      or any at in before.entries.size..@entries.size { @entries[at].event.locates(seam) }
  }
    and every square: Square {
      @survey.actual.cups_in(square) == before.survey.actual.cups_in(square)
        or any at in before.entries.size..@entries.size {
          @entries[at].event == :worked(:pour(square))
        }
    }
}

// Nothing gets into your notes without an entry that says how you came by it, but for when a seam
// that you had as closed became firm.
spec fn Game.has_learned_only_by_entries_since(self, before: Game) -> Bool {
  every seam: Seam {
    (@survey.noted.joint(seam) is :open) == (before.survey.noted.joint(seam) is :open)
      or any at in before.entries.size..@entries.size { @entries[at].event.shows(seam) }
  }
    and every person: Person {
      @secrets.knows(person) == before.secrets.knows(person)
        or any at in before.entries.size..@entries.size { @entries[at].event.confessor() == person }
    }
    and (@has_read_mast == before.has_read_mast
      or any at in before.entries.size..@entries.size { @entries[at].event is :read_mast(_, _) })
}

// Your notes are now right about each seam that has a lantern on it, and are as they were
// elsewhere.
spec fn Game.has_seen_just_what_is_watched_since(self, before: Game) -> Bool {
  every seam: Seam {
    @survey.noted.joint(seam)
      == if @is_watched(seam) {
        @survey.actual.joint(seam)
      } else {
        before.survey.noted.joint(seam)
      }
  }
}

// Whoever reports a correction has a light on that seam, and tells it as it is. Your notes had it
// open and it's closed, or the other way about.
spec fn Game.has_true_corrections_since(self, before: Game) -> Bool {
  every at in before.entries.size..@entries.size {
    if @entries[at].event is :found_changed(seam, joint, finder) {
      @has_light_on(seam, finder)
        and joint == @survey.actual.joint(seam)
        and (joint is :open) != (before.survey.noted.joint(seam) is :open)
    }
  }
}

spec fn Game.has_no_corrections_since(self, before: Game) -> Bool {
  every at in before.entries.size..@entries.size {
    @entries[at].event is not :found_changed(_, _, _)
  }
}
