// The two orders that only let time pass.
part of game

// In a wait of more turns than this, passers-by would crowd the real news out of the notebook.
const longest_attentive_wait = 3

// A watch that's begun before 05:00 stops then, to leave time for any last work.
const last_call: Turn = 54

fn Game.wait(edit self, until: Turn) {
  @note(:waited)
  is_dozing = until - @now > longest_attentive_wait
  while @now < until {
    if is_dozing { @pass_turn() } else { @stay_a_turn() }
  }
}

// Waits for news. Comings and goings aren't noted, so they don't count.
fn Game.watch(edit self) {
  claim @has_played_fair_since(old self)

  @note(:kept_watch)
  until = if @now < last_call { last_call } else { sunrise }
  entries_before = @entries.size
  while @now < until and @entries.size == entries_before {
    invariant @is_accounted_for_since(old self)

    @pass_turn()
  }
}
