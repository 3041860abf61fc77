// Colleagues whom you've taken off their rounds, to watch the ice for you.
import ./clock { Turn }
import ./lake { Square }
import ./rounds { Round }

pub type Duty =
  | on_round
  | on_the_way(square: Square, post: Square)
  | on_watch(post: Square)
  | returning(square: Square)  // to their round, once dismissed

// A post is someone's from when it's given, even before they get there.
pub fn Duty.post(self) -> Square? {
  match self {
    :on_the_way(_, post) | :on_watch(post) => post
    :on_round | :returning(_) => none
  }
}

pub fn Duty.square_at(self, round: Round, now: Turn) -> Square {
  match self {
    :on_round => round.square_at(now)
    :on_the_way(square, _) | :on_watch(square) | :returning(square) => square
  }
}

// What becomes of the duty in the turn that ends `now`.
pub fn Duty.advanced(self, round: Round, now: Turn) -> Duty {
  match self {
    :on_round | :on_watch(_) => self
    :on_the_way(square, post) => {
      next = square.step_toward(post)
      if next == post { :on_watch(post) } else { :on_the_way(next, post) }
    }
    :returning(square) => {
      due_at = round.square_at(now)
      next = square.step_toward(due_at)
      if next == due_at { :on_round } else { :returning(next) }
    }
  }
}
