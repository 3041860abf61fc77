// What you can set out to do, and why it may be refused.
import ./cast { Person }
import ./clock { Turn }
import ./deeds { Deed, Obstacle }
import ./lake { Square, mast_square, urn_square }

// An order that needs you to be somewhere else includes the walk there.
pub type Order =
  | walk(Square)
  | find(Person)
  | wait(until: Turn)
  | watch
  | work(Deed)
  | fill_flask
  | read_mast
  | talk(Person)
  | offer_punch(Person)
  | post(Person, Square)
  | dismiss(Person)
  | set_lantern(is_lit: Bool)

// Where an order is carried out: at a square, or wherever a person has got to.
pub type Destination = square(Square) | person(Person)

pub fn Order.destination(self, from: Square) -> Destination {
  match self {
    :find(person) | :talk(person) | :offer_punch(person) | :post(person, _) => :person(person)
    :walk(square) => :square(square)
    :work(deed) => :square(deed.worksite(from))
    :fill_flask => :square(urn_square)
    :read_mast => :square(mast_square)
    :wait(_) | :watch | :dismiss(_) | :set_lantern(_) => :square(from)
  }
}

// The turns that an order other than a wait or a watch takes once you've got there.
pub spec fn Order.job_turns(self) -> Int {
  match self {
    :work(:saw(_)) => 2
    :work(_) | :fill_flask | :read_mast | :talk(_) | :offer_punch(_) | :post(_, _) => 1
    else => 0
  }
}

pub type Refusal =
  | night_is_over
  | already_there
  | only_myself
  | pointless(Obstacle)
  | flask_is_empty
  | flask_is_full
  | already_confided
  | rival_as_lookout
  | has_not_confided
  | post_is_taken
  | not_a_lookout
  | too_dark
  | lantern_is_already(is_lit: Bool)
