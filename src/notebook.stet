// Everything that you've been able to observe, and nothing else. Maps, scenery, forecasts and hints
// are worked out from this alone, so they can't give away a secret or a change that you haven't
// seen.
import ./cast { Person, Stones, Whereabouts, cast_size }
import ./clock { Turn }
import ./dance { Couple }
import ./ice { Ice }
import ./lake { Direction, Square }
import ./lookouts { Duty }
import ./sailing { Breakup }

pub data Notebook {
  now: Turn,
  whereabouts: Whereabouts,  // The lake is so flat that every lantern can be seen.
  duties: [Duty; cast_size],
  aware: [Bool; cast_size],  // who knows that you're with them
  flask: Int,
  is_lit: Bool,
  present_wind: Direction,
  stones: Stones,
  ice: Ice,
  doubted: List<Square>,
  expected_wind: Direction,  // at sunrise, as far as you can tell
  has_read_mast: Bool,
  hopes: [Person?; cast_size],  // of those who have confided
}

pub fn Notebook.square_of(self, person: Person) -> Square { @whereabouts.of(person) }
pub fn Notebook.here(self) -> Square { @square_of(:you) }

pub fn Notebook.duty_of(self, person: Person) -> Duty { @duties[Int(person)] }
pub fn Notebook.is_aware(self, person: Person) -> Bool { @aware[Int(person)] }

pub fn Notebook.confided_by(self, person: Person) -> Person? { @hopes[Int(person)] }

// What would become of the ice at sunrise, if your notes are right.
pub fn Notebook.breakup(self) -> Breakup { Breakup(@ice, @expected_wind) }

// Hopes are returned, so either one's word will do.
pub fn Notebook.hope_of(self, person: Person) -> Person? {
  @confided_by(person) else Person.all.first_where(other => @confided_by(other) == person)
}

pub fn Notebook.unaccounted_for(self) -> List<Person> {
  Person.all.filter(person => @hope_of(person) is none)
}

// The couples that are known to be hoped for. The last two people can only be hoping for each
// other.
pub fn Notebook.hoped_couples(self) -> List<Couple> {
  var couples = Person.all.filter_map(first => {
    second = try @hope_of(first)
    if Int(first) < Int(second) { Couple { first, second } } else { none }
  })

  if @unaccounted_for() is [first, second] { couples.push(Couple { first, second }) }
  couples
}
