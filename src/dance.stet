// Who dances with whom, given where the stones finish.
import ./cast { Person, Stones, cast_size }
import ./ice { Ice }
import ./lake { Direction }
import ./sailing { Breakup, Point }

// Where each person's stone finished.
pub data Finish { points: [Point; cast_size] }

pub fn Finish.new(breakup: Breakup, stones: Stones) -> Finish {
  // Each stone finishes at the end of its own track.
  claim every owner: Person {
    result.of(owner) == breakup.track(stones.of(owner)).finish(stones.of(owner))
  }

  var points = [Point { x: 0, y: 0 }; cast_size]
  for owner, start in stones.squares { points[owner] = breakup.track(start).finish(start) }
  Finish { points }
}

pub fn Finish.of(self, person: Person) -> Point { @points[Int(person)] }

// The square of the distance between two people's stones.
pub fn Finish.gap(self, a: Person, b: Person) -> Int { @of(a).distance_squared(@of(b)) }

pub proof fn gap_is_distance_squared(finish: Finish, a: Person, b: Person) {
  claim finish.gap(a, b)
    == (finish.of(a).x - finish.of(b).x).power(2) + (finish.of(a).y - finish.of(b).y).power(2)
}

pub data Couple { first: Person, second: Person }

pub fn Couple.includes(self, person: Person) -> Bool { person == @first or person == @second }

// Everyone's partner, whether real or hoped for.
pub type Pairing { partners: [Person; cast_size] }
  // Everyone has one partner, who is someone else and has them as a partner in turn.
  claim every person: Person {
    @partners[Int(person)] != person and @partners[Int(@partners[Int(person)])] == person
  }

pub fn Pairing.partner(self, person: Person) -> Person { @partners[Int(person)] }

// Each couple appears once, in the order of the roster.
pub fn Pairing.couples(self) -> List<Couple> {
  Person.all
    .filter(person => Int(person) < Int(@partner(person)))
    .map(first => Couple { first, second: @partner(first) })
}

pub fn Pairing.couples_by_gap(self, finish: Finish) -> List<Couple> {
  @couples().sorted_by(couple => finish.gap(couple.first, couple.second))
}

// How many couples are in both pairings.
pub fn Pairing.couples_shared_with(self, other: Pairing) -> Int {
  Person.all.count(person => @partner(person) == other.partner(person)) / 2
}

pub const couple_count = 4

// While people pair off, those who are still single are listed as their own partners.
data Draft { partners: [Person; cast_size] }

fn Draft.partner(self, person: Person) -> Person { @partners[Int(person)] }
fn Draft.is_single(self, person: Person) -> Bool { @partner(person) == person }

// The two singles whose stones are closest. A tie goes by the roster.
fn Draft.closest_couple(self, finish: Finish) -> Couple? {
  claim if result is some(couple) {
    couple.first != couple.second and @is_single(couple.first) and @is_single(couple.second)
  }

  claim every a: Person, b: Person {
    if Int(a) < Int(b) and @is_single(a) and @is_single(b) {
      result is some(couple) and finish.gap(couple.first, couple.second) <= finish.gap(a, b)
    }
  }

  all_couples
    .filter(couple => @is_single(couple.first) and @is_single(couple.second))
    .min_by(couple => finish.gap(couple.first, couple.second))
}

const all_couples: List<Couple> = Person.all.flat_map(first => {
  Person.all[Int(first) + 1..].map(second => Couple { first, second })
})

// The closest two stones pair off first, then the closest two of the rest, and so on.
pub fn pair_off(finish: Finish) -> Pairing {
  // No two people finished closer to each other than both did to their partners.
  claim every a: Person, b: Person {
    a == b
      or finish.gap(a, result.partner(a)) <= finish.gap(a, b)
      or finish.gap(b, result.partner(b)) <= finish.gap(a, b)
  }

  var draft = Draft { partners: [:odile, :tully, :gus, :juno, :mei, :lucian, :kwame, :you] }
  while draft.closest_couple(finish) is some(couple) {
    invariant every person: Person { draft.partner(draft.partner(person)) == person }
    invariant every a: Person, b: Person {
      a == b
        or (draft.is_single(a) and draft.is_single(b))
        or (not draft.is_single(a) and finish.gap(a, draft.partner(a)) <= finish.gap(a, b))
        or (not draft.is_single(b) and finish.gap(b, draft.partner(b)) <= finish.gap(a, b))
    }

    draft.partners[Int(couple.first)] = couple.second
    draft.partners[Int(couple.second)] = couple.first
  }

  Pairing { partners: draft.partners }
}

// Who would dance with whom, if the sun rose on this ice and this wind.
pub fn outcome(stones: Stones, ice: Ice, wind: Direction) -> Pairing {
  pair_off(Finish(Breakup(ice, wind), stones))
}
