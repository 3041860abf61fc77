// The eight people of the camp, in the order of the roster, and the stones that they've adopted.
import ./lake { Square }

pub const cast_size = 8

pub table Person | title: Str | role: Str                | stone: Str {
  odile          | "Odile"    | "professor emerita"      | "Tenure"
  tully          | "Tully"    | "park ranger"            | "Exhibit A"
  gus            | "Gus"      | "cook"                   | "Dumpling"
  juno           | "Juno"     | "meteorologist"          | "Chance of Rain"
  mei            | "Mei"      | "shrimp biologist"       | "Gerald"
  lucian         | "Lucian"   | "modeler and rival"      | "Reviewer Two"
  kwame          | "Kwame"    | "drone pilot"            | "Firmware Update"
  you            | "me"       | "keeper of the notebook" | "Control Sample"
}

pub const colleagues: List<Person> = Person.all.filter(person => person != :you)

pub fn Person.heading(self) -> Str {
  if self == :you { "Me" } else { @title }
}

// Stands for the person's stone on a map.
pub fn Person.initial(self) -> Text { @name.first_bytes(1).upper_ascii() }

// The square that each person's stone lies in.
pub data Stones { squares: [Square; cast_size] }

pub fn Stones.of(self, owner: Person) -> Square { @squares[Int(owner)] }

pub fn Stones.owner_at(self, square: Square) -> Person? {
  Person.all.first_where(person => @of(person) == square)
}

// The square that each person is in.
pub data Whereabouts { squares: [Square; cast_size] }

pub fn Whereabouts.of(self, person: Person) -> Square { @squares[Int(person)] }

// The colleagues who are in the same square as you.
pub fn Whereabouts.company(self) -> List<Person> {
  colleagues.filter(person => @of(person) == @of(:you))
}
