// How much of each person's secret you've found out, and what it takes to find out more.
import ./cast { Person, cast_size }

pub type Confidence = guarded | hinted | confided

pub type Reply = hints | shy_before(Person) | too_proud | confides | chats

pub type Secrets { confidences: [Confidence; cast_size] }

// At dusk you know only your own hope.
pub fn Secrets.new() -> Secrets {
  var secrets = Secrets { confidences: [:guarded; cast_size] }
  secrets.learn(:you)
  secrets
}

pub fn Secrets.knows(self, person: Person) -> Bool { @confidences[Int(person)] == :confided }
pub fn Secrets.learn(edit self, person: Person) { @confidences[Int(person)] = :confided }

// People hint the first time that they're asked. They confide the next, if nobody else is there.
pub fn Secrets.ask(edit self, person: Person, bystander: Person?) -> Reply {
  match @confidences[Int(person)] {
    :guarded => {
      @confidences[Int(person)] = :hinted
      :hints
    }
    :hinted => {
      if person == :lucian { return :too_proud }
      if bystander is some(other) { return :shy_before(other) }
      @learn(person)
      :confides
    }
    :confided => :chats
  }
}
