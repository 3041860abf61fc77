// What people say about whom they hope for.
import ./cast { Person }

// A question that gives away who is on someone's mind, without naming them.
pub table telltale_question(hoped_for: Person) -> Str {
  :odile  => "whether forty-one seasons out here would leave a person any time for, well, hobbies"
  :tully  => "what the smallest offense is for which one could be personally escorted somewhere"
  :gus    => "whether it means anything when one's pancake is slightly larger than other people's"
  :juno   => "how one might bring up the weather with somebody, without it sounding like shop talk"
  :mei    => "what would be a suitable present for four hundred shrimp"
  :lucian => "whether an insufferable person might just be cold, and need a longer scarf"
  :kwame  => "whether being hit by the same drone three times could be a way of saying hello"
  :you    => "whether I ever put that pencil down, and what I would do with the hand"
}

// Whom a confession is made to. Someone who is overheard is talking to their stone.
pub type Listener = you | stone

table spoken_name(hoped_for: Person, listener: Listener) -> Str {
  :you | :you   => "you"
  :you | :stone => "the one with the notebook"
  _    | _      => hoped_for.title
}

pub fn confession(person: Person, hoped_for: Person, listener: Listener) -> Text {
  name = spoken_name(hoped_for, listener)
  words = match person {
    :odile => "I have waited my whole life for one thing to move, and it turns out to be me. It's {name}. Don't cite this."
    :tully =>
      "I wish to report a feeling. It concerns {name}. It has been ongoing since about April."
    :gus => "Who do you think gets the middle of the lasagna? Every time? It's {name}. It has always been {name}."
    :juno => "Outlook for the morning: {name}, with any luck. Otherwise dull, and a little rain inside the tent."
    :mei => "The eggs wait nine years for one wet night, and then they just go for it. I wish I could, with {name}."
    :lucian => "I ran the model ten thousand times, and it kept saying {name}. I had to rewrite the model. It still does."
    :kwame =>
      "I was meant to be mapping the lake. I've got nine hours of footage, and it's mostly {name}."
    :you => "No comment."
  }

  "\"{words}\""
}

// What people talk about once their secret is out.
pub table small_talk(person: Person) -> Str {
  :odile  => "\"It's the sheet that sails, not the stone. A big one runs farther, up to four squares. I said so in 1986.\""
  :tully  => "\"Closest two stones pair off first, then the closest two left. Ties go by the roster. I have a tape.\""
  :gus    => "\"One cup of my punch and a sheet loses half its swerve. Two, and it lies down. Same as people.\""
  :juno   => "\"It only ever veers clockwise here. And once more just after sunrise, so they all swerve right.\""
  :mei    => "\"Two stones in one sheet can't get any farther apart. Or any closer. I think about that a lot.\""
  :lucian => "\"If you have repeated a word of that, I shall review everything that you ever submit.\""
  :kwame  => "\"From above you can see it: one cut changes the size of two sheets. Then I hit the cliff.\""
  :you    => "\"No comment.\""
}
