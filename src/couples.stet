// How each couple gets on at the farewell breakfast.
import ./cast { Person }
import ./dance { Couple }

// What someone does on getting the partner they hoped for. `partner` may be "me".
pub fn delight(person: Person, partner: Str) -> Text {
  match person {
    :odile => "Odile throws her walking stick into the lake and seizes {partner}. She can TANGO!"
    :tully => "Tully salutes {partner}, removes the hat, and turns out to have enormous curls!"
    :gus => "Gus lets forty pancakes burn, and lifts {partner} clean off the plywood!"
    :juno => "Juno, who has never been more than 70% sure of anything, looks at {partner} and says \"a hundred\"!"
    :mei => "Mei hands her jar to a total stranger, so as to have both arms free for {partner}!"
    :lucian =>
      "Lucian has lost his bet, and is telling {partner} \"I was wrong\" over and over, radiantly!"
    :kwame =>
      "Kwame sees {partner} coming and lets go of the controls. The drone leaves for Nevada!"
    :you =>
      "I have been asked to put down the notebook. I am writing this over somebody's shoulder!"
  }
}

// How a couple dances when neither of them hoped for it.
pub fn mismatch(couple: Couple) -> Str {
  mismatch_of(couple.first, couple.second) else panic("a couple is in the order of the roster")
}

table mismatch_of(first: Person, second: Person) -> Str? {
  :odile  | :tully  => "He recognizes her from a 1987 trespass report. She corrects its spelling as they waltz."
  :odile  | :gus    => "She gives his soup a B minus. He steers her, without a word, toward the Deep End."
  :odile  | :juno   => "One thinks in eons and the other in afternoons. They can't agree when the next beat is due."
  :odile  | :mei    => "It turns into a thesis defense. Mei passes the foxtrot, with major revisions."
  :odile  | :lucian => "He explains her own theory to her. She has a steel-toed boot, and perfect timing."
  :odile  | :kwame  => "She thinks he has come about the printer. By the second chorus he has agreed to look at it."
  :odile  | :you    => "She calls me by the name of a student from 1994, and asks why I never finished. I apologize."
  :tully  | :gus    => "Tully asks to see a permit for the griddle. They circle slowly, like bears at a bin."
  :tully  | :juno   => "She mentions a slight chance of lightning. He evacuates the dance floor."
  :tully  | :mei    => "He learns that she has protected wildlife in her pocket. It's less a dance than an escort."
  :tully  | :lucian => "Each leads. They hold quite still, trembling, for the length of the record."
  :tully  | :kwame  => "They have met before, about the airspace. Tully's hold is one that he learned on a course."
  :tully  | :you    => "He asks why my sleeves are full of ice chips. It is a very long polka."
  :gus    | :juno   => "She says his meringue will weep in this humidity. It does, and then so does he."
  :gus    | :mei    => "To make conversation, he asks how many of her shrimp would make a portion."
  :gus    | :lucian => "Lucian reveals that he lives on a powder. Gus holds him like something found in a drain."
  :gus    | :kwame  => "Gus has not forgotten the drone in the chili. Kwame is dipped, and left there."
  :gus    | :you    => "He says I look thin, and feeds me a sausage on every turn. There are nineteen turns."
  :juno   | :mei    => "Juno promises weeks of glorious dry weather. Mei thinks of the shrimp, and has to sit down."
  :juno   | :lucian => "Each predicts where the other will step. Both are carried off."
  :juno   | :kwame  => "He says he gets his weather from an app. The temperature falls by six degrees."
  :juno   | :you    => "We talk about the weather. It turns out that I have been doing it wrong."
  :mei    | :lucian => "He asks her to assume a spherical shrimp. She finishes the number by herself."
  :mei    | :kwame  => "Both are too shy to start. They are still nodding at each other when the floor is packed up."
  :mei    | :you    => "I am given the jar to hold. In effect I dance with four hundred shrimp, who lead."
  :lucian | :kwame  => "Lucian wants it filmed from above, on his good side. Kwame is still searching."
  :lucian | :you    => "He counts the beat aloud, in order to be first author of it. I step on him, et al."
  :kwame  | :you    => "He watches us on his screen, which runs two seconds late. So, therefore, does he."
  _       | _       => none
}

test "every possible couple has a mishap of its own" {
  var seen = Set<Text>()
  for first in Person.all {
    for second in Person.all[Int(first) + 1..] { seen.add(mismatch(Couple { first, second })) }
  }

  expect seen.size == 28
}
