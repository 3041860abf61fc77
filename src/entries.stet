// The notebook's words for what happens, and for what can't.
import ./cast { Person }
import ./clock { time_of }
import ./dance { Pairing }
import ./events { Entry, Event }
import ./gossip { Listener }
import ./orders { Refusal }
import ./page { Page, listed }
import ./secrets { Reply }

pub fn write_entry(edit page: Page, entry: Entry, hopes: Pairing) {
  page.hang("{time_of(entry.at)}  ", event_text(entry.event, hopes))
}

fn event_text(event: Event, hopes: Pairing) -> Text {
  // A noise is put down to the square that it leaves in doubt.
  claim if event is :heard_snap(_, square) { result.contains(square.label()) }
  claim if event is :rival(:began(errand) | :finished(errand)) {
    result.contains(errand.seam.near.label())
  }

  match event {
    :walked(square) => "Proceeded to {square.label()}."
    :gave_up_following(person) => "Gave up following {person.title}, for now."
    :waited => "Waited."
    :kept_watch => "Kept watch."
    :came_by(person) => "{person.title} came by."
    :moved_on(person, toward) => "{person.title} moved on, to {toward.label()}."
    :worked(:saw(seam)) => "Sawed along {seam.label()}. Purpose: sampling."
    :worked(:freeze(seam)) => """
      Coaxed the floes at {seam.label()} together, and packed the gap with slush. They need half an
      hour alone.
      """
    :worked(:pour(square)) => """
      Spilled one cup of hot punch on {square.label()}, evenly, from a measured height. The whole
      sheet ticks and softens. Smell of cloves.
      """
    :sheet_still_whole =>
      "By my survey the sheet is still in one piece. It's joined by another way around."
    :filled_flask => "Refilled the flask. Signed for it as \"reagent\"."
    :read_mast(veers, wind) => {
      outlook = if veers.is_empty() {
        "hold"
      } else {
        "veer at {listed(veers.map(turn => time_of(turn)))}"
      }

      "Read the barograph. The wind will {outlook}, and at sunrise will be from the {wind.name}. So the stones will run {wind.opposite().name}, and then swerve {wind.opposite().veered().name}."
    }
    :talked(person, reply) => talk_text(person, reply, hopes)
    :shared_punch(person) => {
      "Administered one cup of punch to {person.title}. Onset was rapid. {confession(person, hopes, :you)}"
    }
    :overheard(person) => {
      "{person.title} has not seen me, and is confiding in {person.stone}. {confession(person, hopes, :stone)}"
    }
    :posted(person, post) =>
      "Posted {person.title} at {post.label()}, with a cup of punch against the cold."
    :reached_post(person, post) => "{person.title} is on watch at {post.label()}."
    :dismissed(person) => "Waved {person.title} off watch."
    :set_lantern(true) => "Lit the lantern."
    :set_lantern(false) => "Doused the lantern. This is to save fuel."
    :wind_veered(wind) => "Wind veered. Now from the {wind.name}."
    :heard_snap(:gust, square) =>
      "A gust, and a long crack like a rifle shot, from {square.label()}."
    :heard_snap(:frost, square) =>
      "Sharply colder. Creaking and knitting noises from {square.label()}."
    :rival(:set_out) =>
      "Lucian's lantern has left its round. He is whistling, and the spare saw is missing."
    :rival(:began(errand)) => {
      noise = if errand.joint is :open { "Incompetent sawing" } else { "Furtive slopping of slush" }
      "{noise} from {errand.seam.near.label()}. At that rate he'll be half an hour."
    }
    :rival(:caught(:you)) => """
      Raised the lantern on Lucian, crouched over a seam. He says that he has dropped a contact lens,
      and leaves to look for it elsewhere. No harm done.
      """
    :rival(:caught(lookout)) =>
      "{lookout.title} has raised a lantern on Lucian. He remembers an appointment."
    :rival(:finished(errand)) =>
      "The noise at {errand.seam.near.label()} has stopped. A smug cough."
    :found_changed(seam, joint, finder) => {
      change = if joint is :open { "is open water now" } else { "has closed" }
      correction = "{seam.label()} {change}. Survey corrected."
      if finder == :you { correction } else { "{finder.title} calls: {correction}" }
    }
    :thwarted(refusal) => "Thought again. {refusal_text(refusal)}"
  }
}

fn talk_text(person: Person, reply: Reply, hopes: Pairing) -> Text {
  name = person.title
  match reply {
    :hints => {
      "Interviewed {name}, who has no views on the dance, and only wonders {gossip.telltale_question(hopes.partner(person))}. There may be more."
    }
    :shy_before(other) =>
      "{name} starts to say something, sees {other.title}, and makes it a cough."
    :too_proud =>
      "{name} does not have hopes, he has projections. It would take punch, or eavesdropping."
    :confides => "{name} checks that we are alone. {confession(person, hopes, :you)}"
    :chats => "{name}: {gossip.small_talk(person)}"
  }
}

fn confession(person: Person, hopes: Pairing, listener: Listener) -> Text {
  hoped_for = hopes.partner(person)
  remark = if hoped_for == :you { "Pencil broke. Cause unknown." } else { "Noted." }
  "{gossip.confession(person, hoped_for, listener)} {remark}"
}

pub fn refusal_text(refusal: Refusal) -> Text {
  match refusal {
    :night_is_over => "The night is over."
    :already_there => "Already there."
    :only_myself => "I am right here, and have nothing to declare."
    :pointless(:already_open) => "By my survey that seam is open water, which saws badly."
    :pointless(:already_closed) => "By my survey that seam is closed already."
    :pointless(:already_rotten) => "That square is as much punch as ice. More would do nothing."
    :pointless(:too_late) => "There isn't time for that before sunrise."
    :flask_is_empty => "The flask is empty. I can FILL it at the urn (C4)."
    :flask_is_full => "The flask is full."
    :already_confided => "I have that secret already. More punch would only bring on singing."
    :rival_as_lookout => "That would be setting the fox to watch the ice."
    :has_not_confided => "Only someone who has confided would stand in the cold for me."
    :post_is_taken => "That post is taken."
    :not_a_lookout => "That isn't one of my lookouts."
    :too_dark => "Not in the dark. I should LIGHT the lantern."
    :lantern_is_already(true) => "The lantern is lit already."
    :lantern_is_already(false) => "The lantern is out already."
  }
}

// An entry's words depend on nobody's hope, unless that person is hinting at it or confessing it.
pub proof fn entries_keep_other_hopes_secret(event: Event, a: Pairing, b: Pairing) {
  require if event.confessor() is some(person) { a.partner(person) == b.partner(person) }
  require if event is :talked(person, :hints) { a.partner(person) == b.partner(person) }

  claim event_text(event, a) == event_text(event, b)
}
