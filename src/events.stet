// What can happen in a night, as the notebook enters it. entries.stet has the words.
import ./cast { Person }
import ./clock { Turn }
import ./deeds { Deed }
import ./ice { Joint }
import ./lake { Direction, Seam, Square }
import ./orders { Refusal }
import ./rival { Mischief }
import ./secrets { Reply }
import ./weather { SnapKind }

pub type Event =
  | walked(Square)
  | gave_up_following(Person)
  | waited
  | kept_watch
  | came_by(Person)
  | moved_on(Person, toward: Square)
  | worked(Deed)
  | sheet_still_whole  // by your survey, other seams still join the two sides of a cut
  | filled_flask
  | read_mast(veers_to_come: List<Turn>, sunrise_wind: Direction)
  | talked(Person, Reply)
  | shared_punch(Person)
  | overheard(Person)
  | posted(Person, Square)
  | reached_post(Person, Square)
  | dismissed(Person)
  | set_lantern(is_lit: Bool)
  | wind_veered(Direction)
  | heard_snap(SnapKind, Square)
  | rival(Mischief)
  | found_changed(Seam, Joint, by: Person)
  | thwarted(Refusal)  // by something that happened on the way

pub data Entry { at: Turn, event: Event }

// The event is your own work on this seam, or a noise from the square that its change puts in
// doubt.
pub spec fn Event.locates(self, seam: Seam) -> Bool {
  match self {
    :worked(:saw(worked) | :freeze(worked)) => worked == seam
    :heard_snap(_, square) => square == seam.near
    :rival(:finished(errand)) => errand.seam == seam
    else => false
  }
}

// The event tells you whether this seam is open.
pub spec fn Event.shows(self, seam: Seam) -> Bool {
  match self {
    :worked(:saw(seen) | :freeze(seen)) | :found_changed(seen, _, _) => seen == seam
    else => false
  }
}

// Who gave up their secret in this event.
pub spec fn Event.confessor(self) -> Person? {
  match self {
    :talked(person, :confides) | :shared_punch(person) | :overheard(person) => person
    else => none
  }
}

// Who was posted in this event.
pub spec fn Event.recruit(self) -> Person? {
  if self is :posted(person, _) { person } else { none }
}
