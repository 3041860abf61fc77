// The notebook's words for what happens, and for what can't.
import ./clock { time_of }
import ./game { Entry, Event, Refusal }
import ./page { Page }

pub fn write_entry(edit page: Page, entry: Entry) {
  page.hang("{time_of(entry.at)}  ", event_text(entry.event))
}

fn event_text(event: Event) -> Text {
  match event {
    :walked(square) => "Proceeded to {square.label()}."
    :waited => "Waited."
    :came_by(person) => "{person.title} came by."
    :moved_on(person, toward) => "{person.title} moved on, to {toward.label()}."
    :worked(:saw(seam)) => "Sawed along {seam.label()}. Purpose: sampling."
    :worked(:freeze(seam)) => """
      Coaxed the floes at {seam.label()} together, and packed the gap with slush. They need half an
      hour alone.
      """
    :worked(:pour(square)) => """
      Spilled one cup of hot punch on {square.label()}, evenly, from a measured height. The whole
      sheet ticks and softens. Smell of cloves.
      """
    :sheet_still_whole => "The sheet is still in one piece. It's joined by another way around."
    :filled_flask => "Refilled the flask. Signed for it as \"reagent\"."
    :wind_veered(wind) => "Wind veered. Now from the {wind.name}."
  }
}

pub fn refusal_text(refusal: Refusal) -> Text {
  match refusal {
    :night_is_over => "The night is over."
    :already_there => "Already there."
    :only_myself => "I am right here, and have nothing to declare."
    :pointless(:already_open) => "By my survey that seam is open water, which saws badly."
    :pointless(:already_closed) => "By my survey that seam is closed already."
    :pointless(:already_rotten) => "That square is as much punch as ice. More would do nothing."
    :pointless(:too_late) => "There isn't time for that before sunrise."
    :flask_is_empty => "The flask is empty. I can FILL it at the urn (C4)."
    :flask_is_full => "The flask is full."
  }
}
