// The notebook's words for what happens, and for what can't.
import ./clock { time_of }
import ./game { Entry, Event, Refusal }
import ./page { Page }

pub fn write_entry(edit page: Page, entry: Entry) {
  page.hang("{time_of(entry.at)}  ", event_text(entry.event))
}

fn event_text(event: Event) -> Text {
  match event {
    :walked(square) => "Proceeded to {square.label()}."
    :waited => "Waited."
    :wind_veered(wind) => "Wind veered. Now from the {wind.name}."
  }
}

pub fn refusal_text(refusal: Refusal) -> Text {
  match refusal {
    :night_is_over => "The night is over."
    :already_there => "Already there."
  }
}
