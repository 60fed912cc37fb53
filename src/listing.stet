// A listing says which lines to send, as things stood at one moment. It stays small, because a line
// is put into words only when its turn comes.
import ./change { EntryNumber, ItemId }
import ./state { State }
import ./views { Line, View }
import ./words { Name }

// An incident's items are limited, so a listing can hold their ids. Entries, notices and incidents
// aren't, so theirs only say where to look.
pub type Listing =
  | texts(List<Text>)
  | items(view: View, ids: List<ItemId>)
  | fates(view: View, newcomer: Name, ids: List<ItemId>)
  | event(view: View, number: EntryNumber)
  | entries(view: View, after: EntryNumber, last: EntryNumber)
  | notices(Notices)
  | incidents(Incidents)

// How far a listing has got.
pub type Place {
  rows_passed: Size = 0,
  last_incident: Name? = none,  // The store finds an incident by its name, and not by a count.
}

pub fn Place.new() -> Place { Place {} }

// Returns the number of the next row, counting from 0, and moves past it.
fn Place.next_row(edit self) -> Size {
  @rows_passed += 1
  @rows_passed - 1
}

// Returns the line at this place and moves past it, or returns none at the end.
pub fn Listing.next_line(self, edit place: Place) -> Line? {
  match self {
    :texts(texts) => Line { words: try texts.get(place.next_row()) }
    :items(view, ids) => Line { words: view.item(try ids.get(place.next_row())) }
    :fates(view, newcomer, ids) => Line {
      words: view.fate(newcomer, try ids.get(place.next_row())),
    }
    :event(view, number) => if place.next_row() == 0 { view.event(number) } else { none }
    :entries(view, after, last) => {
      previous = after + place.next_row()
      if previous < last { view.entry(previous + 1) } else { none }
    }
    :notices(notices) => notices.next_line(edit place)
    :incidents(incidents) => incidents.next_line(edit place)
  }
}

// A reader's notices, from the one that's numbered `first`.
pub data Notices {
  state: Frozen<State>,
  reader: Name,
  first: Int,
  own: Name?,              // The console's own incident.
  announced: EntryNumber,  // That one needs no notices up to this entry.
}

fn Notices.next_line(self, edit place: Place) -> Line? {
  while @state.notice(@reader, @first + place.next_row()) is some(notice) {
    if notice.incident != @own or notice.number > @announced {
      view = View(@state, notice.incident) catch _ { panic("an incident is never removed") }
      return view.entry_elsewhere(notice.number)
    }
  }

  none
}

pub data Incidents { state: Frozen<State>, reader: Name, scope: Scope }

// With `live`, a closed incident is left out unless it still needs the reader.
pub type Scope = all | live

fn Incidents.next_line(self, edit place: Place) -> Line? {
  for row in @state.incidents.all().after(place.last_incident) {
    incident = row.value()
    if @scope is :all or not incident.is_closed or views.has_reminders(incident, @reader) {
      place.last_incident = row.key()
      return Line { words: views.summary(row.key(), incident, @reader) }
    }
  }

  none
}
