// The stored data, and the rules that every change to it has to follow.
import server/saved_state
import server/store
import ./change { Change, Entry, EntryNumber }
import ./incident { Incident }
import ./rejection { Rejection }
import ./words { Name }

pub type State {
  // Each console reads its incident at each change, so they share it instead of copying it.
  pub readonly incidents: store.Table<Name, Frozen<Incident>> = store.Table(),
  record: store.Table<(Name, EntryNumber), Entry> = store.Table(),
}

pub State is store.Tables

pub const database = saved_state.Database<State>.new()

pub State is saved_state.Stored {
  // This runs after every change, and nothing is saved if a rule is broken.
  fn rules(before: State, after: State, edit tx: saved_state.Tx) {
    is_fixed = after.record.all_old_rows(before.record, _ => false)
    tx.guard_rule("an entry in the record is never changed or removed", is_fixed)

    is_recorded = after.incidents.all_changes(before.incidents, (name, was, now) => {
      number = (was?.latest else 0) + 1
      is_acknowledgment =
        was is some(old_row) and now is some(new_row) and needs_no_entry(old_row, new_row)
      is_acknowledgment or (now?.latest == number and after.record.has((name, number)))
    })

    tx.guard_rule(
      "each change to an incident is in its record, apart from who has read what",
      is_recorded,
    )
  }
}

fn needs_no_entry(was: Incident, now: Incident) -> Bool {
  was.latest == now.latest
    and was.is_closed == now.is_closed
    and was.responders == now.responders
    and was.roles == now.roles
    and was.items == now.items
    and was.handovers == now.handovers
}

pub fn State.incident(self, name: Name) -> Frozen<Incident> {
  @incidents.get(name) else fail Rejection.no_incident
}

pub fn State.acknowledge(edit self, name: Name, reader: Name, through: EntryNumber) {
  var incident = @incident(name).into_owned()
  incident.acknowledge(reader, through)
  @incidents.put(name, Frozen.of(incident))
}

pub fn State.has_entry(self, name: Name, number: EntryNumber) -> Bool {
  @record.has((name, number))
}

// Makes a change and records it. Returns the number of its entry.
pub fn State.apply(edit self, name: Name, by: Name, change: Change, at: Moment) -> EntryNumber {
  if change is :open(title) and not @incidents.has(name) {
    return @save(name, Incident(title, by), Entry { at, by, change })
  }

  var incident = @incident(name).into_owned()
  completed = incident.apply(by, change)
  @save(name, incident, Entry { at, by, change, completed })
}

fn State.save(edit self, name: Name, take incident: Incident, take entry: Entry) -> EntryNumber {
  number = incident.latest
  @incidents.put(name, Frozen.of(incident))
  @record.insert((name, number), entry)
  number
}

pub fn State.entry(self, name: Name, number: EntryNumber) -> Entry {
  @record.get((name, number)) else panic("the record has every entry up to the latest")
}
