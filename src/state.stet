// The stored data, and the rules that every change to it has to follow.
import server/saved_state
import server/store
import ./change { Change, Effects, Entry, EntryNumber }
import ./incident { Incident }
import ./notices { concerned, Notice }
import ./rejection { Rejection }
import ./words { Name }

pub type State {
  // Each console reads its incident at each change, so they share it instead of copying it.
  pub readonly incidents: store.Table<Name, Frozen<Incident>> = store.Table(),
  record: store.Table<(Name, EntryNumber), Entry> = store.Table(),

  // Each person's notices, numbered from 0. They aren't saved, since a console is told only of
  // those that are made while it's signed in.
  notices: store.Table<(Name, Int), Notice, store.Unsaved> = store.Table(),
}

pub State is store.Tables

pub const database = saved_state.Database<State>.new()

pub State is saved_state.Stored {
  // This runs after every change, and nothing is saved if a rule is broken. It's also proved that
  // no command can break one.
  fn rules(before: State, after: State, edit tx: saved_state.Tx) {
    is_fixed = after.record.all_old_rows(before.record, _ => false)
    kept_fixed = tx.keeps_rule("an entry in the record is never changed or removed", is_fixed)
    proved require kept_fixed

    is_recorded = after.incidents.all_changes(before.incidents, (name, was, now) => {
      number = (was?.latest else 0) + 1
      is_acknowledgment =
        was is some(old_row) and now is some(new_row) and needs_no_entry(old_row, new_row)
      is_acknowledgment or (now?.latest == number and after.record.has((name, number)))
    })

    kept_recorded = tx.keeps_rule(
      "each change to an incident is in its record, apart from who has read what",
      is_recorded,
    )
    proved require kept_recorded

    is_in_turn = after.record.all_changes(before.record, ((name, number), _, _) => {
      number == (before.incidents.get(name)?.latest else 0) + 1
        and number == after.incidents.get(name)?.latest
    })

    kept_in_turn = tx.keeps_rule("an entry is added only by its incident's next change", is_in_turn)
    proved require kept_in_turn

    is_own_reading = after.incidents.all_changes(before.incidents, (_, was, now) => {
      new_row = now else return false
      old_row = was else return new_row.readers().all(reader => new_row.read_through(reader) == 0)
      keeps_reading(old_row, new_row)
    })

    kept_own_reading = tx.keeps_rule(
      "only an acknowledgment marks anything as read, for one reader, and none is taken back",
      is_own_reading,
    )
    proved require kept_own_reading
  }
}

fn needs_no_entry(was: Incident, now: Incident) -> Bool {
  was.latest == now.latest
    and was.title == now.title
    and was.is_closed == now.is_closed
    and was.responders == now.responders
    and was.roles == now.roles
    and was.items == now.items
    and was.handovers == now.handovers
}

// The store isn't told who makes a change, so it's Session.acknowledge that claims whose it is.
fn keeps_reading(was: Incident, now: Incident) -> Bool {
  if not was.readers().all(reader => now.was_ever_on(reader)) { return false }

  moved = now.readers().filter(reader => now.read_through(reader) != was.read_through(reader))
  first = moved.first() else return true
  now.latest == was.latest
    and moved.all(reader => reader == first)
    and now.read_through(first) > was.read_through(first)
}

pub fn State.incident(self, name: Name) -> Frozen<Incident> {
  @incidents.get(name) else fail Rejection.no_incident
}

pub fn State.acknowledge(edit self, name: Name, reader: Name, through: EntryNumber) {
  // It saves just what Incident.acknowledge makes of that incident, for that reader.
  claim succeeds == ((old @incidents).row(name) is some(was) and through <= was.latest)
  claim if succeeds {
    (old @incidents).row(name) is some(was)
      and @incidents.row(name) is some(now)
      and identical(now.value, acknowledged(was, reader, through))
  }

  claim every other: Name {
    (succeeds and other == name) or identical(@incidents.row(other), (old @incidents).row(other))
  }

  claim identical(@record, old @record)

  var incident = @incident(name).into_owned()
  incident.acknowledge(reader, through)
  @incidents.put(name, Frozen.of(incident))
}

pub fn State.has_entry(self, name: Name, number: EntryNumber) -> Bool {
  @record.has((name, number))
}

// Makes a change and records it. Returns the number of its entry.
pub fn State.apply(edit self, name: Name, by: Name, change: Change, at: Moment) -> EntryNumber {
  // It accepts just what the incident's rules do, and saves what they make of it. Its entry says
  // who did what, what changed hands, what was put in doubt and what was given in doubt.
  claim succeeds == (outcome_of((old @incidents).row(name), by, change) is not none)
  claim if succeeds {
    outcome_of((old @incidents).row(name), by, change) is some(outcome)
      and @incidents.row(name) is some(now)
      and identical(now.value, outcome.incident)
      and result == now.latest
      and identical(
        @record.row((name, result)),
        some(Entry {
          at,
          by,
          change,
          completed: outcome.effects.completed,
          doubted: outcome.effects.doubted,
          reopened_for: if change is :reopen(id, _) { now.items.get(id)?.owner } else { none },
          given_in_doubt: outcome.effects.given_in_doubt,
        }),
      )
  }

  // It touches no other incident, and overwrites no entry.
  claim if fails { identical(self, old self) }
  claim if succeeds {
    @incidents.differs_only_at(old @incidents, name)
      and @record.differs_only_at(old @record, (name, result))
      and (old @record).row((name, result)) is none
  }

  if change is :open(title) and not @incidents.has(name) {
    return @save(name, Incident(title, by), Entry { at, by, change })
  }

  before = @incident(name)
  var incident = before.into_owned()
  effects = incident.apply(by, change)
  people = concerned(before, by, change, effects)
  @add_notices(people, Notice { incident: name, number: incident.latest })

  Effects { completed, doubted, reopened_for, given_in_doubt } = take effects
  @save(name, incident, Entry { at, by, change, completed, doubted, reopened_for, given_in_doubt })
}

fn State.save(edit self, name: Name, take incident: Incident, take entry: Entry) -> EntryNumber {
  number = incident.latest
  @incidents.put(name, Frozen.of(incident))
  @record.insert((name, number), entry)
  number
}

pub fn State.entry(self, name: Name, number: EntryNumber) -> Entry {
  @read_entry(name, number, entry => entry)
}

// This makes no copy, which a full server has no room for if the entry is a large handover's.
pub fn State.read_entry<T: Owned>(self, name: Name, number: EntryNumber, f: fn(Entry) -> T) -> T {
  @record.read((name, number), f) else panic("the record has every entry up to the latest")
}

// ## Notices

fn State.add_notices(edit self, people: Set<Name>, notice: Notice) {
  for person in people { @notices.insert((person, @notice_count(person)), notice) }
}

pub fn State.notice_count(self, person: Name) -> Int { @notices.count_under(person) }

pub fn State.notice(self, person: Name, index: Int) -> Notice? { @notices.get((person, index)) }

// ## Terms for the claims

data Outcome { incident: Incident, effects: Effects = Effects {} }

// Returns none if the change is refused.
fn outcome_of(row: Frozen<Incident>?, by: Name, change: Change) -> Outcome? {
  was = row else {
    :open(title) = change else return none
    return Outcome { incident: Incident(title, by) }
  }

  var incident = copy was.value
  effects = incident.apply(by, change) catch _ { return none }
  Outcome { incident, effects }
}

fn acknowledged(was: Incident, reader: Name, through: EntryNumber) -> Incident {
  var incident = copy was
  incident.acknowledge(reader, through) catch _ {}
  incident
}
