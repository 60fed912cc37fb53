// The stored data, and the rules that every change to it has to follow.
import server/saved_state
import server/store
import ./incident { Incident }
import ./rejection { Rejection }
import ./words { Name, Note }

pub type State { pub readonly incidents: store.Table<Name, Incident> = store.Table() }

pub State is store.Tables

pub const database = saved_state.Database<State>.new()

pub State is saved_state.Stored {
  // This runs after every change, and nothing is saved if a rule is broken.
  fn rules(before: State, after: State, edit tx: saved_state.Tx) {
    are_kept = after.incidents.all_changes(before.incidents, (_, _, now) => now is not none)
    tx.guard_rule("an incident is never removed", are_kept)
  }
}

pub fn State.open(edit self, name: Name, title: Note, by: Name) {
  if @incidents.has(name) { fail Rejection.incident_exists }
  @incidents.insert(name, Incident(title, by))
}
