// An alert tells somebody of an entry that concerns them, wherever their console is.
import ./change { Change, EntryNumber, Handover }
import ./incident { Incident }
import ./words { Name }

pub data Alert { incident: Name, number: EntryNumber }

// Returns who has to hear of a change. `before` is the incident that accepted it, and `completed`
// is what that returned.
pub fn concerned(before: Incident, by: Name, change: Change, completed: Handover?) -> Set<Name> {
  var people = Set<Name>()
  match change {
    :retract(_, _) => people.add_all(before.responders)
    :add_action(owner, _) | :assign(_, owner) => people.add(owner)
    :offer(_, newcomer) => people.add(newcomer)
    :take_over(role) => people.add(before.roles[role])
    :confirm(_) => if completed is some(handover) {
      people.add(handover.from)
      people.extend(handover.owners.values())
    }
    :cancel(role) => for newcomer, handover in before.handovers {
      if handover.role == role { people.extend([newcomer, handover.from]) }
    }
    else => {}
  }

  people.swap_remove(by)
  people
}
