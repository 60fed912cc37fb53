// An alert tells somebody of an entry that concerns them, wherever their console is.
part proofs/hearing

import ./change { Change, EntryNumber, Handover }
import ./incident { Incident }
import ./words { Name }

pub data Alert { incident: Name, number: EntryNumber }

// Returns who has to hear of a change. `before` is the incident that accepted it, and `completed`
// is what that returned.
pub fn concerned(before: Incident, by: Name, change: Change, completed: Handover?) -> Set<Name> {
  claim if change is :confirm(_) and completed is some(handover) {
    every _, owner in handover.owners { owner == by or result.has(owner) }
  }

  people: List<Name> = match change {
    :retract(_, _) => before.responders.keys()
    :add_action(owner, _) | :assign(_, owner) => [owner]
    :reopen(_, _) => [before.reopens_for(change) else panic("a reopened item has an owner")]
    :link(id, finding) if before.is_retracted(finding) => [
      before.items[id].owner else panic("only an open item can be linked"),
    ]
    :offer(_, newcomer) => [newcomer]
    :take_over(role) => [before.roles[role]]
    :confirm(_) => {
      handover = completed else panic("a confirm returns its handover")
      handover.owners.values() + [handover.from]
    }
    :cancel(role) => {
      newcomers: List<Name> = before.handovers.filter_map((newcomer, handover) => {
        if handover.role == role { newcomer } else { none }
      })

      newcomers + [before.roles[role]]
    }
    else => []
  }

  Set.of(people.filter(person => person != by))
}
