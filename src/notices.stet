// News is any entry that a console is told of without asking, and a console gets all the news of
// its own incident. A notice is news that also reaches a person's consoles that are elsewhere,
// because it concerns them. This chooses who gets one.
part proofs/hearing

import ./change { Change, Effects, EntryNumber, ItemId }
import ./incident { Incident }
import ./words { Name }

pub data Notice { incident: Name, number: EntryNumber }

// Returns who has to hear of a change. `before` is the incident that accepted it, and `effects` are
// what that returned.
pub fn concerned(before: Incident, by: Name, change: Change, effects: Effects) -> Set<Name> {
  claim if change is :confirm(_) and effects.completed is some(handover) {
    every _, owner in handover.owners { owner == by or result.has(owner) }
  }

  people: List<Name> = match change {
    :retract(_, _) => before.responders.keys()
    :add_action(owner, _) => [owner]
    :assign(id, owner) => [owner_of(before, id), owner]
    :finish_action(id, _) | :drop_action(id, _) | :remove_fix(id, _) | :adopt_fix(id, _) => [
      owner_of(before, id),
    ]
    :reopen(_, _) => [effects.reopened_for else panic("a reopened item has an owner")]
    :link(id, finding) if before.is_retracted(finding) => [owner_of(before, id)]
    :offer(_, newcomer) => [newcomer]
    :take_over(role) => [before.roles[role]]
    :confirm(_) => {
      handover = effects.completed else panic("a confirm returns its handover")
      handover.owners.values() + [handover.from]
    }
    :cancel(role) => {
      newcomers: List<Name> = before.handovers.filter_map((newcomer, handover) => {
        if handover.role == role { newcomer } else { none }
      })

      newcomers + [before.roles[role]]
    }
    else => []
  }

  Set.of(people.filter(person => person != by))
}

fn owner_of(incident: Incident, id: ItemId) -> Name {
  incident.items[id].owner else panic("only open work can be assigned, ended or linked")
}
