// A proof that no notice is left out, judged by the incident before and after a change, whatever
// the command was. The server never calls this code.
part of notices

// Each responder whom a change affects is told of it, apart from the one who made it.
pub fn notices_reach_the_affected(
  edit incident: Incident,
  by: Name,
  change: Change,
  person: Name,
) -> ProofOnly<Bool> {
  claim succeeds and result

  before = copy incident
  effects = incident.apply(by, change) catch _ { return proof_only(true) }
  is_told = concerned(before, by, change, effects).has(person)
  if person == by { return proof_only(not is_told) }
  if not incident.responders.has(person) { return proof_only(true) }

  // There is one step for each way of being affected.
  prove if has_new_retraction(before, incident) { is_told }
  prove if has_new_item(before, incident, person) { is_told }
  prove if has_lost_item(before, incident, person) { is_told }
  prove if has_new_doubt(before, incident, person) { is_told }
  prove if has_other_handover(incident, before, person) { is_told }
  prove if has_other_handover(before, incident, person) { is_told } by {
    prove change is :confirm(_) | :cancel(_)  // Nothing else ends a handover.
    cases change is :confirm(_)
  }

  proof_only(is_told or not is_affected(before, incident, person))
}

// A finding was retracted, they got or lost an item, an item of theirs came to rest on a retracted
// finding, or a handover of theirs began or ended.
spec fn is_affected(before: Incident, after: Incident, person: Name) -> Bool {
  has_new_retraction(before, after)
    or has_new_item(before, after, person)
    or has_lost_item(before, after, person)
    or has_new_doubt(before, after, person)
    or has_other_handover(after, before, person)
    or has_other_handover(before, after, person)
}

spec fn has_new_retraction(before: Incident, after: Incident) -> Bool {
  after.items.any(
    (id, now) => now.status is :retracted and before.items.get(id)?.status != :retracted
  )
}

spec fn has_new_item(before: Incident, after: Incident, person: Name) -> Bool {
  after.items.any((id, now) => now.owner == person and before.items.get(id)?.owner != person)
}

spec fn has_lost_item(before: Incident, after: Incident, person: Name) -> Bool {
  before.items.any((id, was) => was.owner == person and after.items.get(id)?.owner != person)
}

spec fn has_new_doubt(before: Incident, after: Incident, person: Name) -> Bool {
  any id, now in after.items {
    now.owner == person and before.items.get(id) is some(was) and any finding in now.rests_on {
      not was.rests_on.has(finding) and before.items.get(finding)?.status == :retracted
    }
  }
}

// They're in a handover in `one` that isn't in `other`.
spec fn has_other_handover(one: Incident, other: Incident, person: Name) -> Bool {
  one.handovers.any((newcomer, handover) => {
    (newcomer == person or handover.from == person) and not other.handovers.has(newcomer)
  })
}
