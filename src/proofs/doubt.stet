// A proof that doubt is never lost or ignored, judged by the incident before and after a change,
// whatever the command was. The server never calls this code.
part of incident

// Takes any item that rests on any retracted finding.
pub fn doubt_lasts(
  edit incident: Incident,
  by: Name,
  change: Change,
  id: ItemId,
  finding: ItemId,
) -> ProofOnly<Bool> {
  proved require incident.items.get(id) is some(item) and item.rests_on.has(finding)
  proved require incident.items.get(finding)?.status == :retracted
  claim succeeds and result

  // It isn't adopted, and it's done only with a note.
  claim incident.items.get(id)?.status != :adopted_fix
  claim if incident.items.get(id)?.status == :done_action { change is :finish_action(_, some(_)) }

  // Unless it has ended, or that link was taken away with a reason, it's still in doubt.
  _ = incident.apply(by, change) catch _ { Effects {} }
  now = incident.items[id]
  is_unlinked = change is :unlink(named, other, _) and named == id and other == finding
  proof_only(incident.is_in_doubt(now) or not now.status.is_open or is_unlinked)
}

// Whatever the command was, its entry marks each item in doubt that it gives to a new owner, and
// marks nothing that isn't in doubt.
pub fn doubt_is_told(
  edit incident: Incident,
  by: Name,
  change: Change,
  id: ItemId,
) -> ProofOnly<Bool> {
  claim succeeds and result

  before = copy incident
  effects = incident.apply(by, change) catch _ { return proof_only(true) }
  is_marked = effects.given_in_doubt.has(id)
  now = incident.items.get(id) else return proof_only(not is_marked)
  is_given = now.owner is not none and now.owner != before.items.get(id)?.owner
  is_doubted = now.rests_on.any(finding => incident.items.get(finding)?.status == :retracted)
  proof_only(if is_doubted { is_marked or not is_given } else { not is_marked })
}
