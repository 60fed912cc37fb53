// Proofs about all that can happen between ending an item and reopening it. The server never calls
// this code.
part of incident

pub data Deed { by: Name, change: Change }

// An item rests on a finding, and then anybody does anything but take that link away. However often
// the item is ended and reopened, and whenever the finding is retracted, it's in doubt if it's
// open.
pub fn reopening_clears_no_doubt(
  edit incident: Incident,
  id: ItemId,
  finding: ItemId,
  deeds: [Deed],
) -> ProofOnly<Bool> {
  proved require incident.items.get(id) is some(item) and item.rests_on.has(finding)
  claim succeeds and result

  spec was_retracted = incident.is_retracted(finding)
  for deed in deeds {
    invariant incident.items.get(id) is some(item) and keeps_link(item, finding)
    invariant incident.is_retracted(finding) or not was_retracted

    if deed.change is :unlink(named, other, _) and named == id and other == finding { continue }
    _ = incident.apply(deed.by, deed.change) catch _ { Effects {} }
  }

  now = incident.items[id]
  proof_only(
    if now.status.is_open and (was_retracted or incident.is_retracted(finding)) {
      incident.is_in_doubt(now)
    }
  )
}

spec fn keeps_link(item: Item, finding: ItemId) -> Bool {
  item.rests_on.has(finding)
    or (has_ended(item) and item.ending is some(ending) and ending.rests_on.has(finding))
}
