// Bringing back an action or a fix that has ended.
part of incident

fn Incident.reopen(edit self, by: Name, id: ItemId) -> Effects {
  proved require @responders.has(by)

  item = @items.get(id) else fail Rejection.not_ended
  status = reopened(item.status) else fail Rejection.not_ended
  ending = copy item.ending else fail Rejection.too_old

  // A closed incident has no temporary fix.
  if @is_closed and status is :temporary_fix { fail Rejection.closed }

  // An open item's owner has to be on the incident.
  owner = if @responders.has(ending.owner) { ending.owner } else { by }
  @items[id] = Item {
    status,
    owner,
    changed: @next_entry(),
    changed_by: by,
    rests_on: ending.rests_on,
    ending: none,
  }

  Effects { reopened_for: owner, given_in_doubt: @those_in_doubt([id]) }
}

// ## Terms for the claims

// Work that ends keeps its owner and its findings, and nothing touches it until it's reopened.
spec fn keeps_endings(before: Incident, after: Incident, change: Change) -> Bool {
  every id, was in before.items {
    after.items.get(id) is some(now) and keeps_ending(id, was, now, change)
  }
}

// If its last owner has left, a reopened item goes to whoever reopens it. `effects` says who got
// it.
spec fn goes_back_to_owner(
  before: Incident,
  after: Incident,
  by: Name,
  change: Change,
  effects: Effects,
) -> Bool {
  :reopen(id, _) = change else return effects.reopened_for is none
  before.items.get(id)?.ending is some(ending)
    and after.items.get(id)?.owner
      == (if after.responders.has(ending.owner) { ending.owner } else { by })
    and effects.reopened_for == after.items.get(id)?.owner
}

// This doesn't depend on who else is still there.
spec fn Incident.can_reopen(self, by: Name, id: ItemId) -> Bool {
  @is_free_to_act(by)
    and @items.get(id) is some(item)
    and has_ended(item)
    and item.ending is not none
    and (not @is_closed or item.status is :done_action | :dropped_action)
}

spec fn has_ended(item: Item) -> Bool {
  item.status is :done_action | :dropped_action | :removed_fix | :adopted_fix
}

spec fn keeps_ending(id: ItemId, was: Item, now: Item, change: Change) -> Bool {
  if was.status.is_open and not now.status.is_open {
    now.ending is some(ending) and was.owner == ending.owner and was.rests_on == ending.rests_on
  } else if has_ended(was) and now != was {
    change is :reopen(named, _) and named == id
  } else {
    true
  }
}
