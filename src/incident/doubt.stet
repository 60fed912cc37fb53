// Links from open work to findings, and the doubt that a retraction puts that work in.
part of incident

fn Incident.link(edit self, by: Name, id: ItemId, finding: ItemId) {
  item = @open_item(id)
  if @items.get(finding)?.status is not some(:finding | :retracted) { fail Rejection.not_a_finding }
  if item.rests_on.has(finding) { fail Rejection.already_linked }
  if item.rests_on.size >= max_links { fail Rejection.too_many_links }
  rests_on = item.rests_on + [finding]
  @items[id] = Item { ..item, rests_on, changed: @next_entry(), changed_by: by }
}

fn Incident.unlink(edit self, by: Name, id: ItemId, finding: ItemId) {
  item = @open_item(id)
  if not item.rests_on.has(finding) { fail Rejection.not_linked }
  rests_on = item.rests_on.filter(other => other != finding)
  @items[id] = Item { ..item, rests_on, changed: @next_entry(), changed_by: by }
}

// The work that rests on the finding changes in the same entry, so a page never splits it.
fn Incident.retract(edit self, by: Name, finding: ItemId) -> Effects {
  claim if succeeds {
    every _, item in @items {
      if item.rests_on.has(finding) { item.changed == @latest and item.changed_by is none }
    }
  }

  claim every id, was in old @items {
    id == finding or was.rests_on.has(finding) or identical(@items.get(id), some(was))
  }

  @end_item(by, finding, :finding, :retracted, :not_a_finding)
  doubted = @items_where(item => item.rests_on.has(finding))
  changed = @latest
  for _, edit item in @items {
    if item.rests_on.has(finding) { item = Item { ..item, changed, changed_by: none } }
  }

  Effects { doubted }
}

pub fn Incident.is_retracted(self, finding: ItemId) -> Bool {
  @items.get(finding)?.status == :retracted
}

// This isn't stored, so it can't fall behind a retraction, a link or an unlink.
pub fn Incident.is_in_doubt(self, item: Item) -> Bool {
  item.rests_on.any(finding => @is_retracted(finding))
}

fn Incident.those_in_doubt(self, ids: [ItemId]) -> List<ItemId> {
  claim every id: ItemId {
    result.has(id) == (ids.has(id) and @items.get(id) is some(item) and @is_in_doubt(item))
  }

  ids.filter(id => @is_in_doubt(@items[id]))
}

// An item with any other status is left for `end_item` to refuse, as the wrong kind.
fn Incident.check_no_doubt(self, id: ItemId, status: Status) {
  item = @items.get(id) else return
  if item.status == status and @is_in_doubt(item) { fail Rejection.in_doubt }
}

// ## Terms for the claims

// An item's findings change only by a link or an unlink, or when it ends or is reopened.
spec fn keeps_links(before: Incident, after: Incident, change: Change) -> Bool {
  every id, was in before.items {
    after.items.get(id) is some(now) and are_links_as_asked(id, was, now, change)
  }
}

spec fn adds_items_without_links(before: Incident, after: Incident) -> Bool {
  every id, item in after.items { before.items.has(id) or item.rests_on.is_empty() }
}

// No change takes a retraction back, or marks it as read.
spec fn keeps_retractions(before: Incident, after: Incident) -> Bool {
  every id, was in before.items {
    if was.status is :retracted { after.items.get(id) == was }
  }
}

// Whoever else had read the finding has to read it again. All the work that rests on it has to be
// read again too, even by whoever retracted it.
spec fn is_retraction_unread(after: Incident, by: Name, finding: ItemId) -> Bool {
  after.items.get(finding) is some(retracted)
    and retracted.status is :retracted
    and (every reader: Name { reader == by or after.is_unread(reader, retracted) })
    and every _, item in after.items {
      if item.rests_on.has(finding) {
        item.changed == after.latest and every reader: Name { after.is_unread(reader, item) }
      }
    }
}

spec fn reports_doubted(before: Incident, change: Change, effects: Effects) -> Bool {
  every id, item in before.items {
    effects.doubted.has(id) == (change is :retract(finding, _) and item.rests_on.has(finding))
  }
}

spec fn reports_given_in_doubt(after: Incident, change: Change, effects: Effects) -> Bool {
  every id: ItemId {
    effects.given_in_doubt.has(id)
      == (is_given(id, change, effects.completed)
        and after.items.get(id) is some(item)
        and after.is_in_doubt(item))
  }
}

// Nothing about the item changes, apart from who has read it.
spec fn is_put_in_doubt(was: Item, now: Item, finding: ItemId) -> Bool {
  was.rests_on.has(finding)
    and now.status == was.status
    and now.owner == was.owner
    and now.rests_on == was.rests_on
}

spec fn are_links_as_asked(id: ItemId, was: Item, now: Item, change: Change) -> Bool {
  match change {
    :link(named, finding) if named == id => now.rests_on == was.rests_on + [finding]
    :unlink(named, finding, _) if named == id => every other: ItemId {
      now.rests_on.has(other) == (was.rests_on.has(other) and other != finding)
    }
    :reopen(named, _) if named == id =>
      was.ending is some(ending) and now.rests_on == ending.rests_on
    else => now.rests_on == was.rests_on or not now.status.is_open
  }
}

spec fn is_given(id: ItemId, change: Change, completed: Handover?) -> Bool {
  match change {
    :assign(named, _) | :reopen(named, _) => named == id
    else => completed is some(handover) and handover.owners.has(id)
  }
}

// The change would adopt an item in doubt, or finish one without saying why.
spec fn Incident.ignores_doubt(self, change: Change) -> Bool {
  change is :adopt_fix(id, _) | :finish_action(id, none)
    and @items.get(id) is some(item)
    and any finding in item.rests_on { @items.get(finding)?.status == :retracted }
}
