// Recording, assigning and ending items.
part of incident

fn Incident.add_item(edit self, by: Name, status: Status, owner: Name?) {
  if @is_closed { fail Rejection.closed }
  if owner is some(name) { @check_responder(name) }
  if @items.size >= max_items { fail Rejection.too_many_items }
  id = @next_entry()
  @items[id] = Item { status, owner, changed: id, changed_by: by }
}

fn Incident.open_item(self, id: ItemId) -> Item {
  item = @items.get(id) else fail Rejection.not_open
  if not item.status.is_open { fail Rejection.not_open }
  item
}

fn Incident.assign(edit self, by: Name, id: ItemId, owner: Name) -> Effects {
  item = @open_item(id)
  if item.owner == owner { fail Rejection.already_owner }
  @check_responder(owner)
  @items[id] = Item { ..item, owner, changed: @next_entry(), changed_by: by }
  Effects { given_in_doubt: @those_in_doubt([id]) }
}

fn Incident.end_item(
  edit self,
  by: Name,
  id: ItemId,
  from: Status,
  to: Status,
  otherwise: Rejection,
) {
  item = @items.get(id) else fail otherwise
  if item.status != from { fail otherwise }
  ending = item.owner.map(owner => Ending { owner, rests_on: copy item.rests_on })
  @items[id] = Item {
    status: to,
    owner: none,
    changed: @next_entry(),
    changed_by: by,
    rests_on: [],
    ending,
  }
}

// Returns the ids in the order that their items were recorded.
pub fn Incident.items_where(self, is_wanted: fn(Item) -> Bool) -> List<ItemId> {
  @items.filter_map((id, item) => if is_wanted(item) { id } else { none })
}

// ## Terms for the claims

// No item is lost, and one changes only when a change names it, a handover is confirmed or a
// finding that it rests on is retracted. So starting, deciding and canceling move nothing.
spec fn keeps_other_items(before: Incident, after: Incident, change: Change) -> Bool {
  every id, was in before.items {
    after.items.get(id) is some(now)
      and (now == was
        or is_named(id, change)
        or change is :confirm(_)
        or (change is :retract(finding, _) and is_put_in_doubt(was, now, finding)))
  }
}

// Each command ends only its own kind of item.
spec fn are_statuses_as_asked(before: Incident, after: Incident, change: Change) -> Bool {
  every id, was in before.items {
    after.items.get(id) is some(now) and is_status_as_asked(id, was.status, now.status, change)
  }
}

// An action has an owner until somebody says that it's done or drops it, and a fix stays temporary
// until it's removed or adopted.
//
// Both follow from `is_status_as_asked` as it stands. They stay because that gains a case with each
// new command, and a slip there mustn't loosen these two promises of SPEC.md unnoticed.
spec fn loses_no_open_work(before: Incident, after: Incident, change: Change) -> Bool {
  every id, was in before.items {
    match was.status {
      :open_action => after.items.get(id)?.owner is not none
        or (change is :finish_action(ended, _) | :drop_action(ended, _) and ended == id)
      :temporary_fix => after.items.get(id)?.status == :temporary_fix
        or change is :remove_fix(_, _) | :adopt_fix(_, _)
      else => true
    }
  }
}

spec fn adds_only_asked_items(before: Incident, after: Incident, change: Change) -> Bool {
  every id, _ in after.items {
    before.items.has(id)
      or (id == after.latest and change is :add_finding(_) | :add_action(_, _) | :add_fix(_))
  }
}

// What's added or assigned is tracked, under the owner that it was given.
spec fn is_tracked_as_asked(after: Incident, by: Name, change: Change) -> Bool {
  match change {
    :add_finding(_) => after.items.get(after.latest)?.status == :finding
    :add_action(owner, _) => after.items.get(after.latest) is some(item)
      and item.status is :open_action
      and item.owner == owner
    :add_fix(_) => after.items.get(after.latest) is some(item)
      and item.status is :temporary_fix
      and item.owner == by
    :assign(id, owner) => after.items.get(id)?.owner == owner
    else => true
  }
}

spec fn is_named(id: ItemId, change: Change) -> Bool {
  change is :retract(named, _)
      | :assign(named, _)
      | :link(named, _)
      | :unlink(named, _, _)
      | :finish_action(named, _)
      | :drop_action(named, _)
      | :remove_fix(named, _)
      | :adopt_fix(named, _)
      | :reopen(named, _)
    and named == id
}

spec fn is_status_as_asked(id: ItemId, was: Status, now: Status, change: Change) -> Bool {
  if not is_named(id, change) { return now == was }
  match change {
    :retract(_, _) => was is :finding and now is :retracted
    :finish_action(_, _) => was is :open_action and now is :done_action
    :drop_action(_, _) => was is :open_action and now is :dropped_action
    :remove_fix(_, _) => was is :temporary_fix and now is :removed_fix
    :adopt_fix(_, _) => was is :temporary_fix and now is :adopted_fix
    :reopen(_, _) => (was is :done_action | :dropped_action and now is :open_action)
      or (was is :removed_fix | :adopted_fix and now is :temporary_fix)
    else => was is :open_action | :temporary_fix and now == was
  }
}

// The change would end an item, and that item is of the kind that the change is for.
spec fn Incident.names_its_own_kind(self, change: Change) -> Bool {
  match change {
    :retract(id, _) => @items.get(id)?.status == :finding
    :finish_action(id, _) | :drop_action(id, _) => @items.get(id)?.status == :open_action
    :remove_fix(id, _) | :adopt_fix(id, _) => @items.get(id)?.status == :temporary_fix
    else => false
  }
}
