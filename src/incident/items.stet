// Recording, assigning and ending items.
part of incident

fn Incident.add_item(edit self, by: Name, status: Status, owner: Name?) {
  if @is_closed { fail Rejection.closed }
  if owner is some(name) { @check_responder(name) }
  if @items.size >= max_items { fail Rejection.too_many_items }
  id = @next_entry()
  @items[id] = Item { status, owner, changed: id, changed_by: by }
}

fn Incident.open_item(self, id: ItemId) -> Item {
  item = @items.get(id) else fail Rejection.not_open
  if not item.status.is_open { fail Rejection.not_open }
  item
}

fn Incident.assign(edit self, by: Name, id: ItemId, owner: Name) -> Effects {
  item = @open_item(id)
  if item.owner == owner { fail Rejection.already_owner }
  @check_responder(owner)
  @items[id] = Item { ..item, owner, changed: @next_entry(), changed_by: by }
  Effects { given_in_doubt: @those_in_doubt([id]) }
}

fn Incident.end_item(
  edit self,
  by: Name,
  id: ItemId,
  from: Status,
  to: Status,
  otherwise: Rejection,
) {
  item = @items.get(id) else fail otherwise
  if item.status != from { fail otherwise }
  ending = item.owner.map(owner => Ending { owner, rests_on: copy item.rests_on })
  @items[id] = Item {
    status: to,
    owner: none,
    changed: @next_entry(),
    changed_by: by,
    rests_on: [],
    ending,
  }
}

// Returns the ids in the order that their items were recorded.
pub fn Incident.items_where(self, is_wanted: fn(Item) -> Bool) -> List<ItemId> {
  @items.filter_map((id, item) => if is_wanted(item) { id } else { none })
}

// ## Terms for the claims

spec fn is_named(id: ItemId, change: Change) -> Bool {
  change is :retract(named, _)
      | :assign(named, _)
      | :link(named, _)
      | :unlink(named, _, _)
      | :finish_action(named, _)
      | :drop_action(named, _)
      | :remove_fix(named, _)
      | :adopt_fix(named, _)
      | :reopen(named, _)
    and named == id
}

spec fn is_status_as_asked(id: ItemId, was: Status, now: Status, change: Change) -> Bool {
  if not is_named(id, change) { return now == was }
  match change {
    :retract(_, _) => was is :finding and now is :retracted
    :finish_action(_, _) => was is :open_action and now is :done_action
    :drop_action(_, _) => was is :open_action and now is :dropped_action
    :remove_fix(_, _) => was is :temporary_fix and now is :removed_fix
    :adopt_fix(_, _) => was is :temporary_fix and now is :adopted_fix
    :reopen(_, _) => (was is :done_action | :dropped_action and now is :open_action)
      or (was is :removed_fix | :adopted_fix and now is :temporary_fix)
    else => was is :open_action | :temporary_fix and now == was
  }
}

// The change would end an item, and that item is of the kind that the change is for.
spec fn Incident.names_its_own_kind(self, change: Change) -> Bool {
  match change {
    :retract(id, _) => @items.get(id)?.status == :finding
    :finish_action(id, _) | :drop_action(id, _) => @items.get(id)?.status == :open_action
    :remove_fix(id, _) | :adopt_fix(id, _) => @items.get(id)?.status == :temporary_fix
    else => false
  }
}
