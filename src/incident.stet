// One incident, and the rules for changing it. Other modules can't write its fields.
part handover, proofs/doubt, proofs/reopening

import server/store
import ./change { Change, Effects, EntryNumber, Handover, ItemId }
import ./item { Ending, Item, reopened, Status }
import ./rejection { Rejection }
import ./words { FreeText, Name }

pub const commander: Name = "commander"
pub const max_roles = 100
pub const max_items = 5_000
pub const max_links = 5

pub type Incident {
  pub readonly title: FreeText,
  pub readonly is_closed: Bool = false,
  pub readonly latest: EntryNumber = 1,  // Each change adds one entry to the record.
  pub readonly responders: Set<Name>,    // Those who have joined, and haven't left.
  pub readonly roles: Map<Name, Name>,   // Each role's holder.
  pub readonly items: Map<ItemId, Item> = Map(),
  pub readonly handovers: Map<Name, Handover> = Map(),  // Those under way, by newcomer.

  // How far each person who was ever on the incident has acknowledged.
  acknowledged: Map<Name, EntryNumber>,
}
  // Somebody is always in command, and nobody who has left holds a role.
  claim @roles.has(commander)
  claim every _, holder in @roles { @responders.has(holder) }

  // **Ownership.** Each open item has one owner, who is on the incident.
  claim every _, item in @items {
    if item.status.is_open { item.owner is some(owner) and @responders.has(owner) }
  }

  // **Closing.** A closed incident has no temporary fix.
  claim if @is_closed {
    every _, item in @items { item.status is not :temporary_fix }
  }

  // Until a handover is confirmed, its role is with the person who had it, and its newcomer is on
  // the incident.
  claim every _, handover in @handovers { @roles.get(handover.role) == handover.from }
  claim every newcomer, _ in @handovers { @responders.has(newcomer) }

  // allow(slow-guard): there are at most 100 handovers, one for each role.
  claim every first, a in @handovers {
    every second, b in @handovers { first == second or a.from != b.from }
  }

  claim every id, item in @items { id <= item.changed <= @latest }
  claim every _, number in @acknowledged { number <= @latest }

pub Incident is store.Row

pub fn Incident.new(title: FreeText, opener: Name) -> Incident {
  claim result.roles.get(commander) == opener and result.latest == 1 and not result.is_closed
  claim result.items.is_empty() and result.handovers.is_empty()
  claim every reader: Name { result.read_through(reader) == 0 }

  Incident {
    title,
    responders: Set.of([opener]),
    roles: Map.of_pairs([(commander, opener)]),
    acknowledged: Map.of_pairs([(opener, 0)]),
  }
}

pub fn Incident.apply(edit self, by: Name, change: Change) -> Effects {
  // A change that's refused changes nothing.
  claim if fails { identical(self, old self) }
  claim if succeeds { @latest == old @latest + 1 }

  // No item is lost, and one changes only when a change names it, a handover is confirmed or a
  // finding that it rests on is retracted. So starting, deciding and canceling move nothing.
  claim every id, was in old @items {
    @items.get(id) is some(now)
      and (now == was
        or is_named(id, change)
        or change is :confirm(_)
        or (change is :retract(finding, _) and is_put_in_doubt(was, now, finding)))
  }

  claim every role, holder in old @roles {
    @roles.get(role) == holder
      or change == :confirm(role)
      or (change == :release_role(role) and by == holder)
  }

  // Nobody is given a role without asking for it.
  claim every role, holder in @roles {
    (old @roles).get(role) == holder
      or (holder == by and (change == :confirm(role) or change == :take_role(role)))
  }

  // **Handovers.** One is confirmed exactly when its newcomer is ready, and then it's carried out
  // whole, as it's recorded.
  claim if change is :confirm(role) { succeeds == (old self).is_ready(by, role) }
  claim if succeeds and change is :confirm(role) {
    result.completed is some(completed) and is_handed_over(old self, self, by, role, completed)
  }

  // Each decision in a handover is its newcomer's own.
  claim has_only_own_decisions(old self, self, by, change)

  // Whatever anybody does, a handover and its decisions last until that role is confirmed or
  // canceled. One begins only when its holder offers it or its newcomer asks for it.
  claim if succeeds { keeps_handovers(old self, self, by, change) }
  claim begins_only_asked_handovers(old self, self, by, change)

  // The newcomer can give any of the holder's items that they've read to any responder, and that
  // changes nothing outside the handover.
  claim if change is :decide(id, owner) { succeeds == (old self).can_decide(by, id, owner) }
  claim if change is :decide(_, _) {
    identical(self, Incident { ..old self, latest: @latest, handovers: @handovers })
  }

  // **Items.** Each command ends only its own kind of item, and can always end that kind,
  // unless doubt forbids it.
  claim if succeeds {
    every id, was in old @items {
      @items.get(id) is some(now) and is_status_as_asked(id, was.status, now.status, change)
    }
  }

  claim if (old self).is_free_to_act(by) and (old self).names_its_own_kind(change) {
    succeeds == not (old self).ignores_doubt(change)
  }

  // An action has an owner until somebody says that it's done, or drops it.
  claim every id, was in old @items {
    if was.status is :open_action and @items.get(id)?.owner is none {
      change is :finish_action(ended, _) | :drop_action(ended, _) and ended == id
    }
  }

  // A temporary fix stays one until it's removed or adopted.
  claim every id, was in old @items {
    if was.status is :temporary_fix and @items.get(id)?.status != :temporary_fix {
      change is :remove_fix(_, _) | :adopt_fix(_, _)
    }
  }

  // What's added is tracked, under the owner that it was given, and nothing else appears.
  claim every id, _ in @items {
    (old @items).has(id)
      or (id == @latest and change is :add_finding(_) | :add_action(_, _) | :add_fix(_))
  }

  claim if succeeds and change is :add_finding(_) { @items.get(@latest)?.status == :finding }

  claim if succeeds and change is :add_action(owner, _) {
    @items.get(@latest) is some(item) and item.status is :open_action and item.owner == owner
  }

  claim if succeeds and change is :add_fix(_) {
    @items.get(@latest) is some(item) and item.status is :temporary_fix and item.owner == by
  }

  claim if succeeds and change is :assign(id, owner) { @items.get(id)?.owner == owner }

  // Whatever is added or changed is unread for everyone else, so no briefing can leave it out.
  claim every id, now in @items {
    (old @items).get(id) == now or every reader: Name { reader == by or @is_unread(reader, now) }
  }

  // It also gets a number that no earlier page can have reached.
  claim every id, now in @items { (old @items).get(id) == now or now.changed == @latest }

  // **Retractions.** Whoever else had read the finding has to read it again.
  claim if succeeds and change is :retract(id, _) {
    @items.get(id) is some(item)
      and item.status is :retracted
      and every reader: Name { reader == by or @is_unread(reader, item) }
  }

  // No change takes a retraction back, or marks it as read.
  claim every id, was in old @items {
    if was.status is :retracted { @items.get(id) == was }
  }

  // **Doubt.** An item's findings change only by a link or an unlink, or when it ends or is
  // reopened.
  claim if succeeds {
    every id, was in old @items {
      @items.get(id) is some(now) and are_links_as_asked(id, was, now, change)
    }
  }

  claim every id, item in @items { (old @items).has(id) or item.rests_on.is_empty() }

  // All the work that rests on a retracted finding has to be read again, even by whoever did that.
  claim if succeeds and change is :retract(finding, _) {
    every _, item in @items {
      if item.rests_on.has(finding) {
        item.changed == @latest and every reader: Name { @is_unread(reader, item) }
      }
    }
  }

  // **Reopening.** Work that ends keeps its owner and its findings, and nothing touches it until
  // it's reopened, when it gets them back. If that owner has left, it goes to whoever reopens it.
  claim every id, was in old @items {
    @items.get(id) is some(now) and keeps_ending(id, was, now, change)
  }

  claim if succeeds and change is :reopen(id, _) {
    (old @items).get(id)?.ending is some(ending)
      and @items.get(id)?.owner == if @responders.has(ending.owner) { ending.owner } else { by }
  }

  // Whether it can be reopened doesn't depend on who else is still there.
  claim if change is :reopen(id, _) { succeeds == (old self).can_reopen(by, id) }

  claim every reader: Name { @read_through(reader) == (old self).read_through(reader) }
  claim every reader, _ in old @acknowledged { @was_ever_on(reader) }

  // The commander can close the incident as soon as its last temporary fix is dealt with.
  claim if change is :close {
    succeeds
      == (old @roles.get(commander) == by
        and not old @is_closed
        and not old @handovers.has(by)
        and every _, item in old @items { item.status is not :temporary_fix })
  }

  claim @is_closed == (old @is_closed or (succeeds and change is :close))

  // The result says just what was put in doubt, who got a reopened item and what was given in
  // doubt.
  claim if succeeds {
    every id, item in old @items {
      result.doubted.has(id) == (change is :retract(finding, _) and item.rests_on.has(finding))
    }
  }

  claim if succeeds {
    result.reopened_for == if change is :reopen(id, _) { @items.get(id)?.owner } else { none }
  }

  claim if succeeds {
    every id: ItemId {
      result.given_in_doubt.has(id)
        == (is_given(id, change, result.completed)
          and @items.get(id) is some(item)
          and @is_in_doubt(item))
    }
  }

  if change is not :open(_) | :join {
    @check_joined(by)
    if @handovers.has(by) and change is not :decide(_, _) | :confirm(_) | :cancel(_) {
      fail Rejection.in_read_back
    }
  }

  match change {
    :open(_) => fail Rejection.incident_exists
    :close => @close(by)
    :join => @join(by)
    :leave => @leave(by)
    :take_role(role) => @take_role(by, role)
    :release_role(role) => @release_role(by, role)
    :add_finding(_) => @add_item(by, :finding, none)
    :retract(id, _) => return @retract(by, id)
    :add_action(owner, _) => @add_item(by, :open_action, owner)
    :add_fix(_) => @add_item(by, :temporary_fix, by)
    :assign(id, owner) => return @assign(by, id, owner)
    :link(id, finding) => @link(by, id, finding)
    :unlink(id, finding, _) => @unlink(by, id, finding)
    :finish_action(id, note) => {
      if note is none { @check_no_doubt(id, :open_action) }
      @end_item(by, id, :open_action, :done_action, :not_an_action)
    }
    :drop_action(id, _) => @end_item(by, id, :open_action, :dropped_action, :not_an_action)
    :remove_fix(id, _) => @end_item(by, id, :temporary_fix, :removed_fix, :not_a_fix)
    :adopt_fix(id, _) => {
      @check_no_doubt(id, :temporary_fix)
      @end_item(by, id, :temporary_fix, :adopted_fix, :not_a_fix)
    }
    :reopen(id, _) => return @reopen(by, id)
    :offer(role, newcomer) => @offer(by, role, newcomer)
    :take_over(role) => @begin_handover(role, by)
    :decide(id, owner) => @decide(by, id, owner)
    :confirm(role) => {
      completed = @confirm(by, role)
      return Effects {
        given_in_doubt: @those_in_doubt(completed.owners.keys().sorted()),
        completed,
      }
    }
    :cancel(role) => @cancel(role)
  }

  Effects {}
}

spec fn is_named(id: ItemId, change: Change) -> Bool {
  change is :retract(named, _)
      | :assign(named, _)
      | :link(named, _)
      | :unlink(named, _, _)
      | :finish_action(named, _)
      | :drop_action(named, _)
      | :remove_fix(named, _)
      | :adopt_fix(named, _)
      | :reopen(named, _)
    and named == id
}

spec fn is_status_as_asked(id: ItemId, was: Status, now: Status, change: Change) -> Bool {
  if not is_named(id, change) { return now == was }
  match change {
    :retract(_, _) => was is :finding and now is :retracted
    :finish_action(_, _) => was is :open_action and now is :done_action
    :drop_action(_, _) => was is :open_action and now is :dropped_action
    :remove_fix(_, _) => was is :temporary_fix and now is :removed_fix
    :adopt_fix(_, _) => was is :temporary_fix and now is :adopted_fix
    :reopen(_, _) => (was is :done_action | :dropped_action and now is :open_action)
      or (was is :removed_fix | :adopted_fix and now is :temporary_fix)
    else => was is :open_action | :temporary_fix and now == was
  }
}

// Nothing about the item changes, apart from who has read it.
spec fn is_put_in_doubt(was: Item, now: Item, finding: ItemId) -> Bool {
  was.rests_on.has(finding)
    and now.status == was.status
    and now.owner == was.owner
    and now.rests_on == was.rests_on
}

spec fn are_links_as_asked(id: ItemId, was: Item, now: Item, change: Change) -> Bool {
  match change {
    :link(named, finding) if named == id => now.rests_on == was.rests_on + [finding]
    :unlink(named, finding, _) if named == id => every other: ItemId {
      now.rests_on.has(other) == (was.rests_on.has(other) and other != finding)
    }
    :reopen(named, _) if named == id =>
      was.ending is some(ending) and now.rests_on == ending.rests_on
    else => now.rests_on == was.rests_on or not now.status.is_open
  }
}

spec fn is_given(id: ItemId, change: Change, completed: Handover?) -> Bool {
  match change {
    :assign(named, _) | :reopen(named, _) => named == id
    else => completed is some(handover) and handover.owners.has(id)
  }
}

spec fn has_ended(item: Item) -> Bool {
  item.status is :done_action | :dropped_action | :removed_fix | :adopted_fix
}

spec fn keeps_ending(id: ItemId, was: Item, now: Item, change: Change) -> Bool {
  if was.status.is_open and not now.status.is_open {
    now.ending is some(ending) and was.owner == ending.owner and was.rests_on == ending.rests_on
  } else if has_ended(was) and now != was {
    change is :reopen(named, _) and named == id
  } else {
    true
  }
}

spec fn Incident.can_reopen(self, by: Name, id: ItemId) -> Bool {
  @is_free_to_act(by)
    and @items.get(id) is some(item)
    and has_ended(item)
    and item.ending is not none
    and (not @is_closed or item.status is :done_action | :dropped_action)
}

// The change would adopt an item in doubt, or finish one without saying why.
spec fn Incident.ignores_doubt(self, change: Change) -> Bool {
  change is :adopt_fix(id, _) | :finish_action(id, none)
    and @items.get(id) is some(item)
    and any finding in item.rests_on { @items.get(finding)?.status == :retracted }
}

spec fn Incident.is_free_to_act(self, name: Name) -> Bool {
  @responders.has(name) and not @handovers.has(name)
}

// The change would end an item, and that item is of the kind that the change is for.
spec fn Incident.names_its_own_kind(self, change: Change) -> Bool {
  match change {
    :retract(id, _) => @items.get(id)?.status == :finding
    :finish_action(id, _) | :drop_action(id, _) => @items.get(id)?.status == :open_action
    :remove_fix(id, _) | :adopt_fix(id, _) => @items.get(id)?.status == :temporary_fix
    else => false
  }
}

// Each change calls this once, after all of its checks have passed.
fn Incident.next_entry(edit self) -> EntryNumber {
  @latest += 1
  @latest
}

fn Incident.close(edit self, by: Name) {
  if @is_closed { fail Rejection.closed }
  if @roles.get(commander) != by { fail Rejection.not_commander }
  if @items.any((_, item) => item.status is :temporary_fix) { fail Rejection.fixes_remain }
  _ = @next_entry()
  @is_closed = true
}

// ## Responders and roles

fn Incident.check_joined(self, name: Name) {
  if not @responders.has(name) { fail Rejection.not_joined }
}

fn Incident.join(edit self, by: Name) {
  if @responders.has(by) { fail Rejection.already_joined }
  _ = @next_entry()
  @responders.add(by)
  if not @was_ever_on(by) { @acknowledged[by] = 0 }
}

fn Incident.leave(edit self, by: Name) {
  proved require not @handovers.has(by)

  if @roles.any((_, holder) => holder == by) { fail Rejection.holds_role }
  if @items.any((_, item) => item.owner == by) { fail Rejection.owns_items }
  _ = @next_entry()
  @responders.swap_remove(by)
}

fn Incident.take_role(edit self, by: Name, role: Name) {
  proved require @responders.has(by)

  if @roles.has(role) { fail Rejection.role_held }
  if @roles.size >= max_roles { fail Rejection.too_many_roles }
  _ = @next_entry()
  @roles[role] = by
}

fn Incident.release_role(edit self, by: Name, role: Name) {
  if @roles.get(role) != by { fail Rejection.not_holder }
  if role == commander { fail Rejection.needs_commander }
  if @is_being_handed_over(role) { fail Rejection.in_handover }
  _ = @next_entry()
  @roles.swap_remove(role)
}

// ## Items

fn Incident.check_responder(self, name: Name) {
  if not @responders.has(name) { fail Rejection.not_a_responder }
}

fn Incident.add_item(edit self, by: Name, status: Status, owner: Name?) {
  if @is_closed { fail Rejection.closed }
  if owner is some(name) { @check_responder(name) }
  if @items.size >= max_items { fail Rejection.too_many_items }
  id = @next_entry()
  @items[id] = Item { status, owner, changed: id, changed_by: by }
}

fn Incident.open_item(self, id: ItemId) -> Item {
  item = @items.get(id) else fail Rejection.not_open
  if not item.status.is_open { fail Rejection.not_open }
  item
}

fn Incident.assign(edit self, by: Name, id: ItemId, owner: Name) -> Effects {
  item = @open_item(id)
  if item.owner == owner { fail Rejection.already_owner }
  @check_responder(owner)
  @items[id] = Item { ..item, owner, changed: @next_entry(), changed_by: by }
  Effects { given_in_doubt: @those_in_doubt([id]) }
}

fn Incident.end_item(
  edit self,
  by: Name,
  id: ItemId,
  from: Status,
  to: Status,
  otherwise: Rejection,
) {
  item = @items.get(id) else fail otherwise
  if item.status != from { fail otherwise }
  ending = item.owner.map(owner => Ending { owner, rests_on: copy item.rests_on })
  @items[id] = Item {
    status: to,
    owner: none,
    changed: @next_entry(),
    changed_by: by,
    rests_on: [],
    ending,
  }
}

fn Incident.reopen(edit self, by: Name, id: ItemId) -> Effects {
  proved require @responders.has(by)

  item = @items.get(id) else fail Rejection.not_ended
  status = reopened(item.status) else fail Rejection.not_ended
  ending = copy item.ending else fail Rejection.too_old

  // A closed incident has no temporary fix.
  if @is_closed and status is :temporary_fix { fail Rejection.closed }

  // An open item's owner has to be on the incident.
  owner = if @responders.has(ending.owner) { ending.owner } else { by }
  @items[id] = Item {
    status,
    owner,
    changed: @next_entry(),
    changed_by: by,
    rests_on: ending.rests_on,
    ending: none,
  }

  Effects { reopened_for: owner, given_in_doubt: @those_in_doubt([id]) }
}

// Returns the ids in the order that their items were recorded.
pub fn Incident.items_where(self, is_wanted: fn(Item) -> Bool) -> List<ItemId> {
  @items.filter_map((id, item) => if is_wanted(item) { id } else { none })
}

// ## Links and doubt

fn Incident.link(edit self, by: Name, id: ItemId, finding: ItemId) {
  item = @open_item(id)
  if @items.get(finding)?.status is not some(:finding | :retracted) { fail Rejection.not_a_finding }
  if item.rests_on.has(finding) { fail Rejection.already_linked }
  if item.rests_on.size >= max_links { fail Rejection.too_many_links }
  rests_on = item.rests_on + [finding]
  @items[id] = Item { ..item, rests_on, changed: @next_entry(), changed_by: by }
}

fn Incident.unlink(edit self, by: Name, id: ItemId, finding: ItemId) {
  item = @open_item(id)
  if not item.rests_on.has(finding) { fail Rejection.not_linked }
  rests_on = item.rests_on.filter(other => other != finding)
  @items[id] = Item { ..item, rests_on, changed: @next_entry(), changed_by: by }
}

// The work that rests on the finding changes in the same entry, so a page never splits it.
fn Incident.retract(edit self, by: Name, finding: ItemId) -> Effects {
  claim if succeeds {
    every _, item in @items {
      if item.rests_on.has(finding) { item.changed == @latest and item.changed_by is none }
    }
  }

  claim every id, was in old @items {
    id == finding or was.rests_on.has(finding) or identical(@items.get(id), some(was))
  }

  @end_item(by, finding, :finding, :retracted, :not_a_finding)
  doubted = @items_where(item => item.rests_on.has(finding))
  changed = @latest
  for _, edit item in @items {
    if item.rests_on.has(finding) { item = Item { ..item, changed, changed_by: none } }
  }

  Effects { doubted }
}

fn Incident.those_in_doubt(self, ids: [ItemId]) -> List<ItemId> {
  claim every id: ItemId {
    result.has(id) == (ids.has(id) and @items.get(id) is some(item) and @is_in_doubt(item))
  }

  ids.filter(id => @is_in_doubt(@items[id]))
}

pub fn Incident.is_retracted(self, finding: ItemId) -> Bool {
  @items.get(finding)?.status == :retracted
}

// This isn't stored, so it can't fall behind a retraction, a link or an unlink.
pub fn Incident.is_in_doubt(self, item: Item) -> Bool {
  item.rests_on.any(finding => @is_retracted(finding))
}

// An item with any other status is left for `end_item` to refuse, as the wrong kind.
fn Incident.check_no_doubt(self, id: ItemId, status: Status) {
  item = @items.get(id) else return
  if item.status == status and @is_in_doubt(item) { fail Rejection.in_doubt }
}

// ## Reading

pub fn Incident.was_ever_on(self, name: Name) -> Bool { @acknowledged.has(name) }

// Returns everyone who was ever on the incident.
pub fn Incident.readers(self) -> List<Name> { @acknowledged.keys() }

pub fn Incident.read_through(self, reader: Name) -> EntryNumber { @acknowledged.get(reader) else 0 }

// Any change to an item makes it unread again, for everyone but the person who made the change. A
// retraction that puts it in doubt makes no such exception.
pub fn Incident.is_unread(self, reader: Name, item: Item) -> Bool {
  item.changed > @read_through(reader) and item.changed_by != reader
}

pub fn Incident.acknowledge(edit self, reader: Name, through: EntryNumber) {
  // It affects one reader, and only the items that were last changed by that entry or before it.
  claim identical(self, Incident { ..old self, acknowledged: @acknowledged })
  claim every other: Name, item: Item {
    if (old self).is_unread(other, item) and (other != reader or item.changed > through) {
      @is_unread(other, item)
    }
  }

  claim every other: Name {
    @read_through(other)
      == if succeeds and other == reader {
        max(through, (old self).read_through(reader))
      } else {
        (old self).read_through(other)
      }
  }

  // It's refused only for an entry that doesn't exist yet, and otherwise those items are now read.
  claim succeeds == (through <= @latest)
  claim if succeeds {
    every item: Item { item.changed > through or not @is_unread(reader, item) }
  }

  if through > @latest { fail Rejection.not_shown }
  @acknowledged[reader] = max(through, @read_through(reader))
}
