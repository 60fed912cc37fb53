// One incident, and the rules for changing it, which incident/ has by subject. Other modules can't
// write its fields.
part incident/roles, incident/items, incident/reopening, incident/doubt, incident/reading
part incident/handover, proofs/doubt, proofs/reopening

import server/store
import ./change { Change, Effects, EntryNumber, Handover, ItemId }
import ./item { Ending, Item, reopened, Status }
import ./rejection { Rejection }
import ./words { FreeText, Name }

pub const commander: Name = "commander"
pub const max_roles = 100
pub const max_items = 5_000
pub const max_links = 5

pub type Incident {
  pub readonly title: FreeText,
  pub readonly is_closed: Bool = false,
  pub readonly latest: EntryNumber = 1,  // Each change adds one entry to the record.
  pub readonly responders: Set<Name>,    // Those who have joined, and haven't left.
  pub readonly roles: Map<Name, Name>,   // Each role's holder.
  pub readonly items: Map<ItemId, Item> = Map(),
  pub readonly handovers: Map<Name, Handover> = Map(),  // Those under way, by newcomer.

  // How far each person who was ever on the incident has acknowledged.
  acknowledged: Map<Name, EntryNumber>,
}
  // Somebody is always in command, and nobody who has left holds a role.
  claim @roles.has(commander)
  claim every _, holder in @roles { @responders.has(holder) }

  // **Ownership.** Each open item has one owner, who is on the incident.
  claim every _, item in @items {
    if item.status.is_open { item.owner is some(owner) and @responders.has(owner) }
  }

  // **Closing.** A closed incident has no temporary fix.
  claim if @is_closed {
    every _, item in @items { item.status is not :temporary_fix }
  }

  // Until a handover is confirmed, its role is with the person who had it, and its newcomer is on
  // the incident.
  claim every _, handover in @handovers { @roles.get(handover.role) == handover.from }
  claim every newcomer, _ in @handovers { @responders.has(newcomer) }

  // allow(slow-guard): there are at most 100 handovers, one for each role.
  claim every first, a in @handovers {
    every second, b in @handovers { first == second or a.from != b.from }
  }

  claim every id, item in @items { id <= item.changed <= @latest }
  claim every _, number in @acknowledged { number <= @latest }

pub Incident is store.Row

pub fn Incident.new(title: FreeText, opener: Name) -> Incident {
  claim result.roles.get(commander) == opener and result.latest == 1 and not result.is_closed
  claim result.items.is_empty() and result.handovers.is_empty()
  claim every reader: Name { result.read_through(reader) == 0 }

  Incident {
    title,
    responders: Set.of([opener]),
    roles: Map.of_pairs([(commander, opener)]),
    acknowledged: Map.of_pairs([(opener, 0)]),
  }
}

pub fn Incident.apply(edit self, by: Name, change: Change) -> Effects {
  // A change that's refused changes nothing.
  claim if fails { identical(self, old self) }
  claim if succeeds { @latest == old @latest + 1 }

  // No item is lost, and one changes only when a change names it, a handover is confirmed or a
  // finding that it rests on is retracted. So starting, deciding and canceling move nothing.
  claim every id, was in old @items {
    @items.get(id) is some(now)
      and (now == was
        or is_named(id, change)
        or change is :confirm(_)
        or (change is :retract(finding, _) and is_put_in_doubt(was, now, finding)))
  }

  claim every role, holder in old @roles {
    @roles.get(role) == holder
      or change == :confirm(role)
      or (change == :release_role(role) and by == holder)
  }

  // Nobody is given a role without asking for it.
  claim every role, holder in @roles {
    (old @roles).get(role) == holder
      or (holder == by and (change == :confirm(role) or change == :take_role(role)))
  }

  // **Handovers.** One is confirmed exactly when its newcomer is ready, and then it's carried out
  // whole, as it's recorded.
  claim if change is :confirm(role) { succeeds == (old self).is_ready(by, role) }
  claim if succeeds and change is :confirm(role) {
    result.completed is some(completed) and is_handed_over(old self, self, by, role, completed)
  }

  // Each decision in a handover is its newcomer's own.
  claim has_only_own_decisions(old self, self, by, change)

  // Whatever anybody does, a handover and its decisions last until that role is confirmed or
  // canceled. One begins only when its holder offers it or its newcomer asks for it.
  claim if succeeds { keeps_handovers(old self, self, by, change) }
  claim begins_only_asked_handovers(old self, self, by, change)

  // The newcomer can give any of the holder's items that they've read to any responder, and that
  // changes nothing outside the handover.
  claim if change is :decide(id, owner) { succeeds == (old self).can_decide(by, id, owner) }
  claim if change is :decide(_, _) {
    identical(self, Incident { ..old self, latest: @latest, handovers: @handovers })
  }

  // **Items.** Each command ends only its own kind of item, and can always end that kind,
  // unless doubt forbids it.
  claim if succeeds {
    every id, was in old @items {
      @items.get(id) is some(now) and is_status_as_asked(id, was.status, now.status, change)
    }
  }

  claim if (old self).is_free_to_act(by) and (old self).names_its_own_kind(change) {
    succeeds == not (old self).ignores_doubt(change)
  }

  // An action has an owner until somebody says that it's done, or drops it.
  claim every id, was in old @items {
    if was.status is :open_action and @items.get(id)?.owner is none {
      change is :finish_action(ended, _) | :drop_action(ended, _) and ended == id
    }
  }

  // A temporary fix stays one until it's removed or adopted.
  claim every id, was in old @items {
    if was.status is :temporary_fix and @items.get(id)?.status != :temporary_fix {
      change is :remove_fix(_, _) | :adopt_fix(_, _)
    }
  }

  // What's added is tracked, under the owner that it was given, and nothing else appears.
  claim every id, _ in @items {
    (old @items).has(id)
      or (id == @latest and change is :add_finding(_) | :add_action(_, _) | :add_fix(_))
  }

  claim if succeeds and change is :add_finding(_) { @items.get(@latest)?.status == :finding }

  claim if succeeds and change is :add_action(owner, _) {
    @items.get(@latest) is some(item) and item.status is :open_action and item.owner == owner
  }

  claim if succeeds and change is :add_fix(_) {
    @items.get(@latest) is some(item) and item.status is :temporary_fix and item.owner == by
  }

  claim if succeeds and change is :assign(id, owner) { @items.get(id)?.owner == owner }

  // Whatever is added or changed is unread for everyone else, so no briefing can leave it out.
  claim every id, now in @items {
    (old @items).get(id) == now or every reader: Name { reader == by or @is_unread(reader, now) }
  }

  // It also gets a number that no earlier page can have reached.
  claim every id, now in @items { (old @items).get(id) == now or now.changed == @latest }

  // **Retractions.** Whoever else had read the finding has to read it again.
  claim if succeeds and change is :retract(id, _) {
    @items.get(id) is some(item)
      and item.status is :retracted
      and every reader: Name { reader == by or @is_unread(reader, item) }
  }

  // No change takes a retraction back, or marks it as read.
  claim every id, was in old @items {
    if was.status is :retracted { @items.get(id) == was }
  }

  // **Doubt.** An item's findings change only by a link or an unlink, or when it ends or is
  // reopened.
  claim if succeeds {
    every id, was in old @items {
      @items.get(id) is some(now) and are_links_as_asked(id, was, now, change)
    }
  }

  claim every id, item in @items { (old @items).has(id) or item.rests_on.is_empty() }

  // All the work that rests on a retracted finding has to be read again, even by whoever did that.
  claim if succeeds and change is :retract(finding, _) {
    every _, item in @items {
      if item.rests_on.has(finding) {
        item.changed == @latest and every reader: Name { @is_unread(reader, item) }
      }
    }
  }

  // **Reopening.** Work that ends keeps its owner and its findings, and nothing touches it until
  // it's reopened, when it gets them back. If that owner has left, it goes to whoever reopens it.
  claim every id, was in old @items {
    @items.get(id) is some(now) and keeps_ending(id, was, now, change)
  }

  claim if succeeds and change is :reopen(id, _) {
    (old @items).get(id)?.ending is some(ending)
      and @items.get(id)?.owner == if @responders.has(ending.owner) { ending.owner } else { by }
  }

  // Whether it can be reopened doesn't depend on who else is still there.
  claim if change is :reopen(id, _) { succeeds == (old self).can_reopen(by, id) }

  claim every reader: Name { @read_through(reader) == (old self).read_through(reader) }
  claim every reader, _ in old @acknowledged { @was_ever_on(reader) }

  // The commander can close the incident as soon as its last temporary fix is dealt with.
  claim if change is :close {
    succeeds
      == (old @roles.get(commander) == by
        and not old @is_closed
        and not old @handovers.has(by)
        and every _, item in old @items { item.status is not :temporary_fix })
  }

  claim @is_closed == (old @is_closed or (succeeds and change is :close))

  // The result says just what was put in doubt, who got a reopened item and what was given in
  // doubt.
  claim if succeeds {
    every id, item in old @items {
      result.doubted.has(id) == (change is :retract(finding, _) and item.rests_on.has(finding))
    }
  }

  claim if succeeds {
    result.reopened_for == if change is :reopen(id, _) { @items.get(id)?.owner } else { none }
  }

  claim if succeeds {
    every id: ItemId {
      result.given_in_doubt.has(id)
        == (is_given(id, change, result.completed)
          and @items.get(id) is some(item)
          and @is_in_doubt(item))
    }
  }

  if change is not :open(_) | :join {
    @check_joined(by)
    if @handovers.has(by) and change is not :decide(_, _) | :confirm(_) | :cancel(_) {
      fail Rejection.in_read_back
    }
  }

  match change {
    :open(_) => fail Rejection.incident_exists
    :close => @close(by)
    :join => @join(by)
    :leave => @leave(by)
    :take_role(role) => @take_role(by, role)
    :release_role(role) => @release_role(by, role)
    :add_finding(_) => @add_item(by, :finding, none)
    :retract(id, _) => return @retract(by, id)
    :add_action(owner, _) => @add_item(by, :open_action, owner)
    :add_fix(_) => @add_item(by, :temporary_fix, by)
    :assign(id, owner) => return @assign(by, id, owner)
    :link(id, finding) => @link(by, id, finding)
    :unlink(id, finding, _) => @unlink(by, id, finding)
    :finish_action(id, note) => {
      if note is none { @check_no_doubt(id, :open_action) }
      @end_item(by, id, :open_action, :done_action, :not_an_action)
    }
    :drop_action(id, _) => @end_item(by, id, :open_action, :dropped_action, :not_an_action)
    :remove_fix(id, _) => @end_item(by, id, :temporary_fix, :removed_fix, :not_a_fix)
    :adopt_fix(id, _) => {
      @check_no_doubt(id, :temporary_fix)
      @end_item(by, id, :temporary_fix, :adopted_fix, :not_a_fix)
    }
    :reopen(id, _) => return @reopen(by, id)
    :offer(role, newcomer) => @offer(by, role, newcomer)
    :take_over(role) => @begin_handover(role, by)
    :decide(id, owner) => @decide(by, id, owner)
    :confirm(role) => {
      completed = @confirm(by, role)
      return Effects {
        given_in_doubt: @those_in_doubt(completed.owners.keys().sorted()),
        completed,
      }
    }
    :cancel(role) => @cancel(role)
  }

  Effects {}
}

// Each change calls this once, after all of its checks have passed.
fn Incident.next_entry(edit self) -> EntryNumber {
  @latest += 1
  @latest
}

fn Incident.close(edit self, by: Name) {
  if @is_closed { fail Rejection.closed }
  if @roles.get(commander) != by { fail Rejection.not_commander }
  if @items.any((_, item) => item.status is :temporary_fix) { fail Rejection.fixes_remain }
  _ = @next_entry()
  @is_closed = true
}
