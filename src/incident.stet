// One incident, and the rules for changing it, which incident/ has by subject. Other modules can't
// write its fields.
part incident/roles, incident/items, incident/reopening, incident/doubt, incident/reading
part incident/handover, proofs/doubt, proofs/reopening

import server/store
import ./change { Change, Effects, EntryNumber, Handover, ItemId }
import ./item { Ending, Item, reopened, Status }
import ./rejection { Rejection }
import ./words { FreeText, Name }

pub const commander: Name = "commander"
pub const max_roles = 100
pub const max_items = 5_000
pub const max_links = 5

pub type Incident {
  pub readonly title: FreeText,
  pub readonly is_closed: Bool = false,
  pub readonly latest: EntryNumber = 1,  // Each change adds one entry to the record.
  pub readonly responders: Set<Name>,    // Those who have joined, and haven't left.
  pub readonly roles: Map<Name, Name>,   // Each role's holder.
  pub readonly items: Map<ItemId, Item> = Map(),
  pub readonly handovers: Map<Name, Handover> = Map(),  // Those under way, by newcomer.

  // How far each person who was ever on the incident has acknowledged.
  acknowledged: Map<Name, EntryNumber>,
}
  // Somebody is always in command, and nobody who has left holds a role.
  claim @roles.has(commander)
  claim every _, holder in @roles { @responders.has(holder) }

  // **Ownership.** Each open item has one owner, who is on the incident.
  claim every _, item in @items {
    if item.status.is_open { item.owner is some(owner) and @responders.has(owner) }
  }

  // **Closing.** A closed incident has no temporary fix.
  claim if @is_closed {
    every _, item in @items { item.status is not :temporary_fix }
  }

  // Until a handover is confirmed, its role is with the person who had it, and its newcomer is on
  // the incident.
  claim every _, handover in @handovers { @roles.get(handover.role) == handover.from }
  claim every newcomer, _ in @handovers { @responders.has(newcomer) }

  // allow(slow-guard): there are at most 100 handovers, one for each role.
  claim every first, a in @handovers {
    every second, b in @handovers { first == second or a.from != b.from }
  }

  claim every id, item in @items { id <= item.changed <= @latest }
  claim every _, number in @acknowledged { number <= @latest }

pub Incident is store.Row

pub fn Incident.new(title: FreeText, opener: Name) -> Incident {
  claim result.roles.get(commander) == opener and result.latest == 1 and not result.is_closed
  claim result.items.is_empty() and result.handovers.is_empty()
  claim every reader: Name { result.read_through(reader) == 0 }

  Incident {
    title,
    responders: Set.of([opener]),
    roles: Map.of_pairs([(commander, opener)]),
    acknowledged: Map.of_pairs([(opener, 0)]),
  }
}

// Makes any change. Each subject's file ends with the terms for its claims here.
pub fn Incident.apply(edit self, by: Name, change: Change) -> Effects {
  // A change that's refused changes nothing, and any other adds one entry.
  claim if fails { identical(self, old self) }
  claim if succeeds { @latest == old @latest + 1 }

  // Closing.
  claim if change is :close { succeeds == (old self).can_close(by) }
  claim @is_closed == (old @is_closed or (succeeds and change is :close))

  // Roles.
  claim keeps_roles(old self, self, by, change)
  claim gives_only_asked_roles(old self, self, by, change)

  // Items. A command can always end its own kind of item, unless doubt forbids it.
  claim keeps_other_items(old self, self, change)
  claim if succeeds { are_statuses_as_asked(old self, self, change) }
  claim loses_no_open_work(old self, self, change)
  claim adds_only_asked_items(old self, self, change)
  claim if succeeds { is_tracked_as_asked(self, by, change) }
  claim if (old self).is_free_to_act(by) and (old self).names_its_own_kind(change) {
    succeeds == not (old self).ignores_doubt(change)
  }

  // Reopening.
  claim if change is :reopen(id, _) { succeeds == (old self).can_reopen(by, id) }
  claim keeps_endings(old self, self, change)
  claim if succeeds { goes_back_to_owner(old self, self, by, change, result) }

  // Retractions and doubt.
  claim if succeeds { keeps_links(old self, self, change) }
  claim adds_items_without_links(old self, self)
  claim keeps_retractions(old self, self)
  claim if succeeds and change is :retract(finding, _) { is_retraction_unread(self, by, finding) }
  claim if succeeds { reports_doubted(old self, change, result) }
  claim if succeeds { reports_given_in_doubt(self, change, result) }

  // Reading.
  claim keeps_acknowledgments(old self, self)
  claim leaves_changes_unread(old self, self, by)

  // Handovers.
  claim begins_only_asked_handovers(old self, self, by, change)
  claim if succeeds { keeps_handovers(old self, self, by, change) }
  claim has_only_own_decisions(old self, self, by, change)
  claim if change is :decide(id, owner) { succeeds == (old self).can_decide(by, id, owner) }
  claim if change is :decide(_, _) { changes_only_handovers(old self, self) }
  claim if change is :confirm(role) { succeeds == (old self).is_ready(by, role) }
  claim if succeeds and change is :confirm(role) {
    result.completed is some(completed) and is_handed_over(old self, self, by, role, completed)
  }

  if change is not :open(_) | :join {
    @check_joined(by)
    if @handovers.has(by) and change is not :decide(_, _) | :confirm(_) | :cancel(_) {
      fail Rejection.in_read_back
    }
  }

  match change {
    :open(_) => fail Rejection.incident_exists
    :close => @close(by)
    :join => @join(by)
    :leave => @leave(by)
    :take_role(role) => @take_role(by, role)
    :release_role(role) => @release_role(by, role)
    :add_finding(_) => @add_item(by, :finding, none)
    :retract(id, _) => return @retract(by, id)
    :add_action(owner, _) => @add_item(by, :open_action, owner)
    :add_fix(_) => @add_item(by, :temporary_fix, by)
    :assign(id, owner) => return @assign(by, id, owner)
    :link(id, finding) => @link(by, id, finding)
    :unlink(id, finding, _) => @unlink(by, id, finding)
    :finish_action(id, note) => {
      if note is none { @check_no_doubt(id, :open_action) }
      @end_item(by, id, :open_action, :done_action, :not_an_action)
    }
    :drop_action(id, _) => @end_item(by, id, :open_action, :dropped_action, :not_an_action)
    :remove_fix(id, _) => @end_item(by, id, :temporary_fix, :removed_fix, :not_a_fix)
    :adopt_fix(id, _) => {
      @check_no_doubt(id, :temporary_fix)
      @end_item(by, id, :temporary_fix, :adopted_fix, :not_a_fix)
    }
    :reopen(id, _) => return @reopen(by, id)
    :offer(role, newcomer) => @offer(by, role, newcomer)
    :take_over(role) => @begin_handover(role, by)
    :decide(id, owner) => @decide(by, id, owner)
    :confirm(role) => {
      completed = @confirm(by, role)
      return Effects { given_in_doubt: @moved_in_doubt(completed), completed }
    }
    :cancel(role) => @cancel(role)
  }

  Effects {}
}

// Each change calls this once, after all of its checks have passed.
fn Incident.next_entry(edit self) -> EntryNumber {
  @latest += 1
  @latest
}

fn Incident.close(edit self, by: Name) {
  if @is_closed { fail Rejection.closed }
  if @roles.get(commander) != by { fail Rejection.not_commander }
  if @items.any((_, item) => item.status is :temporary_fix) { fail Rejection.fixes_remain }
  _ = @next_entry()
  @is_closed = true
}

// ## Terms for the claims

// The commander can close the incident as soon as its last temporary fix is dealt with.
spec fn Incident.can_close(self, by: Name) -> Bool {
  @roles.get(commander) == by
    and not @is_closed
    and not @handovers.has(by)
    and every _, item in @items { item.status is not :temporary_fix }
}
