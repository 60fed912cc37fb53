// Who is on an incident, and who holds each role.
part of incident

fn Incident.check_joined(self, name: Name) {
  if not @responders.has(name) { fail Rejection.not_joined }
}

fn Incident.check_responder(self, name: Name) {
  if not @responders.has(name) { fail Rejection.not_a_responder }
}

fn Incident.join(edit self, by: Name) {
  if @responders.has(by) { fail Rejection.already_joined }
  _ = @next_entry()
  @responders.add(by)
  if not @was_ever_on(by) { @acknowledged[by] = 0 }
}

fn Incident.leave(edit self, by: Name) {
  proved require not @handovers.has(by)

  if @roles.any((_, holder) => holder == by) { fail Rejection.holds_role }
  if @items.any((_, item) => item.owner == by) { fail Rejection.owns_items }
  _ = @next_entry()
  @responders.swap_remove(by)
}

fn Incident.take_role(edit self, by: Name, role: Name) {
  proved require @responders.has(by)

  if @roles.has(role) { fail Rejection.role_held }
  if @roles.size >= max_roles { fail Rejection.too_many_roles }
  _ = @next_entry()
  @roles[role] = by
}

fn Incident.release_role(edit self, by: Name, role: Name) {
  if @roles.get(role) != by { fail Rejection.not_holder }
  if role == commander { fail Rejection.needs_commander }
  if @is_being_handed_over(role) { fail Rejection.in_handover }
  _ = @next_entry()
  @roles.swap_remove(role)
}

// ## Terms for the claims

// A holder keeps their role until it's handed over, or they release it.
spec fn keeps_roles(before: Incident, after: Incident, by: Name, change: Change) -> Bool {
  every role, holder in before.roles {
    after.roles.get(role) == holder
      or change == :confirm(role)
      or (change == :release_role(role) and by == holder)
  }
}

spec fn gives_only_asked_roles(
  before: Incident,
  after: Incident,
  by: Name,
  change: Change,
) -> Bool {
  every role, holder in after.roles {
    before.roles.get(role) == holder
      or (holder == by and (change == :confirm(role) or change == :take_role(role)))
  }
}

spec fn Incident.is_free_to_act(self, name: Name) -> Bool {
  @responders.has(name) and not @handovers.has(name)
}
