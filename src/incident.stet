// One incident, and the rules for changing it. Other modules can't write its fields.
import server/store
import ./change { Change, EntryNumber }
import ./rejection { Rejection }
import ./words { Name, Note }

pub const commander: Name = "commander"
pub const max_roles = 100

pub type Incident {
  pub readonly title: Note,
  pub readonly latest: EntryNumber = 1,  // Each change adds one entry to the record.
  pub readonly responders: Set<Name>,    // Those who have joined, and haven't left.
  pub readonly roles: Map<Name, Name>,   // Each role's holder.
}
  // Somebody is always in command, and nobody who has left holds a role.
  claim @roles.has(commander)
  claim every _, holder in @roles { @responders.has(holder) }

pub Incident is store.Row

pub fn Incident.new(title: Note, opener: Name) -> Incident {
  Incident { title, responders: Set.of([opener]), roles: Map.of_pairs([(commander, opener)]) }
}

pub fn Incident.apply(edit self, by: Name, change: Change) {
  // A change that's refused changes nothing.
  claim if fails { identical(self, old self) }
  claim if succeeds { @latest == old @latest + 1 }

  if change is not :join { @check_joined(by) }
  match change {
    :open(_) => fail Rejection.incident_exists
    :join => @join(by)
    :leave => @leave(by)
    :take_role(role) => @take_role(by, role)
    :release_role(role) => @release_role(by, role)
  }

  @latest += 1
}

// ## Responders and roles

fn Incident.check_joined(self, name: Name) {
  if not @responders.has(name) { fail Rejection.not_joined }
}

fn Incident.join(edit self, by: Name) {
  if @responders.has(by) { fail Rejection.already_joined }
  @responders.add(by)
}

fn Incident.leave(edit self, by: Name) {
  if @roles.any((_, holder) => holder == by) { fail Rejection.holds_role }
  @responders.swap_remove(by)
}

fn Incident.take_role(edit self, by: Name, role: Name) {
  proved require @responders.has(by)

  if @roles.has(role) { fail Rejection.role_held }
  if @roles.size >= max_roles { fail Rejection.too_many_roles }
  @roles[role] = by
}

fn Incident.release_role(edit self, by: Name, role: Name) {
  if @roles.get(role) != by { fail Rejection.not_holder }
  if role == commander { fail Rejection.needs_commander }
  @roles.swap_remove(role)
}
