// One incident, and the rules for changing it. Other modules can't write its fields.
import server/store
import ./words { Name, Note }

pub const commander: Name = "commander"

pub type Incident {
  pub readonly title: Note,
  pub readonly roles: Map<Name, Name>,  // Each role's holder.
}
  // Somebody is always in command.
  claim @roles.has(commander)

pub Incident is store.Row

pub fn Incident.new(title: Note, opener: Name) -> Incident {
  Incident { title, roles: Map.of_pairs([(commander, opener)]) }
}
