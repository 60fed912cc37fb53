// Puts the state into words. Each function returns lines without their endings.
import ./change { EntryNumber }
import ./incident { commander, Incident }
import ./state { State }
import ./words { Name }

pub fn incidents(state: State) -> List<Text> {
  var lines = List<Text>()
  for row in state.incidents.all() {
    incident = row.value()
    lines.push("{row.key()} (commander {incident.roles[commander]}): {incident.title}")
  }

  lines
}

// One incident, as it stood at one moment.
pub type View { state: Frozen<State>, pub readonly name: Name, pub readonly incident: Incident }

pub fn View.new(take state: Frozen<State>, name: Name) -> View {
  incident = state.incident(name)
  View { state, name, incident }
}

pub fn View.status(self) -> List<Text> {
  var lines: List<Text> = [
    "{@name}: {@incident.title}",
    "responders: {@incident.responders.keys().sorted().join(", ")}",
  ]
  for role in @incident.roles.keys().sorted() { lines.push("role {role}: {@incident.roles[role]}") }

  lines
}

// ## The record

pub fn View.entry(self, number: EntryNumber) -> Text {
  at = @state.entry(@name, number).at
  "#{number} {Moment.from_seconds(at.seconds())} {@event(number)}"
}

// Says who did what in an entry.
pub fn View.event(self, number: EntryNumber) -> Text {
  entry = @state.entry(@name, number)
  deed: Text = match entry.change {
    :open(title) => "opened {@name} as commander: {title}"
    :join => "joined"
    :leave => "left"
    :take_role(role) => "took role {role}"
    :release_role(role) => "released role {role}"
  }

  "{entry.by} {deed}"
}
