// Puts the state into words. Each function returns lines without their endings.
import ./incident { commander }
import ./state { State }

pub fn incidents(state: State) -> List<Text> {
  var lines = List<Text>()
  for row in state.incidents.all() {
    incident = row.value()
    lines.push("{row.key()} (commander {incident.roles[commander]}): {incident.title}")
  }

  lines
}
