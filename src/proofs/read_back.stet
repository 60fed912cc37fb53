// A proof about a whole read-back. The server never calls this code.
part of briefing

// Plays a newcomer who does as each prompt says, while nobody else acts. They give each item to
// whoever `wishes` names, or accept it if that isn't a responder.
pub fn follow_prompts(edit incident: Incident, newcomer: Name, wishes: Map<ItemId, Name>) {
  proved require incident.handovers.has(newcomer)

  // From any point in any handover, nothing is refused, and it ends with the role handed over.
  claim terminates
  claim succeeds
  claim incident.roles.get((old incident).handovers[newcomer].role) == newcomer

  loop {
    invariant incident.handovers.get(newcomer)?.role == (old incident).handovers[newcomer].role
    decreases (unread_count(incident, newcomer), undecided_count(incident, newcomer))

    handover = copy incident.handovers[newcomer]
    match next_step(incident, newcomer, handover) {
      :read_briefing => read_page(edit incident, newcomer)
      :decide(id) => {
        wish = wishes.get(id) else newcomer
        decide_item(
          edit incident,
          newcomer,
          id,
          if incident.responders.has(wish) { wish } else { newcomer },
        )
      }
      :confirm => {
        _ = incident.apply(newcomer, :confirm(handover.role))
        return
      }
    }
  }
}

fn read_page(edit incident: Incident, reader: Name) {
  claim succeeds and identical(incident.handovers, old incident.handovers)
  claim unread_count(incident, reader) <= max(unread_count(old incident, reader) - page_size, 0)

  through = next_page(incident, reader).through
  incident.acknowledge(reader, through)
  proof unread_after_page(old incident, incident, reader, incident.items.entry_list(), through)
}

fn decide_item(edit incident: Incident, newcomer: Name, id: ItemId, owner: Name) {
  proved require incident.can_decide(newcomer, id, owner)
  proved require not incident.is_decided(incident.handovers[newcomer], id)
  claim succeeds
    and incident.handovers.get(newcomer)?.role == (old incident).handovers[newcomer].role
  claim unread_count(incident, newcomer) == unread_count(old incident, newcomer)
  claim undecided_count(incident, newcomer) < undecided_count(old incident, newcomer)

  _ = incident.apply(newcomer, :decide(id, owner))
}

spec fn undecided_count(incident: Incident, newcomer: Name) -> Int {
  handover = incident.handovers.get(newcomer) else return 0
  incident.items.count((id, _) => not incident.is_decided(handover, id))
}
