// A proof about what can happen between a page and its acknowledgment. The server never calls this
// code.
part of briefing

pub type Event = change(by: Name, change: Change) | acknowledge(reader: Name, through: EntryNumber)

// A reader is shown a page, anybody does anything, and then the reader acknowledges some or all of
// that page. Whatever that marks as read was on the page, just as it stands now. So a finding that
// was retracted meanwhile stays unread.
pub fn late_ack_hides_nothing(
  edit incident: Incident,
  reader: Name,
  meanwhile: [Event],
  through: EntryNumber,
) -> ProofOnly<Bool> {
  claim succeeds and result

  spec shown = incident
  page = next_page(incident, reader)
  if through > page.through { return proof_only(true) }  // The console refuses it.

  for event in meanwhile {
    invariant incident.latest >= shown.latest
    invariant incident.read_through(reader) >= shown.read_through(reader)
    invariant every id, item in incident.items {
      shown.items.get(id) == item or item.changed > shown.latest
    }

    match event {
      :change(by, change) => _ = incident.apply(by, change) catch _ { Effects {} }
      :acknowledge(other, last) => incident.acknowledge(other, last) catch _ {}
    }
  }

  spec before = incident
  incident.acknowledge(reader, through)
  proof_only(
    every id,
    item in incident.items {
      if before.is_unread(reader, item) and not incident.is_unread(reader, item) {
        page.items.has(id) and shown.items.get(id) == item
      }
    },
  )
}
