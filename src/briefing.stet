// Chooses what to show a responder next: the items that they haven't read, and in a read-back, the
// ones that they have yet to decide.
import ./change { EntryNumber, Handover, ItemId }
import ./incident { Incident }
import ./words { Name }

const page_size = 25

pub data Briefing {
  items: List<ItemId>,
  through: EntryNumber,  // What to acknowledge, once these have been read.
  unread: Size,          // How many there are, on this page and those after it.
}

pub fn Briefing.instruction(self) -> Text {
  if @items.is_empty() { return "nothing unread" }
  "{@items.size} of {@unread} unread; once you've read this: ack {@through}"
}

// The oldest changes come first. A handover changes many items in one entry, and a page runs long
// rather than split them.
pub fn next_page(incident: Incident, reader: Name) -> Briefing {
  // The page has exactly the items that acknowledging it would mark as read.
  claim every id, item in incident.items {
    result.items.has(id) == (incident.is_unread(reader, item) and item.changed <= result.through)
  }

  changes = incident.items.filter_map((_, item) => if incident.is_unread(reader, item) {
    item.changed
  } else {
    none
  })

  through = changes.sorted().get(page_size - 1) else incident.latest
  items = incident.items_where(item => incident.is_unread(reader, item) and item.changed <= through)
  Briefing { items, through, unread: changes.size }
}

pub type Step = read_briefing | decide(ItemId) | confirm

// The briefing comes first, and comes back whenever there's news, since that may change a decision.
pub fn next_step(incident: Incident, newcomer: Name, handover: Handover) -> Step {
  if incident.items.any((_, item) => incident.is_unread(newcomer, item)) { return :read_briefing }
  :decide(incident.undecided(handover).first() else return :confirm)
}
