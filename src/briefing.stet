// Chooses what to show a responder next: the items that they haven't read, and in a read-back, the
// ones that they have yet to decide.
part proofs/late_ack, proofs/pages, proofs/read_back

import ./change { Change, Effects, EntryNumber, Handover, ItemId }
import ./incident { Incident }
import ./item { Item }
import ./words { Name }

const page_size = 25

pub data Briefing {
  items: List<ItemId>,
  through: EntryNumber,  // What to acknowledge, once these have been read.
  unread: Size,          // How many there are, on this page and those after it.
}

pub fn Briefing.instruction(self) -> Text {
  if @items.is_empty() { return "nothing unread" }
  "{@items.size} of {@unread} unread; once you've read this: ack {@through}"
}

// The oldest changes come first. A handover or a retraction changes many items in one entry, and a
// page runs long rather than split them.
pub fn next_page(incident: Incident, reader: Name) -> Briefing {
  // The page has exactly the items that acknowledging it would mark as read.
  claim every id, item in incident.items {
    result.items.has(id) == (incident.is_unread(reader, item) and item.changed <= result.through)
  }

  claim every id in result.items { incident.items.has(id) }
  claim result.items.size == unread_count_through(incident, reader, result.through)
  claim result.through <= incident.latest

  // It counts all that's unread, and is full unless there's less than a page of that. Only its last
  // entry can make it run long.
  claim result.unread == unread_count(incident, reader)
  claim result.items.size >= min(result.unread, 25)
  claim unread_count_through(incident, reader, result.through - 1) < 25

  changes = unread_changes(incident, reader)
  through = end_of_page(changes) else incident.latest
  Briefing { items: unread_items(incident, reader, through), through, unread: changes.size }
}

// Returns the entry that last changed each unread item.
fn unread_changes(incident: Incident, reader: Name) -> List<EntryNumber> {
  claim result.size == unread_count(incident, reader)
  claim every number in result { number <= incident.latest }
  claim every last: Int {
    result.count(number => number <= last) == unread_count_through(incident, reader, last)
  } by {
    changes_count(incident, reader, incident.items.entry_list(), last)
  }

  changes = incident.items.filter_map((_, item) => unread_change(incident, reader, item))
  prove changes
    == incident.items.entry_list().filter_map(entry => unread_change(incident, reader, entry.value))
  changes
}

fn unread_change(incident: Incident, reader: Name, item: Item) -> EntryNumber? {
  if incident.is_unread(reader, item) { item.changed } else { none }
}

fn unread_items(incident: Incident, reader: Name, through: EntryNumber) -> List<ItemId> {
  claim result.size == unread_count_through(incident, reader, through)
  claim every id in result { incident.items.has(id) }
  claim every id, item in incident.items {
    result.has(id) == (incident.is_unread(reader, item) and item.changed <= through)
  }

  incident.items_where(item => incident.is_unread(reader, item) and item.changed <= through)
}

// Returns the entry at which a page is full, or none if there's too little to fill one.
fn end_of_page(changes: [EntryNumber]) -> EntryNumber? {
  claim (result is none) == (changes.size < page_size)
  claim if result is some(last) {
    changes.has(last)
      and changes.count(number => number <= last - 1) < page_size
      and changes.count(number => number <= last) >= page_size
  }

  ordered = changes.sorted()
  proof counts_around(ordered, page_size - 1)
  ordered.get(page_size - 1)
}

pub spec fn unread_count(incident: Incident, reader: Name) -> Int {
  incident.items.count((_, item) => incident.is_unread(reader, item))
}

spec fn unread_count_through(incident: Incident, reader: Name, last: Int) -> Int {
  incident.items.count((_, item) => incident.is_unread(reader, item) and item.changed <= last)
}

pub type Step = read_briefing | decide(ItemId) | confirm

// The briefing comes first, and comes back whenever there's news, since that may change a decision.
pub fn next_step(incident: Incident, newcomer: Name, handover: Handover) -> Step {
  proved require identical(incident.handovers.get(newcomer), some(handover))
  claim (result is :read_briefing) == (unread_count(incident, newcomer) > 0)

  // It asks only about an item that still needs an owner, and any responder is a valid answer.
  claim if result is :decide(id) {
    not incident.is_decided(handover, id)
      and every owner in incident.responders { incident.can_decide(newcomer, id, owner) }
  }

  // It offers a confirm exactly when one would work, so it can't pass over an open item.
  claim (result is :confirm) == incident.is_ready(newcomer, handover.role)

  if incident.items.any((_, item) => incident.is_unread(newcomer, item)) { return :read_briefing }
  :decide(incident.undecided(handover).first() else return :confirm)
}

// What a confirm would do with an open item. A handover leaves other people's items alone.
pub type Fate = going_to(Name) | staying_with(Name)

// It's for a read-back's last step, when each item is decided. Returns none unless the item is
// open.
pub fn fate(incident: Incident, newcomer: Name, id: ItemId) -> Fate? {
  owner = try incident.items.get(id)?.owner
  handover = incident.handovers[newcomer]
  if owner == handover.from { :going_to(handover.owners[id]) } else { :staying_with(owner) }
}
