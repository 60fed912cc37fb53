// Who has read what.
part of incident

pub fn Incident.was_ever_on(self, name: Name) -> Bool { @acknowledged.has(name) }

// Returns everyone who was ever on the incident.
pub fn Incident.readers(self) -> List<Name> { @acknowledged.keys() }

pub fn Incident.read_through(self, reader: Name) -> EntryNumber { @acknowledged.get(reader) else 0 }

// Any change to an item makes it unread again, for everyone but the person who made the change. A
// retraction that puts it in doubt makes no such exception.
pub fn Incident.is_unread(self, reader: Name, item: Item) -> Bool {
  item.changed > @read_through(reader) and item.changed_by != reader
}

pub fn Incident.acknowledge(edit self, reader: Name, through: EntryNumber) {
  // It affects one reader, and only the items that were last changed by that entry or before it.
  claim identical(self, Incident { ..old self, acknowledged: @acknowledged })
  claim every other: Name, item: Item {
    if (old self).is_unread(other, item) and (other != reader or item.changed > through) {
      @is_unread(other, item)
    }
  }

  claim every other: Name {
    @read_through(other)
      == if succeeds and other == reader {
        max(through, (old self).read_through(reader))
      } else {
        (old self).read_through(other)
      }
  }

  // It's refused only for an entry that doesn't exist yet, and otherwise those items are now read.
  claim succeeds == (through <= @latest)
  claim if succeeds {
    every item: Item { item.changed > through or not @is_unread(reader, item) }
  }

  if through > @latest { fail Rejection.not_shown }
  @acknowledged[reader] = max(through, @read_through(reader))
}

// ## Terms for the claims

// A change acknowledges nothing, and forgets nobody who was ever on the incident.
spec fn keeps_acknowledgments(before: Incident, after: Incident) -> Bool {
  (every reader: Name { after.read_through(reader) == before.read_through(reader) })
    and every reader, _ in before.acknowledged { after.was_ever_on(reader) }
}

// Whatever is added or changed is unread for everyone else, so no briefing can leave it out. It
// also gets a number that no earlier page can have reached.
spec fn leaves_changes_unread(before: Incident, after: Incident, by: Name) -> Bool {
  every id, now in after.items {
    before.items.get(id) == now
      or (now.changed == after.latest
        and every reader: Name { reader == by or after.is_unread(reader, now) })
  }
}
