// Who has read what.
part of incident

pub fn Incident.was_ever_on(self, name: Name) -> Bool { @acknowledged.has(name) }

// Returns everyone who was ever on the incident.
pub fn Incident.readers(self) -> List<Name> { @acknowledged.keys() }

pub fn Incident.read_through(self, reader: Name) -> EntryNumber { @acknowledged.get(reader) else 0 }

// Any change to an item makes it unread again, for everyone but the person who made the change. A
// retraction that puts it in doubt makes no such exception.
pub fn Incident.is_unread(self, reader: Name, item: Item) -> Bool {
  item.changed > @read_through(reader) and item.changed_by != reader
}

pub fn Incident.acknowledge(edit self, reader: Name, through: EntryNumber) {
  // It affects one reader, and only the items that were last changed by that entry or before it.
  claim identical(self, Incident { ..old self, acknowledged: @acknowledged })
  claim every other: Name, item: Item {
    if (old self).is_unread(other, item) and (other != reader or item.changed > through) {
      @is_unread(other, item)
    }
  }

  claim every other: Name {
    @read_through(other)
      == if succeeds and other == reader {
        max(through, (old self).read_through(reader))
      } else {
        (old self).read_through(other)
      }
  }

  // It's refused only for an entry that doesn't exist yet, and otherwise those items are now read.
  claim succeeds == (through <= @latest)
  claim if succeeds {
    every item: Item { item.changed > through or not @is_unread(reader, item) }
  }

  if through > @latest { fail Rejection.not_shown }
  @acknowledged[reader] = max(through, @read_through(reader))
}
