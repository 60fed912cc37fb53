// The changes that a responder can make to an incident, and how the record keeps them.
import ./words { FreeText, Name }

// An entry's place in its incident's record, counting from 1.
pub type EntryNumber = Size

// An item is known by the number of the entry that recorded it.
pub type ItemId = EntryNumber

pub type Change =
  | open(title: FreeText)
  | close
  | join
  | leave
  | take_role(role: Name)
  | release_role(role: Name)
  | add_finding(text: FreeText)
  | retract(item: ItemId, reason: FreeText)
  | add_action(owner: Name, text: FreeText)
  | add_fix(text: FreeText)
  | assign(item: ItemId, owner: Name)
  | link(item: ItemId, finding: ItemId)
  | unlink(item: ItemId, finding: ItemId, reason: FreeText)
  | finish_action(item: ItemId, note: FreeText?)
  | drop_action(item: ItemId, reason: FreeText)
  | remove_fix(item: ItemId, note: FreeText?)
  | adopt_fix(item: ItemId, note: FreeText)
  | reopen(item: ItemId, reason: FreeText)
  | offer(role: Name, newcomer: Name)
  | take_over(role: Name)  // The newcomer starts it, as when the holder can't be reached.
  | decide(item: ItemId, owner: Name)  // The newcomer accepts an item by naming themselves.
  | confirm(role: Name)
  | cancel(role: Name)

pub data Handover {
  role: Name,
  from: Name,
  owners: Map<ItemId, Name> = Map(),  // The newcomer's choice of owner for each item.
}

// What a change did, beyond what it says itself. Each list has the lowest item first.
pub data Effects {
  completed: Handover? = none,        // What changed hands, if the change confirmed a handover.
  doubted: List<ItemId> = [],         // What rested on the finding, if the change was a retraction.
  reopened_for: Name? = none,         // Who got the item, if the change reopened one.
  given_in_doubt: List<ItemId> = [],  // Those that it gave to somebody while they were in doubt.
}

// The last four fields are the change's `Effects`, which are saved one by one.
pub data Entry {
  at: Moment,
  by: Name,
  change: Change,
  completed: Handover? = none,
  doubted: List<ItemId> = [],
  reopened_for: Name? = none,
  given_in_doubt: List<ItemId> = [],
}
