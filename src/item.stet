// The things that responders keep track of. An item's text stays in the record, so that an incident
// is small enough to be saved whole at each change.
import ./change { EntryNumber, ItemId }
import ./words { Name }

pub table Status | label: Str          | is_open: Bool {
  finding        | "finding"           | false
  retracted      | "RETRACTED finding" | false
  open_action    | "open action"       | true
  done_action    | "done action"       | false
  dropped_action | "dropped action"    | false
  temporary_fix  | "temporary fix"     | true
  removed_fix    | "removed fix"       | false
  adopted_fix    | "adopted fix"       | false
}

// Returns what an ended action or fix becomes when it's reopened, and none for any other item.
pub table reopened(status: Status) -> Status? {
  :done_action or :dropped_action => :open_action
  :removed_fix or :adopted_fix    => :temporary_fix
  else                            => none
}

// What an action or a fix had when it ended. If it's reopened, it gets back these links, and this
// owner too if they're on the incident then.
pub data Ending { owner: Name, rests_on: List<ItemId> }

pub data Item {
  status: Status,
  owner: Name?,
  changed: EntryNumber,  // The entry that changed it last.
  changed_by: Name?,  // It's none if a retraction put it in doubt, since that's news to everyone.
  rests_on: List<ItemId> = [],  // The findings that an open item is linked to.
  ending: Ending? = none,  // Every ended item has one, unless it ended before there was a `reopen`.
} where status.is_open == (owner is not none) and (status.is_open or rests_on.is_empty())
