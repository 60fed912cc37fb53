// The things that responders keep track of. An item's text stays in the record, so that an incident
// is small enough to be saved whole at each change.
import ./change { EntryNumber, ItemId }
import ./words { Name }

pub table Status | label: Str          | is_open: Bool {
  finding        | "finding"           | false
  retracted      | "RETRACTED finding" | false
  open_action    | "open action"       | true
  done_action    | "done action"       | false
  dropped_action | "dropped action"    | false
  temporary_fix  | "temporary fix"     | true
  removed_fix    | "removed fix"       | false
  adopted_fix    | "adopted fix"       | false
}

pub data Item {
  status: Status,
  owner: Name?,
  changed: EntryNumber,  // The entry that changed it last.
  changed_by: Name?,  // It's none if a retraction put it in doubt, since that's news to everyone.
  rests_on: List<ItemId> = [],  // The findings that an open item is linked to.
} where status.is_open == (owner is not none) and (status.is_open or rests_on.is_empty())
