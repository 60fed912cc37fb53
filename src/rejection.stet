// Why a command was refused. The client gets "error", its code and its message.
pub table Rejection | message: Str {
  unknown_command   | "there's no such command; try help"
  bad_arguments     | "that command takes other arguments; try help"
  only_numbers      | "that command takes one item at a time, and a note or reason needs words"
  bad_name          | "a name is 1 to 32 of a-z, 0-9, dot, dash and underscore"
  bad_text          | "text is 1 to 1,000 bytes of UTF-8, with no control characters"
  incident_exists   | "an incident already has that name"
  no_incident       | "there's no such incident"
  not_joined        | "join an incident first"
  already_joined    | "you're on this incident already"
  holds_role        | "hand over or release your roles first"
  role_held         | "somebody holds that role; ask for a handover, or use takeover"
  not_holder        | "you don't hold that role"
  needs_commander   | "command can only be handed over"
  too_many_roles    | "an incident has at most 100 roles"
  not_a_responder   | "that person isn't on this incident"
  owns_items        | "hand over or assign your open items first"
  not_open          | "that isn't an open action or a temporary fix"
  not_an_action     | "that isn't an open action"
  not_a_fix         | "that isn't a temporary fix"
  already_owner     | "that person owns it already"
  too_many_items    | "an incident has at most 5,000 items"
  not_commander     | "only the commander can close an incident"
  fixes_remain      | "remove or adopt each temporary fix first"
  closed            | "the incident is closed"
  not_a_finding     | "that isn't a finding that still stands"
  already_linked    | "that item rests on that finding already"
  too_many_links    | "an item rests on at most five findings"
  not_linked        | "that item doesn't rest on that finding"
  in_doubt          | "that rests on a retracted finding; unlink it with a reason, remove a fix, or end an action with drop or with done and a note"
  not_ended         | "that isn't an action or a fix that has ended"
  too_old           | "that was ended before items could be reopened"
  not_shown         | "this console hasn't shown you that much; try brief"
  already_holder    | "you hold that role already"
  in_handover       | "another handover has to be confirmed or canceled first"
  in_read_back      | "confirm or cancel your read-back first"
  no_handover       | "there's no such handover"
  not_in_handover   | "that isn't one of this handover's open items"
  unread            | "read and acknowledge your briefing first"
  undecided         | "accept or reassign each open item first"
  role_vacant       | "nobody holds that role, so just take it"
}

// Clients know `only_numbers` as `bad_arguments`. It's a case of its own just so that its message
// can say what was wrong.
pub fn Rejection.code(self) -> Str {
  if self is :only_numbers { Rejection.bad_arguments.name } else { @name }
}
