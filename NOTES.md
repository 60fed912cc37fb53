# Notes

## Open questions about the spec
- **Which items does a handover cover?** Every open action and temporary fix that the outgoing
  person owns, even if they keep another role. Other people's open items are shown to the newcomer,
  but stay with their owners.
- **What counts as read?** Only what a person has acknowledged, or wrote themselves. Sending a line
  doesn't count, since the connection may have been cut before it arrived.
- **What does it mean to adopt a fix?** To keep it for good, under the adopter's name. Accepting a
  fix in a handover doesn't adopt it.
- **Do open actions stop an incident from closing?** No, the spec names only temporary fixes. They
  stay open as follow-ups, and keep their owners.

## Rules that must always hold
1. Every open action and temporary fix has exactly one owner, who is still on the incident.
2. A handover happens whole or not at all. If it's cut off, the role and its items stay with the
   person who had them.
3. Nobody gets a role by handover until they've read their briefing, and accepted or reassigned
   each open item.
4. If a finding that I've read is retracted, I'm shown it again, until I say that I've read that.
5. An incident can't close while a temporary fix has neither been removed nor adopted.
6. Whatever the console has confirmed stays in the record, and the record is never rewritten.
