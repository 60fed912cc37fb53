# Notes

## Rules that must always hold
1. **Owners.** Every open action and temporary fix has exactly one owner, who is still on the
   incident.
2. **Handovers.** Nobody gets a role by handover until they've read their briefing, and accepted or
   reassigned each open item. It then happens whole. If it's cut off, the role and its items stay
   with the person who had them.
3. **Retractions.** If a finding that I've read is retracted, I'm shown it again, until I say that
   I've read that.
4. **Doubt.** Open work that rests on a retracted finding is marked as in doubt wherever it's
   listed, and in each entry that gives it to somebody. That lasts until somebody ends the work or
   gives a reason for unlinking it, and comes back if the work is reopened. No fix is adopted while
   it's in doubt.
5. **Closing.** An incident can't close while a temporary fix has neither been removed nor adopted,
   and a closed one can't gain such a fix.
6. **The record.** Whatever the console has confirmed stays in the record, and the record is never
   rewritten. When the console says "nothing changed", nothing did.
7. **Hearing.** While I'm signed in, my console is told at once of every entry on its own incident.
   Wherever it is, even if it has joined none, it gets a notice when somebody else does one of these
   on another incident that I'm on at that moment, and for nothing else:
   - retracts a finding;
   - gives me an item, by `action`, `assign`, `reopen` or `confirm`;
   - ends or takes an item of mine, by `done`, `drop`, `remove`, `adopt` or `assign`;
   - links an item of mine to a retracted finding;
   - starts, confirms or cancels a handover in which I'm the newcomer or the outgoing person.

   I hear of each once and in its incident's order, however slowly I read and whatever I've half
   typed. But joining an incident stands in for its notices that haven't been sent yet. Hearing of
   something never counts as having read it.
8. **Notes and reasons.** Numbers alone never count as a note or a reason.
9. **A full server.** People can still sign in and read the incidents that they're on, and each
   reply and prompt is sent whole.

## Other rules

### People and roles
- Responders trust each other. Anyone with a token can open, join and read any incident. Anyone on
  one can change any of its items, start a takeover or cancel a handover.
- Whoever opens an incident is its commander. Only the commander can close it, and command can be
  handed over but not released. Any other role exists while somebody holds it.
- An item or a role can be given only to somebody who has joined, and nobody can leave while they
  hold either. Losing a connection isn't leaving.
- Somebody who is given an item isn't asked first.

### Handovers
- A handover covers every open action and temporary fix that the outgoing person owns, even if they
  keep another role. The newcomer is shown other people's open items too.
- A person can be in one handover at a time on each incident. A handover never expires, and
  canceling it discards its decisions.
- In a read-back, the newcomer can look at anything, but can change that incident only by deciding,
  confirming or canceling. Everyone else carries on, and the read-back takes in what they do.
- A read-back can be open on several consoles. What its newcomer does on one moves the prompt on
  all of them.
- A decision can be changed until the handover is confirmed. It doesn't count while the person that
  it names is off the incident. It outlasts its item's being ended and reopened, though the newcomer
  has to read that item again.

### Reading and hearing
- A briefing shows each unread item once, as it stands now.
- Until a retraction is acknowledged, it's counted at each sign-in and shown at each `join`, even to
  somebody who had left.
- Sign-in and `incidents` say how many of a person's items are in doubt, if any are.
- A console gets no notice of what happened before it signed in. A notice doesn't move the console,
  start a read-back or repeat a prompt.

### Items
- `finding`, `action` and `fix` make a new item each time, even when repeated after a lost reply.
- To adopt a fix is to keep it for good, under the adopter's name. Accepting it in a handover
  doesn't.
- A retraction's entry names the lowest ten of the open items that rest on the finding, and counts
  the rest, including any that were in doubt already.
- An ended item's links aren't shown, and a retraction neither names it nor makes it unread.
- An entry's marks of doubt, and the RETRACTED in a link's entry, say how things stood when the
  entry was made.
- An item can be linked to a finding that's already retracted.
- Neither doubt nor an open action stops an incident from closing, and doubt doesn't stop a confirm.
- A closed incident can't be reopened, and takes no new findings, actions or fixes. Other commands
  still work there, including retractions, links, drops and handovers.

### Refusals and limits
- `link` is refused with the first that applies of `not_open`, `not_a_finding`, `already_linked` and
  `too_many_links`, and `unlink` with `not_open` and then `not_linked`.
- `reopen` is refused with the first that applies of `not_ended`, `too_old` and `closed`.
- A note or reason that's only numbers gets `bad_arguments`, ahead of other refusals. A title or a
  new item's text may be only numbers.
- A name is 1 to 32 of a-z, 0-9, dot, dash and underscore, and may be typed in either case. Text is
  at most 1,000 bytes.
- A line of over 4,096 bytes gets one `too_long` when it ends.
- An incident has at most 100 roles and 5,000 items. Those include finished items, and an incident
  that has that many can't record a fix either.
- A change that may have been saved gets `maybe_saved`. Any other failure to save gets `not_saved`,
  unless the server is full.
- An `ack` and a first `join` are changes, so a full server can refuse them. Somebody whose `join`
  is refused can list the incidents, but can't look inside that one.
- A change takes about as long with 10,000 other incidents as with none.
- A wrong token, or any other line before `login`, closes the connection. Once signed in, a console
  may stay silent for any length of time, but it's closed if its output is stuck for a minute.
