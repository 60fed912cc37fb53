# Notes

## Open questions about the spec
- **Should `join` stand in for news that my work has ended?** Joining an incident stands in for its
  notices that haven't been sent yet. So if my item is dropped or assigned just as I join, I get no
  line that says so. The status no longer lists it as mine, and `brief` has it as unread. The
  alternative is to send those notices before the status, so that rule 7 holds to the letter.

## Rules that must always hold
1. Every open action and temporary fix has exactly one owner, who is still on the incident.
2. A handover happens whole or not at all. If it's cut off, the role and its items stay with the
   person who had them.
3. Nobody gets a role by handover until they've read their briefing, and accepted or reassigned
   each open item.
4. If a finding that I've read is retracted, I'm shown it again, until I say that I've read that.
5. An incident can't close while a temporary fix has neither been removed nor adopted. Nor can a
   closed one gain such a fix: reopening a fix there gets `closed`.
6. Whatever the console has confirmed stays in the record, and the record is never rewritten.
7. While I'm signed in, I hear once of each retraction, each item given to me, each ending or taking
   of my work, each link from my item to a retracted finding and each start or end of my handovers
   that somebody else makes, on every incident that I'm on, wherever my console is.
8. Hearing of something never counts as having read it.
9. When the console says "nothing changed", nothing did.
10. Open work that rests on a retracted finding is marked as in doubt wherever it's listed, until
    somebody ends it or gives a reason for unlinking it.
11. No fix is adopted while it's in doubt.
12. Ending an item and reopening it never clears its doubt.
13. An entry that gives somebody an item in doubt says so.
14. Numbers alone never count as a note or a reason.
15. Nothing that I've half typed holds back my news.

## Other rules
- Responders trust each other. Anyone with a token can open, join and read any incident. Anyone on
  one can retract, assign, link, unlink, finish, drop, remove, adopt or reopen any item, start a
  takeover or cancel a handover. The record says who did.
- Whoever opens an incident is its commander. Only the commander can close it, and command can be
  handed over but not released. Any other role exists while somebody holds it.
- An item or a role can be given only to somebody who has joined, and nobody can leave while they
  hold either. Losing a connection isn't leaving.
- Somebody who is given an item by `action`, `assign`, `reassign` or `reopen` is told, but isn't
  asked.
- A handover covers every open action and temporary fix that the outgoing person owns, even if they
  keep another role. Other people's open items are shown to the newcomer, but stay with their
  owners.
- A person can be in one handover at a time on each incident. A handover never expires, and
  canceling it discards its decisions.
- In a read-back, the newcomer can look at anything, but can change that incident only by deciding,
  confirming or canceling. Everyone else carries on, and the read-back takes in what they do.
- A read-back can be open on several consoles. What its newcomer does on one moves the prompt on
  all of them.
- A decision can be changed until the handover is confirmed. It doesn't count while the person that
  it names is off the incident. It outlasts its item's being ended and reopened, though the newcomer
  has to read that item again.
- A person has read only what they've acknowledged, or wrote themselves. Whoever assigns, links,
  unlinks or reopens an item has read it, even if it's in doubt.
- A retraction makes each open item that rests on that finding unread for everyone, including
  whoever retracted it. Its entry names the lowest ten of them and counts the rest, including any
  that were in doubt already, and reads the same ever after.
- An open action or temporary fix can rest on five findings at once, standing or retracted. `link`
  is refused with the first that applies of `not_open`, `not_a_finding`, `already_linked` and
  `too_many_links`, and `unlink` with `not_open` and then `not_linked`.
- A link's entry says RETRACTED only if the finding was already retracted when it was linked.
- An item keeps its links through `assign`, handovers and restarts. While it's ended, they aren't
  shown, and a retraction neither names it nor makes it unread.
- `reopen` makes a done or dropped action an open action again, and a removed or adopted fix a
  temporary fix again, any number of times. It gets the owner and the links that it had when it last
  ended, so it's in doubt if any of those findings is retracted by now.
- If that owner isn't on the incident at that moment, the item goes to whoever reopens it. Somebody
  who has left and joined again still gets theirs back.
- `reopen` is refused with the first that applies of `not_ended`, `too_old` (it was ended before
  there was a `reopen`) and `closed` (a fix on a closed incident).
- An `assign`, `confirm` or `reopen` entry puts ` (IN DOUBT)` after each item that it gives, if that
  item is in doubt at that moment, and reads the same ever after. Entries from before there was a
  `reopen` have no such mark.
- `done` needs a note for an action in doubt. Doubt doesn't stop `drop`, `remove`, a confirm or a
  close, changes no owner and discards no read-back's decision.
- A note or reason that has nothing but the digits 0 to 9, `#`, commas and spaces gets
  `bad_arguments`, ahead of other refusals. Titles and the text of new items may be only numbers,
  and such notes that are already in the record stay.
- `drop` ends an open action that won't be carried out, and nothing else.
- Sign-in and `incidents` say how many of a person's items are in doubt, if any are.
- A briefing shows each unread item once, as it stands now, 25 to a page. A page runs longer rather
  than split the items of one handover or one retraction.
- Until a retraction is acknowledged, it's counted at each sign-in and shown at each `join`, even to
  somebody who had left.
- A console is told at once of every entry on its own incident. Of its person's other incidents,
  it's told just these, and only if somebody else made them: a retraction; an `action`, `assign`,
  `reopen` or `confirm` that gives them an item; a `done`, `drop`, `remove`, `adopt` or `assign` of
  an item that was theirs until then; a `link` of their item to a retracted finding; and the start,
  confirm or cancel of a handover in which they're the newcomer or the outgoing person. That
  includes a console that has joined none.
- Who is told of an entry on another incident depends on who was on it when the entry was made.
  Those made before a console signed in aren't replayed. The rest reach it in each incident's order,
  however slowly it reads, but joining an incident stands in for those of it not yet sent.
- Such a notice allows no `ack`, and doesn't move the console, start a read-back or repeat a prompt.
- A change takes about as long with 10,000 other incidents as with none.
- To adopt a fix is to keep it for good, under the adopter's name. Accepting it in a handover
  doesn't.
- Open actions don't stop an incident from closing. They stay open, and keep their owners.
- A closed incident can't be reopened, takes no new findings, actions or fixes, and lets no fix be
  reopened. Everything else still works there, including retractions, links, drops, handovers and
  reopening an action.
- A name is 1 to 32 of a-z, 0-9, dot, dash and underscore, and may be typed in either case. Text is
  at most 1,000 bytes, and a line 4,096. An incident has at most 5,000 items and 100 roles.
- A line that's too long gets one `too_long` when it ends, and no part of it runs as a command.
- The 5,000 include finished items, and an incident that has that many can't record a fix either.
- `finding`, `action` and `fix` make a new item each time, even when repeated after a lost reply.
- The record is kept forever, in memory.
- A change that's refused for lack of memory or disk gets `server_full`, one that may have been
  saved gets `maybe_saved`, and any other failure to save gets `not_saved`. On a full server, people
  can still sign in, and read the incidents that they're on, with any read-back's whole prompt.
  An `ack` is a change.
- A first `join` is a change, so a full server can refuse it. A newcomer can then list the
  incidents, but can't look inside one.
- The connection isn't encrypted.
- A wrong token, or any other line before `login`, closes the connection. Once signed in, a console
  may stay silent for any length of time, but it's closed if its output is stuck for a minute.
