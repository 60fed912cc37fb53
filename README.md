# Incident Command Handover
A long outage outlasts the people who first respond to it. This server gives them a shared console over TCP, and keeps track of who owns what.

Responders use it to record three kinds of item. A *finding* is something that they've learned, and they retract it if it proves wrong. An *action* is work that somebody has to do. A *temporary fix* has to be removed, or adopted for good, before the incident can close. When somebody hands over a role, the server briefs the newcomer on what they haven't seen, and walks them through each open item.

## Running it
    stet build
    ann=$(openssl rand -hex 16) bob=$(openssl rand -hex 16)
    echo "ann's token is $ann, and bob's is $bob"
    TOKENS="ann:$ann,bob:$bob" DATA=data tmp/main --listen 127.0.0.1:7400

TOKENS lists the responders, and DATA is the folder for the record. Each responder connects with any line client, such as `nc 127.0.0.1 7400`, and types `login` and their token. Nothing is encrypted, so reach the server through an SSH tunnel or a private network.

The whole record is kept forever, and stays in memory. An entry with the longest text takes about 1.5 KB. Until the next restart, it also takes about 70 bytes for each person who gets a notice of it. STET_MEMORY sets the limit, as in `STET_MEMORY=2G`. Give it at least 64M, or a full server may not have the room to list a large incident. Changes are refused with `error server_full` once about three quarters of the memory is in use, or when the disk is full.

## Reading the console
A reply is any number of indented lines, and then `ok …` or `error CODE: …`. Each change adds a numbered entry to the incident's record, and an item is known by the number of the entry that recorded it. If you get no reply, or `error maybe_saved`, look at `log` before you repeat a command.

Two other kinds of line can come at any time, even while you're typing.
- A line that begins with `*` is **news**. You get news of every entry on the incident that your console is on.
- A line that begins with `>` is part of a **prompt**, which leads you through a handover.

A **notice** is news from another incident that you're on. It has that incident's name first, as in `* db #5 …`, and `join db` takes you there. You get notices only of retractions, and of what concerns your own items and handovers. NOTES.md has the exact list.

## A handover
The examples on this page follow one another, starting from an empty data folder with ann and bob signed in. A line that isn't indented, and doesn't begin with `ok`, `error`, `*` or `>`, is one that they type. Your times will differ.

Ann opens an incident, which makes her its commander.

```text ann
open db Orders database is down
ok #1 ann opened db as commander: Orders database is down
```

Bob joins it.

```text bob
join db
  db (open): Orders database is down
  responders: ann, bob
  role commander: ann
ok joined db
```

Ann works for a while, and then offers command to bob.

```text ann
* #2 2027-01-07T02:01:00Z bob joined
finding Disk is full on db-1
ok #3 ann recorded a finding: Disk is full on db-1
action ann Fail over to db-2
ok #4 ann recorded an action for ann: Fail over to db-2
fix Order cache is switched off
ok #5 ann recorded a temporary fix: Order cache is switched off
retract 3 that was a staging host
ok #6 ann RETRACTED finding #3 (that was a staging host): Disk is full on db-1
handover commander bob
ok #7 ann began to hand over commander to bob
```

Bob gets each of those entries as news, but news never counts as read. His console then begins a *read-back*. It briefs him, and he says with `ack` that he has read the briefing. He then accepts or reassigns each of ann's open items, and confirms.

```text bob
* #3 2027-01-07T02:05:00Z ann recorded a finding: Disk is full on db-1
* #4 2027-01-07T02:06:00Z ann recorded an action for ann: Fail over to db-2
* #5 2027-01-07T02:10:00Z ann recorded a temporary fix: Order cache is switched off
* #6 2027-01-07T02:30:00Z ann RETRACTED finding #3 (that was a staging host): Disk is full on db-1
* #7 2027-01-07T06:00:00Z ann began to hand over commander to bob
> read-back of commander from ann
> #3 RETRACTED finding, by ann (that was a staging host): Disk is full on db-1
> #4 open action, owner ann: Fail over to db-2
> #5 temporary fix, owner ann: Order cache is switched off
> 3 of 3 unread; once you've read this: ack 7
ack 7
ok your read-back goes on
> read-back of commander from ann
> #4 open action, owner ann: Fail over to db-2
> 2 items left to decide: accept 4, or reassign 4 OWNER
accept 4
ok #8 bob will accept #4: Fail over to db-2
> read-back of commander from ann
> #5 temporary fix, owner ann: Order cache is switched off
> 1 item left to decide: accept 5, or reassign 5 OWNER
reassign 5 ann
ok #9 bob will reassign #5 to ann: Order cache is switched off
> read-back of commander from ann
> #4 open action, going to bob: Fail over to db-2
> #5 temporary fix, going to ann: Order cache is switched off
> nothing else is open: confirm commander, or cancel commander
confirm commander
ok #10 bob took over commander from ann: #4 to bob, #5 to ann
```

Ann sees how it went.

```text ann
* #8 2027-01-07T06:02:00Z bob will accept #4: Fail over to db-2
* #9 2027-01-07T06:03:00Z bob will reassign #5 to ann: Order cache is switched off
* #10 2027-01-07T06:04:00Z bob took over commander from ann: #4 to bob, #5 to ann
```

Nothing changes hands before `confirm`. If bob is cut off, or the server restarts, ann keeps everything, and his next `join db` goes on from where he was.

## Doubt
An open action or temporary fix can rest on up to five findings. While any of them is retracted, the item is *in doubt*. Here bob links his action to a finding that turns out to be wrong.

```text bob
finding db-2 is up to date
ok #11 bob recorded a finding: db-2 is up to date
link 4 11
ok #12 bob linked #4 to finding #11: Fail over to db-2
retract 11 that was an old graph
ok #13 bob RETRACTED finding #11 (that was an old graph), putting #4 in doubt: db-2 is up to date
brief
  #4 open action IN DOUBT, owner bob (rests on #11 RETRACTED): Fail over to db-2
ok 1 of 1 unread; once you've read this: ack 13
```

A fix in doubt can't be adopted, and an action in doubt can be done only with a note. You can still `drop` the action or `remove` the fix. If the work is right after all, `unlink` it and say why.

## Reopening
`reopen` brings back an action or a fix that was ended by mistake, as often as you need. The item rests on the same findings as before, so it's in doubt if any of them is retracted by now. Any entry that gives somebody an item in doubt says so.

```text bob
drop 4 not needed
ok #14 bob dropped action #4 (not needed): Fail over to db-2
reopen 4 wrong number
ok #15 bob reopened action #4 (IN DOUBT) for bob (wrong number): Fail over to db-2
```

The item goes to whoever owned it when it ended, even if they've left and joined again since. If that person isn't on the incident now, it goes to whoever reopens it. On a closed incident, an action can be reopened, but a fix gets `closed`. Anything that was ended before the server had this command gets `too_old`.

## Commands
| To | Type |
|-|-|
| Find an incident | `incidents`, `open INCIDENT TITLE`, `join INCIDENT` |
| Look | `status`, `findings`, `log [AFTER]` |
| Catch up | `brief`, and then the `ack N` that it gives |
| Record | `finding TEXT`, `action OWNER TEXT`, `fix TEXT` |
| Change an item | `retract N REASON`, `assign N OWNER`, `done N [NOTE]`, `drop N REASON`, `remove N [NOTE]`, `adopt N NOTE`, `reopen N REASON` |
| Say what an action or a fix rests on | `link N FINDING`, `unlink N FINDING REASON` |
| Hold a role | `take ROLE`, `release ROLE` |
| Start a handover | `handover ROLE NEWCOMER`, or `takeover ROLE` if its holder can't be reached |
| Read back | `accept N`, `reassign N OWNER`, `confirm ROLE`, `cancel ROLE` |
| Finish | `close`, `leave`, `quit` |

`help` explains each command. `done` and `drop` end an action, while `remove` and `adopt` end a fix.

Each command takes one item at a time. A note or reason that's only digits, `#`, commas and spaces is refused, so `done 6 10` changes nothing. Anything else is a note, so `done 6 and 10` finishes only #6.

## What's proved
`stet prove` checks these for every input. The proofs are about calls that return, so they don't rule out a panic.

### An incident's rules
These hold whatever commands are given. Where the rules accept a change or an `ack`, a full server or a failing disk can still refuse it.

**Owners**
- Every open action and temporary fix has exactly one owner, who is on the incident.
- No item is lost. Its status, owner and links change only when a command names it or a handover is confirmed.
- Each command ends only its own kind of item, so an action has an owner until it's done or dropped.
- A refused change leaves the incident as it was.

**Handovers**
- A handover can be confirmed exactly when the newcomer has nothing unread, and has chosen a current responder for each of the outgoing person's open items.
- The role and those items then move together, as chosen. Nobody else's items move.
- Only `confirm` or `cancel` ends a handover, and only its newcomer can change its decisions.
- A read-back's next step is the briefing while anything is unread, and then an item that still needs an owner. It's a confirm exactly when one would work.
- From any point, a newcomer who follows those steps ends up with the role, if nobody else acts meanwhile.

**Briefings and retractions**

An item counts as read once you've acknowledged its last change, or if you made that change yourself. The exception is a retraction that puts it in doubt, which you have to acknowledge even if you made it.
- A page has exactly the items that acknowledging it would mark as read, and its count of unread items is right.
- A page has at least 25 items, or all that are unread. It runs longer only to keep together the items that one entry changed.
- A retracted finding is unread for each other person until that person acknowledges it.
- Acknowledging a page marks only items that were on it and haven't changed since. So a retraction that comes after the page stays unread.

**Doubt**
- An open item that rests on a retracted finding is in doubt, until it ends or that link is taken away with a reason.
- Meanwhile it can't be adopted, and can be done only with a note. It can be dropped or removed.
- An open item's links change only by `link` and `unlink`, one at a time.
- A retraction makes each open item that rests on the finding unread for everyone. It changes no owner or decision.
- When an item is given to somebody, the saved entry marks it exactly when it's in doubt.

**Reopening**
- An ended action or fix doesn't change until it's reopened, and then it gets back its links. So ending and reopening it never clears its doubt.
- It goes to its last owner if they're on the incident, and otherwise to whoever reopens it.
- Any responder who isn't in a read-back can reopen it, unless it's a fix on a closed incident, or it ended before there was a `reopen`.

**Notices**
- A responder is chosen for a notice of each retraction, and of each change that gives them an item, or ends or takes an item of theirs.
- They're also chosen when an item of theirs is linked to a retracted finding, and when a handover of theirs begins or ends.
- Whoever made the change is never chosen.

**Closing**
- A closed incident has no temporary fix.
- A fix stops being temporary only by being removed or adopted.

### Between a console and the saved data
These hold provided that the library's store and its check of a token are right.
- A session begins only after a valid token, under its owner's name, and keeps that name. The code that signs a client in can't read the saved data.
- No typed line is read as a change whose note or reason is only digits, `#`, commas and spaces.
- A session makes changes and acknowledgments only under its own name, and no other code makes any.
- A session acknowledges only on its current incident, and no further than it counts itself as having briefed.
- The saved state accepts a change exactly when the incident's rules do. It stores the result, and touches no other incident.
- The change gets one entry. That says who did what, which items a retraction put in doubt, who got a reopened item, and which items were given in doubt.

### The record
These four are also checked on every save, and nothing is saved if one is broken.
- A saved entry is never changed or removed.
- Each change to an incident adds an entry, unless it only changes who has read what.
- An entry is added only along with its incident's next change, and takes the next number.
- Only an acknowledgment changes how far anybody has acknowledged. It does so for one reader, and never backward. That it's the right reader is proved above, but isn't checked on a save.

## What's only tested
**What you type.** Apart from the rule about notes, the proofs stop at the console's text. So only tests show that a line becomes the right change, on the console's current incident, and that no part of a line that's too long is run.

**What you see.** Nothing that the console prints is proved. That includes the marks of doubt, which error a refusal gets, and how `log` words an entry. A finding's line there does gain a warning once it's retracted. Only tests show that each reply, page and prompt is printed whole and when it's due, even on a full server.

**What counts as shown.** Only tests show that a console counts as briefed just the pages that it has printed, and starts again when it moves or reconnects. The rule about retractions in NOTES.md rests on this.

**News.** Only tests show that nobody else is chosen for a notice, that news reaches each console once and in order, and that it allows no `ack`. The same goes for news that arrives while a line of any length is half typed.

**Who may do what.** It's proved who may reopen, decide, confirm or close. The rest is only tested, such as that somebody who has left or is in a read-back can't record, assign, link, retract or end an item. So are the refusals of `link` and `unlink`, including the limit of five.

**That valid commands work.** This is proved only for retracting, ending or reopening an item, deciding, confirming, acknowledging and closing. That no command panics, which would end its console, is only tested.

**Saving.** Only tests show that a confirmed change survives a crash, and that one which gets "nothing changed" wasn't saved. They also show that data from earlier builds still opens and reads the same, back to before there were links.

### The tests
`stet test --thorough --scripts` runs three kinds of test.
- Some compare the rules with a plain model. They also run five whole consoles against it on drawn steps, with long briefings, read-backs, moves between incidents, cuts and power failures.
- Others run the server on a simulated network and disk, with races, crashes and a full disk.
- The scripts in test/ run the built server with 5,000 items, with 100 consoles among 10,000 incidents, and with its memory full. One of them types the examples on this page.

The scripts in slow/ are run by hand, after `stet build`. Each fills a 64M server.

| Script | What it tries |
|-|-|
| slow/doubt.sh | All of an incident's work is in doubt, with five links on every item. |
| slow/reopen.py | That much work is ended, reopened and handed over. |
| slow/newcomer.sh | A newcomer who has accepted 5,000 items types every command. |
| slow/stalled.py | A console stops reading while it's sent 4,000 notices. |
