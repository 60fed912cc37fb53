# Incident Command Handover
A TCP console that tracks who owns each role and action during an outage. Responders record findings, actions and temporary fixes. When a role is handed over, it briefs the newcomer on what they haven't seen, and walks them through each open item.

## Running it
    stet build
    ann=$(openssl rand -hex 16) bob=$(openssl rand -hex 16)
    echo "ann's token is $ann, and bob's is $bob"
    TOKENS="ann:$ann,bob:$bob" DATA=data tmp/main --listen 127.0.0.1:7400

TOKENS lists the responders, and DATA is the folder for the record. Connect with any line client, such as `nc 127.0.0.1 7400`, and type `login` and your token. Nothing is encrypted, so reach it through an SSH tunnel or a private network.

The whole record stays in memory, at about 1.5 KB for each entry with the longest text. Until the next restart, an entry also takes about 70 bytes for each person who has to hear of it wherever they are. Changes are refused with `error server_full` once about three quarters of the memory is in use, or the disk is full. STET_MEMORY sets the limit, as in `STET_MEMORY=2G`. Give it at least 64M, or a full server may not have the room to list a large incident.

## A handover
Ann has typed this, and bob has typed `join db` after her first line:

    open db Orders database is down
    finding Disk is full on db-1
    action ann Fail over to db-2
    fix Order cache is switched off
    retract 3 that was a staging host
    handover commander bob

Bob's console switches to read-back mode. The lines with no mark are his, apart from `ok`.

    > read-back of commander from ann
    > #3 RETRACTED finding, by ann (that was a staging host): Disk is full on db-1
    > #4 open action, owner ann: Fail over to db-2
    > #5 temporary fix, owner ann: Order cache is switched off
    > 3 of 3 unread; once you've read this: ack 7
    ack 7
    ok your read-back goes on
    > read-back of commander from ann
    > #4 open action, owner ann: Fail over to db-2
    > 2 items left to decide: accept 4, or reassign 4 OWNER
    accept 4
    ok #8 bob will accept #4: Fail over to db-2
    > read-back of commander from ann
    > #5 temporary fix, owner ann: Order cache is switched off
    > 1 item left to decide: accept 5, or reassign 5 OWNER
    reassign 5 ann
    ok #9 bob will reassign #5 to ann: Order cache is switched off
    > read-back of commander from ann
    > #4 open action, going to bob: Fail over to db-2
    > #5 temporary fix, going to ann: Order cache is switched off
    > nothing else is open: confirm commander, or cancel commander
    confirm commander
    ok #10 bob took over commander from ann: #4 to bob, #5 to ann

Nothing changes hands before `confirm`. If bob is cut off, or the server restarts, ann keeps everything, and his next `join db` goes on from where he was.

## Doubt
An open action or temporary fix can rest on up to five findings. While any of them is retracted, it's in doubt:

    link 6 4
    ok #8 ann linked #6 to finding #4: Delete old WAL files
    retract 4 that was a staging host
    ok #9 ann RETRACTED finding #4 (that was a staging host), putting #6 in doubt: Disk is full on db-1
    brief
      #6 open action IN DOUBT, owner cy (rests on #4 RETRACTED): Delete old WAL files
    ok 1 of 1 unread; once you've read this: ack 9

A fix in doubt can't be adopted, and an action in doubt can be done only with a note. You can `drop` the action or `remove` the fix. If the work is still right, `unlink` it and say why. An entry that gives somebody an item in doubt says so, as in `ann assigned #6 (IN DOUBT) to bob`.

## Reopening
`reopen` brings back an action or a fix that was ended by mistake. It goes to whoever owned it then, and rests on the same findings, so it's in doubt if any of them is retracted by now:

    done 6
    ok #10 bob finished action #6: Delete old WAL files
    reopen 6 wrong number
    ok #11 bob reopened action #6 for cy (wrong number): Delete old WAL files

If that owner isn't on the incident now, it goes to whoever reopens it. On a closed incident, an action can be reopened but a fix can't. Nor can anything that was ended before the server had this command.

## Commands
| To | Type |
|-|-|
| Find an incident | `incidents`, `open INCIDENT TITLE`, `join INCIDENT` |
| Look | `status`, `findings`, `log [AFTER]` |
| Catch up | `brief`, and then the `ack N` that it gives |
| Record | `finding TEXT`, `action OWNER TEXT`, `fix TEXT` |
| Change an item | `retract N REASON`, `assign N OWNER`, `done N [NOTE]`, `drop N REASON`, `remove N [NOTE]`, `adopt N NOTE`, `reopen N REASON` |
| Say what an action or a fix rests on | `link N FINDING`, `unlink N FINDING REASON` |
| Hold a role | `take ROLE`, `release ROLE` |
| Start a handover | `handover ROLE NEWCOMER`, or `takeover ROLE` if its holder can't be reached |
| Read back | `accept N`, `reassign N OWNER`, `confirm ROLE`, `cancel ROLE` |
| Finish | `close`, `leave`, `quit` |

Each command takes one item at a time. A note or reason that's only digits, `#`, commas and spaces is refused, so `done 6 10` changes nothing. Anything else is a note, so `done 6 and 10` finishes only #6.

`help` explains each command. A reply is any number of indented lines, and then `ok …` or `error CODE: …`. Lines that begin with `*` are news, and those with `>` are a read-back's prompt. Either can come at any time, even while you're partway through a line. News of another incident that you're on has its name first, as in `* db #5 …`. You get that for retractions, items that you're given, items of yours that somebody else ends or assigns, links from your items to retracted findings and your own handovers, and `join` takes you there. If you get no reply, or `error maybe_saved`, look at `log` before you repeat a command.

## What's proved
These hold for the rules in src/incident.stet, src/incident/, src/briefing.stet and src/notices.stet, whatever commands they're given. Where the rules accept a change or an `ack`, a full server or a failing disk can still refuse it. An item counts as read once you've acknowledged its last change, or if you made that change yourself, unless it was a retraction that put the item in doubt.
- **Owners.** Every open action and temporary fix has exactly one owner, who is on the incident. No item is lost. Its status, owner and links change only when a command names it or a handover is confirmed. Each command ends only its own kind of item, so an action has an owner until it's done or dropped. A refused change leaves the incident as it was.
- **Handovers.** A handover can be confirmed exactly when the newcomer has nothing unread, and has chosen a current responder for each of the outgoing person's open items. The role and those items then move together, as chosen, and nobody else's items do. Only `confirm` or `cancel` ends a handover, and only its newcomer can change its decisions.
- **Read-backs.** The next step is the briefing while anything is unread, then an item that still needs an owner, and a confirm exactly when one would work. From any point, a newcomer who follows those steps ends up with the role, if nobody else acts meanwhile.
- **Briefings.** A page has exactly the items that acknowledging it would mark as read, and its count of unread items is right. It has at least 25 items, or all that are unread. It runs longer only to keep together the items that one entry changed.
- **Retractions.** When somebody retracts a finding, it's unread for each other person until that person acknowledges it. Acknowledging a page marks as read only items that were on it and haven't changed since, so a retraction that comes after the page stays unread.
- **Doubt.** An open item that rests on a retracted finding is in doubt, until it ends or that link is taken away with a reason. Meanwhile it can't be adopted, and can be done only with a note, but it can be dropped or removed. An open item's links change only by `link` and `unlink`, one at a time. A retraction makes each open item that rests on the finding unread for everyone, and changes no owner or decision. When an item is given to somebody, the saved entry marks it exactly when it's in doubt.
- **Reopening.** An ended action or fix doesn't change until it's reopened, and then it gets back its links. So ending and reopening it never clears its doubt. It goes to its last owner if they're on the incident, and otherwise to whoever reopens it. Any responder who isn't in a read-back can reopen it, unless it's a fix on a closed incident, or it ended before there was a `reopen`.
- **Who is told.** A responder is chosen to hear of a change, wherever their console is, if it retracts a finding, gives them an item, ends or takes away an item of theirs, links an item of theirs to a retracted finding, or begins or ends a handover of theirs. Whoever made the change is never chosen. That nobody else is chosen, and that the news arrives, are only tested.
- **Closing.** A closed incident has no temporary fix, and a fix stops being temporary only by being removed or adopted.

Whatever line is typed, src/protocol.stet never reads it as a change whose note or reason is only digits, `#`, commas and spaces.

These hold between a console and the saved data, provided that the library's store and its check of a token are right.
- A session begins only after a valid token, under its owner's name, and keeps that name. The code that signs a client in can't read the saved data.
- A session makes changes and acknowledgments only under its own name, and no other code makes any. It acknowledges only on its current incident, and no further than it counts itself as having briefed.
- src/state.stet accepts a change exactly when the incident's rules do. It stores the result, with one entry that says who did what, which items a retraction put in doubt, who got a reopened item, and which items were given in doubt. No other incident is touched.

Four rules are proved for every command. They're also checked on every save, and nothing is saved if one is broken.
- A saved entry is never changed or removed. How `log` words it is only tested, and a finding's line there does gain a warning once it's retracted.
- Each change to an incident adds an entry, unless it only changes who has read what.
- An entry is added only along with its incident's next change, and takes the next number.
- Only an acknowledgment changes how far anybody has acknowledged. It does so for one reader, and never backward. That it's the right reader is proved above, but isn't checked on a save.

## What's only tested
Apart from that rule about notes, the proofs stop at the console's text. So these are only tested:
- That a typed line becomes the right change, on the console's current incident.
- All that the console prints, including the marks of doubt, which error a refusal gets, and that a page or a prompt is printed whole and when it's due.
- That a console counts as briefed only the pages that it has printed, and starts again when it moves or reconnects. Rule 3 in NOTES.md rests on this.
- That news of another incident reaches each console once and in order, and allows no `ack`.
- That a half-typed line of any length holds back no news, and that no part of one that's too long is run.
- That confirmed changes survive a crash, and that one which gets "nothing changed" wasn't saved.
- That no command panics, which would end its console. The proofs are about calls that return.
- When `link` and `unlink` are refused, including the limit of five.
- That data from before there were links or `reopen` still opens, and reads the same.
- Most of who may do what, including that somebody who has left or is in a read-back can't record, assign, link, retract or end an item. Who may reopen, decide, confirm or close is proved.
- That a full server still sends each reply and prompt whole.
- That valid commands are accepted. That's proved only for retracting, ending or reopening an item, deciding, confirming, acknowledging and closing.

The tests compare the rules with a plain model. They also run five whole consoles against it on drawn steps, with long briefings, read-backs, two consoles for one person, moves between incidents, cuts and power failures. Others simulate races, crashes and a full disk, and run the built server with 5,000 items, with 100 consoles among 10,000 incidents, and with its memory full. One puts 4,999 items in doubt at once, and slow/doubt.sh does that with five links on every item. slow/reopen.py ends, reopens and hands over that much work. On a full 64M server, a newcomer types every command at the longest briefing and at a last step with 5,000 items, and slow/newcomer.sh does that once he has accepted them all.
