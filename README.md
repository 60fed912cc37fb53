# Incident Command Handover
A TCP console that tracks who owns each role and action during an outage. Responders record findings, actions and temporary fixes. When a role is handed over, it briefs the newcomer on what they haven't seen, and walks them through each open item.

## Running it
    stet build
    ann=$(openssl rand -hex 16) bob=$(openssl rand -hex 16)
    echo "ann's token is $ann, and bob's is $bob"
    TOKENS="ann:$ann,bob:$bob" DATA=data tmp/main --listen 127.0.0.1:7400

TOKENS lists the responders, and DATA is the folder for the record. Connect with any line client, such as `nc 127.0.0.1 7400`, and type `login` and your token. Nothing is encrypted, so reach it through an SSH tunnel or a private network.

## A handover
Ann has typed this, and bob has typed `join db` after her first line:

    open db Orders database is down
    finding Disk is full on db-1
    action ann Fail over to db-2
    fix Order cache is switched off
    retract 3 that was a staging host
    handover commander bob

Bob's console switches to read-back mode. The lines with no mark are his, apart from `ok`.

    > read-back of commander from ann
    > #3 RETRACTED finding, by ann (that was a staging host): Disk is full on db-1
    > #4 open action, owner ann: Fail over to db-2
    > #5 temporary fix, owner ann: Order cache is switched off
    > 3 of 3 unread; once you've read this: ack 7
    ack 7
    ok your read-back goes on
    > read-back of commander from ann
    > #4 open action, owner ann: Fail over to db-2
    > 2 items left to decide: accept 4, or reassign 4 OWNER
    accept 4
    ok #8 bob will accept #4: Fail over to db-2
    > read-back of commander from ann
    > #5 temporary fix, owner ann: Order cache is switched off
    > 1 item left to decide: accept 5, or reassign 5 OWNER
    reassign 5 ann
    ok #9 bob will reassign #5 to ann: Order cache is switched off
    > read-back of commander from ann
    > #4 open action, going to bob: Fail over to db-2
    > #5 temporary fix, going to ann: Order cache is switched off
    > nothing else is open: confirm commander, or cancel commander
    confirm commander
    ok #10 bob took over commander from ann: #4 to bob, #5 to ann

Nothing changes hands before `confirm`. If bob is cut off, or the server restarts, ann keeps everything, and his next `join db` goes on from where he was.

## Commands
| To | Type |
|-|-|
| Find an incident | `incidents`, `open INCIDENT TITLE`, `join INCIDENT` |
| Look | `status`, `findings`, `log [AFTER]` |
| Catch up | `brief`, and then the `ack N` that it gives |
| Record | `finding TEXT`, `action OWNER TEXT`, `fix TEXT` |
| Change an item | `retract N REASON`, `assign N OWNER`, `done N [NOTE]`, `remove N [NOTE]`, `adopt N NOTE` |
| Hold a role | `take ROLE`, `release ROLE` |
| Start a handover | `handover ROLE NEWCOMER`, or `takeover ROLE` if its holder can't be reached |
| Read back | `accept N`, `reassign N OWNER`, `confirm ROLE`, `cancel ROLE` |
| Finish | `close`, `leave`, `quit` |

`help` explains each. A reply is any number of indented lines, and then `ok …` or `error CODE: …`. Lines that begin with `*` are news, and those with `>` are a read-back's prompt. Either can come at any time. If you get no reply, or `error maybe_saved`, look at `log` before you repeat a command.

## What's proved
These hold for the rules in src/incident.stet, src/handover.stet and src/briefing.stet, whatever commands they're given.
- Every open action and temporary fix has exactly one owner, who is on the incident. No item is lost, and one changes only when a command names it or a handover is confirmed. A refused change leaves the incident as it was.
- A handover can be confirmed exactly when the newcomer has nothing unread, and has chosen a current responder for each of the outgoing person's open items. The role and those items then move together, as chosen, and nobody else's items do.
- A retracted finding is unread for everyone but the person who retracted it, and stays so until they acknowledge that far. A briefing's page has exactly the items that acknowledging it would mark as read.
- A closed incident has no temporary fix, and a fix stops being temporary only by being removed or adopted.

Two rules are checked on every save, and nothing is saved if one is broken. An entry in the record is never changed or removed, and each change to roles, items or handovers adds one.

The rest is only tested. That includes sign-in, parsing, all that the console prints, that it lets you acknowledge only what it has shown you, and that confirmed changes survive a crash. The tests compare the rules with a plain model, simulate races, power cuts and a full disk, and run the built server with 5,000 items and 100 consoles.
