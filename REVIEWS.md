# Reviews

## 2027-01-07, at dd4440f
I read the code and ran the built server. I tried:
- odd and longest text, names, numbers and lines, and a connection cut in mid-command;
- 600 silent strangers, wrong tokens, more consoles than fit, and a second server on the same data;
- `reopen` racing `close` and itself, `retract` racing `confirm`, and 40 writers on 4,900 items;
- a kill while busy, data reached through a link, a file that can't grow, and files cut short,
  altered or missing;
- read-backs of 2,000 to 5,000 items with the memory full, and consoles that stop reading.

I found two bugs. Neither loses data or gives an item a wrong owner.

### Bug 1: a full server cuts off a newcomer who joins at the last step of a large read-back
**Input.** Start with `STET_MEMORY=64M`.
1. Ann types `open db Orders database is down`, bob `join db`, and ann `take ops`.
2. Bob types `action bob Restart host N` 5,000 times.
3. Ann types `handover ops bob`. Bob's prompt ends `nothing else is open: confirm ops, or cancel ops`,
   and he disconnects.
4. Cy opens incidents with titles of 1,000 bytes until one gets `server_full` (about 13,000).
5. Bob signs in, and types `join db`.

**Right answer.** The status, `ok joined db`, and his prompt. NOTES.md says "On a full server, people
can still sign in, and read the incidents that they're on". README.md says that 64M is enough to
list a large incident, and that a newcomer's next `join` goes on from where he was.

**What it did.** It reset the connection without a reply, on every try, and logged
`task stopped: Memory`. So bob can't look at db at all, though ann can. A restart lets him in until
the server is full again.

The same happens when the 5,000 actions are ann's, and bob has accepted them all in a handover of
commander. It didn't happen with 4,000 items, with 96M or 128M, or while he had items left to decide.

### Bug 2 (minor): a console hears nothing while an overlong line is unfinished
**Input.** Ann and bob are on an incident with a finding, #3. Bob's client sends `finding ` and 5,000
more bytes with no newline, as after a long paste in a client that sends as you type. Ann types
`retract 3 staging`.

**Right answer.** Bob gets `* #4 … ann RETRACTED finding #3 …` at once. NOTES.md says "A console is
told at once of every entry on its own incident", and README.md that news can come at any time. With
4,000 unfinished bytes, he does get it.

**What it did.** It sent him nothing in the 75 seconds that I waited, and kept the connection open.
The retraction came only once he ended the line, after `error too_long`.

### For the owner to decide
Each of these is as the documents say, or isn't ruled out by them, but could hurt somebody. I saw
each one. The first two are the open questions in NOTES.md.
1. **A fix that's still in place can be lost for good.** After a mistaken `remove 7` and a `close`,
   both `reopen 7` and a new `fix` get `closed`, as does a new `action`. That incident can never
   track it again.
2. **Work can't be reopened once its last owner has left.** `reopen` gets `not_a_responder`, "that
   person isn't on this incident", without saying who, and `assign` gets `not_open`. In a long
   outage that person may be gone for good, and on a closed incident it can't be recorded anew.
3. **A retraction says nothing of an adopted fix that rested on it.** After `link 6 4`, `adopt 6 fine`
   and `retract 4 staging`, neither the entry nor `brief` connects #6 with #4, and `close` works. The
   fix is still in place, for a reason that's known to be wrong.
4. **Nobody on another incident is told that their work was taken away.** Cy's console was on cdn
   while bob dropped one of cy's actions on db and assigned another to himself. Cy heard nothing, and
   could go on to carry out both.
5. **Work that's reopened after a handover goes to the person who handed over.** Ann's action was
   done by mistake, bob took over command, and `reopen` gave it to ann, who may be asleep by then.
   The entry does name her.
6. **Stalled consoles can get a change `server_full` on a nearly empty server.** With 64M and a 10 MB
   record of 4,900 long actions, consoles typed `join db` and stopped reading, with a `done` after
   each. The 25th `done` was told that the server needs more memory or disk. Another worked two
   seconds later.
7. **After a crash, a data file that's been cut short loses confirmed entries with little warning.**
   I killed the server at #51 and cut the file in half, as a bad copy might. It started at #33, and
   logged only that it had removed an incomplete line. After a clean stop, it refuses such a file.

## 2027-01-07, at caf0d50
The code is the same as above, so I looked where that review didn't. On the built server, I tried:
- eight consoles at once making 21,000 random changes to three incidents, through kills and clean
  stops. I checked owners, doubt, confirms and who was told against a separate replay of `log`;
- filling 64M with a dozen large incidents, 334 small ones, role changes or 272 handovers, and then
  restarting;
- 5,000 unread retractions and a page of 5,000 items on a full server, with 12 readers at once;
- news of another incident after the disk refuses changes and recovers, and output stuck for 75 s;
- 150,000 commands on one console, 12,000 sign-ins, 120,000 assignments and 500 responders, watching
  for leaks and slowdowns;
- empty and odd TOKENS, piped input, pasted lines, and text that looks like a command or a number.

I found no new bug. I didn't run the two above again.

### For the owner to decide
These are new, with the worst first. Each is as the documents say, or isn't ruled out by them, but
could hurt somebody. I saw each one.
1. **A number from another incident's news acts on the console's own incident.** Cy was on cdn, got
   `* db #3 … recorded an action for cy: Fail over`, and typed `done 3`. That finished cdn's #3,
   "Purge the cache". The reply gives that text, but doesn't name the incident.
2. **Each line of a pasted finding runs as a command, and some can't be undone.** Ann pasted
   `finding The runbook says:`, `Drop 2 oldest WAL files` and `Close`. That dropped action #2 and
   closed the incident for good, without asking, so her next `fix` got `closed`.
3. **A mistyped `retract` is permanent.** `reopen` gets `not_ended` for it, and the work that rests on
   that finding stays in doubt until each link is taken away.
4. **A briefing doesn't say why doubt was cleared, or why work came back.** After `unlink 3 2 we need
   the space anyway`, `done 3` and `reopen 3 half of them remain`, the newcomer's read-back had only
   `#3 open action, owner ann: Delete WAL`. Nothing there says that it had rested on the retracted #2.
5. **A second number counts as a note.** `done 3 4` finished #3 with the note "4", and left #4 open.
   #3 was in doubt, and that note was enough to get past the check.
6. **A busy incident can hold off a handover.** Any new finding blocks `confirm` until it's
   acknowledged. With one arriving after each `ack`, each of bob's confirms got `unread`.
7. **Signing in doesn't tell somebody that their role is being taken over.** While bob's `takeover`
   was under way, ann got only `db (open, commander ann, you own 1 item)`.
8. **Somebody whose token has been removed can still be given work.** After a restart without cy in
   TOKENS, `action cy Fail over` worked, and `status` lists cy as its owner with no warning. Only cy
   could take cy off the incident.
9. **An incident with 5,000 items can't record a fix, but can close.** `fix Backups paused` got
   `too_many_items`, and then `close` worked. Findings alone had filled it.
10. **With too little memory for its record, the server starts but answers nobody.** I filled 128M and
    restarted with 64M. It printed `listening`, and two sign-ins each got nothing for a minute. Its
    log does name the memory limit, and it worked again with 128M.
