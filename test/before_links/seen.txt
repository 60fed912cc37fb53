* incident console; sign in with: login TOKEN
  db (open, commander ann, you own 2 items, 1 unread retraction): Orders database is down
ok signed in as ann
ann types join db
  db (open): Orders database is down
  responders: ann, bob, cy
  role commander: ann
  handover of commander: ann to bob, 1 undecided
  #5 open action, owner ann: Fail over to db-2
  #6 temporary fix, owner ann: Backups are paused
  #4 RETRACTED finding, by bob (that was a staging host): Disk is full on db-1
ok joined db, 2 unread: brief
ann types status
  db (open): Orders database is down
  responders: ann, bob, cy
  role commander: ann
  handover of commander: ann to bob, 1 undecided
  #5 open action, owner ann: Fail over to db-2
  #6 temporary fix, owner ann: Backups are paused
ok status as of #11
ann types brief
  #4 RETRACTED finding, by bob (that was a staging host): Disk is full on db-1
  #7 done action, by cy (they know): Page the vendor
ok 2 of 2 unread; once you've read this: ack 11
ann types log
  #1 2027-01-07T09:06:06Z ann opened db as commander: Orders database is down
  #2 2027-01-07T09:06:06Z bob joined
  #3 2027-01-07T09:06:06Z cy joined
  #4 2027-01-07T09:06:06Z ann recorded a finding (RETRACTED in #9): Disk is full on db-1
  #5 2027-01-07T09:06:06Z ann recorded an action for ann: Fail over to db-2
  #6 2027-01-07T09:06:06Z ann recorded a temporary fix: Backups are paused
  #7 2027-01-07T09:06:06Z cy recorded an action for cy: Page the vendor
  #8 2027-01-07T09:06:06Z cy finished action #7 (they know): Page the vendor
  #9 2027-01-07T09:06:06Z bob RETRACTED finding #4 (that was a staging host): Disk is full on db-1
  #10 2027-01-07T09:06:06Z ann began to hand over commander to bob
  #11 2027-01-07T09:06:06Z bob will accept #5: Fail over to db-2
ok end of the record
* incident console; sign in with: login TOKEN
  db (open, commander ann, your read-back of commander is waiting): Orders database is down
ok signed in as bob
bob types join db
  db (open): Orders database is down
  responders: ann, bob, cy
  role commander: ann
  handover of commander: ann to bob, 1 undecided
  #5 open action, owner ann: Fail over to db-2
  #6 temporary fix, owner ann: Backups are paused
ok joined db
bob types status
> read-back of commander from ann
> #6 temporary fix, owner ann: Backups are paused
> 1 item left to decide: accept 6, or reassign 6 OWNER
  db (open): Orders database is down
  responders: ann, bob, cy
  role commander: ann
  handover of commander: ann to bob, 1 undecided
  #5 open action, owner ann: Fail over to db-2
  #6 temporary fix, owner ann: Backups are paused
ok status as of #11
bob types brief
ok your read-back goes on
bob types log
> read-back of commander from ann
> #6 temporary fix, owner ann: Backups are paused
> 1 item left to decide: accept 6, or reassign 6 OWNER
  #1 2027-01-07T09:06:06Z ann opened db as commander: Orders database is down
  #2 2027-01-07T09:06:06Z bob joined
  #3 2027-01-07T09:06:06Z cy joined
  #4 2027-01-07T09:06:06Z ann recorded a finding (RETRACTED in #9): Disk is full on db-1
  #5 2027-01-07T09:06:06Z ann recorded an action for ann: Fail over to db-2
  #6 2027-01-07T09:06:06Z ann recorded a temporary fix: Backups are paused
  #7 2027-01-07T09:06:06Z cy recorded an action for cy: Page the vendor
  #8 2027-01-07T09:06:06Z cy finished action #7 (they know): Page the vendor
  #9 2027-01-07T09:06:06Z bob RETRACTED finding #4 (that was a staging host): Disk is full on db-1
  #10 2027-01-07T09:06:06Z ann began to hand over commander to bob
  #11 2027-01-07T09:06:06Z bob will accept #5: Fail over to db-2
ok end of the record
* incident console; sign in with: login TOKEN
  db (open, commander ann, 1 unread retraction): Orders database is down
ok signed in as cy
cy types join db
  db (open): Orders database is down
  responders: ann, bob, cy
  role commander: ann
  handover of commander: ann to bob, 1 undecided
  #5 open action, owner ann: Fail over to db-2
  #6 temporary fix, owner ann: Backups are paused
  #4 RETRACTED finding, by bob (that was a staging host): Disk is full on db-1
ok joined db, 1 unread: brief
cy types status
  db (open): Orders database is down
  responders: ann, bob, cy
  role commander: ann
  handover of commander: ann to bob, 1 undecided
  #5 open action, owner ann: Fail over to db-2
  #6 temporary fix, owner ann: Backups are paused
ok status as of #11
cy types brief
  #4 RETRACTED finding, by bob (that was a staging host): Disk is full on db-1
ok 1 of 1 unread; once you've read this: ack 11
cy types log
  #1 2027-01-07T09:06:06Z ann opened db as commander: Orders database is down
  #2 2027-01-07T09:06:06Z bob joined
  #3 2027-01-07T09:06:06Z cy joined
  #4 2027-01-07T09:06:06Z ann recorded a finding (RETRACTED in #9): Disk is full on db-1
  #5 2027-01-07T09:06:06Z ann recorded an action for ann: Fail over to db-2
  #6 2027-01-07T09:06:06Z ann recorded a temporary fix: Backups are paused
  #7 2027-01-07T09:06:06Z cy recorded an action for cy: Page the vendor
  #8 2027-01-07T09:06:06Z cy finished action #7 (they know): Page the vendor
  #9 2027-01-07T09:06:06Z bob RETRACTED finding #4 (that was a staging host): Disk is full on db-1
  #10 2027-01-07T09:06:06Z ann began to hand over commander to bob
  #11 2027-01-07T09:06:06Z bob will accept #5: Fail over to db-2
ok end of the record
