* incident console; sign in with: login TOKEN
  db (open, commander ann): Orders database is down
ok signed in as ann
ann types join db
  db (open): Orders database is down
  responders: ann, bob, cy
  role commander: ann
  role ops: ann
  #6 open action IN DOUBT, owner cy (rests on #4 RETRACTED): Delete old WAL files
  #7 temporary fix IN DOUBT, owner bob (rests on #4 RETRACTED): Backups are paused
ok joined db
ann types status
  db (open): Orders database is down
  responders: ann, bob, cy
  role commander: ann
  role ops: ann
  #6 open action IN DOUBT, owner cy (rests on #4 RETRACTED): Delete old WAL files
  #7 temporary fix IN DOUBT, owner bob (rests on #4 RETRACTED): Backups are paused
ok status as of #18
ann types brief
ok nothing unread
ann types log
  #1 2027-01-07T09:55:02Z ann opened db as commander: Orders database is down
  #2 2027-01-07T09:55:02Z bob joined
  #3 2027-01-07T09:55:02Z cy joined
  #4 2027-01-07T09:55:02Z ann recorded a finding (RETRACTED in #11): Disk is full on db-1
  #5 2027-01-07T09:55:02Z ann recorded an action for cy: Page the vendor
  #6 2027-01-07T09:55:02Z ann recorded an action for cy: Delete old WAL files
  #7 2027-01-07T09:55:02Z ann recorded a temporary fix: Backups are paused
  #8 2027-01-07T09:55:02Z ann linked #6 to finding #4: Delete old WAL files
  #9 2027-01-07T09:55:02Z ann linked #7 to finding #4: Backups are paused
  #10 2027-01-07T09:55:02Z cy finished action #5 (they know): Page the vendor
  #11 2027-01-07T09:55:02Z bob RETRACTED finding #4 (that was a staging host), putting #6, #7 in doubt: Disk is full on db-1
  #12 2027-01-07T09:55:02Z ann assigned #7 to bob: Backups are paused
  #13 2027-01-07T09:55:02Z ann recorded a temporary fix: Order cache is switched off
  #14 2027-01-07T09:55:02Z ann removed fix #13: Order cache is switched off
  #15 2027-01-07T09:55:02Z cy took role ops
  #16 2027-01-07T09:55:02Z cy began to hand over ops to ann
  #17 2027-01-07T09:55:02Z ann will reassign #6 to cy: Delete old WAL files
  #18 2027-01-07T09:55:02Z ann took over ops from cy: #6 to cy
ok end of the record
* incident console; sign in with: login TOKEN
  db (open, commander ann, you own 1 item, 1 in doubt): Orders database is down
ok signed in as bob
bob types join db
  db (open): Orders database is down
  responders: ann, bob, cy
  role commander: ann
  role ops: ann
  #6 open action IN DOUBT, owner cy (rests on #4 RETRACTED): Delete old WAL files
  #7 temporary fix IN DOUBT, owner bob (rests on #4 RETRACTED): Backups are paused
ok joined db, 4 unread: brief
bob types status
  db (open): Orders database is down
  responders: ann, bob, cy
  role commander: ann
  role ops: ann
  #6 open action IN DOUBT, owner cy (rests on #4 RETRACTED): Delete old WAL files
  #7 temporary fix IN DOUBT, owner bob (rests on #4 RETRACTED): Backups are paused
ok status as of #18
bob types brief
  #5 done action, by cy (they know): Page the vendor
  #6 open action IN DOUBT, owner cy (rests on #4 RETRACTED): Delete old WAL files
  #7 temporary fix IN DOUBT, owner bob (rests on #4 RETRACTED): Backups are paused
  #13 removed fix, by ann: Order cache is switched off
ok 4 of 4 unread; once you've read this: ack 18
bob types log
  #1 2027-01-07T09:55:02Z ann opened db as commander: Orders database is down
  #2 2027-01-07T09:55:02Z bob joined
  #3 2027-01-07T09:55:02Z cy joined
  #4 2027-01-07T09:55:02Z ann recorded a finding (RETRACTED in #11): Disk is full on db-1
  #5 2027-01-07T09:55:02Z ann recorded an action for cy: Page the vendor
  #6 2027-01-07T09:55:02Z ann recorded an action for cy: Delete old WAL files
  #7 2027-01-07T09:55:02Z ann recorded a temporary fix: Backups are paused
  #8 2027-01-07T09:55:02Z ann linked #6 to finding #4: Delete old WAL files
  #9 2027-01-07T09:55:02Z ann linked #7 to finding #4: Backups are paused
  #10 2027-01-07T09:55:02Z cy finished action #5 (they know): Page the vendor
  #11 2027-01-07T09:55:02Z bob RETRACTED finding #4 (that was a staging host), putting #6, #7 in doubt: Disk is full on db-1
  #12 2027-01-07T09:55:02Z ann assigned #7 to bob: Backups are paused
  #13 2027-01-07T09:55:02Z ann recorded a temporary fix: Order cache is switched off
  #14 2027-01-07T09:55:02Z ann removed fix #13: Order cache is switched off
  #15 2027-01-07T09:55:02Z cy took role ops
  #16 2027-01-07T09:55:02Z cy began to hand over ops to ann
  #17 2027-01-07T09:55:02Z ann will reassign #6 to cy: Delete old WAL files
  #18 2027-01-07T09:55:02Z ann took over ops from cy: #6 to cy
ok end of the record
* incident console; sign in with: login TOKEN
  db (open, commander ann, you own 1 item, 1 in doubt, 1 unread retraction): Orders database is down
ok signed in as cy
cy types join db
  db (open): Orders database is down
  responders: ann, bob, cy
  role commander: ann
  role ops: ann
  #6 open action IN DOUBT, owner cy (rests on #4 RETRACTED): Delete old WAL files
  #7 temporary fix IN DOUBT, owner bob (rests on #4 RETRACTED): Backups are paused
  #4 RETRACTED finding, by bob (that was a staging host): Disk is full on db-1
ok joined db, 4 unread: brief
cy types status
  db (open): Orders database is down
  responders: ann, bob, cy
  role commander: ann
  role ops: ann
  #6 open action IN DOUBT, owner cy (rests on #4 RETRACTED): Delete old WAL files
  #7 temporary fix IN DOUBT, owner bob (rests on #4 RETRACTED): Backups are paused
ok status as of #18
cy types brief
  #4 RETRACTED finding, by bob (that was a staging host): Disk is full on db-1
  #6 open action IN DOUBT, owner cy (rests on #4 RETRACTED): Delete old WAL files
  #7 temporary fix IN DOUBT, owner bob (rests on #4 RETRACTED): Backups are paused
  #13 removed fix, by ann: Order cache is switched off
ok 4 of 4 unread; once you've read this: ack 18
cy types log
  #1 2027-01-07T09:55:02Z ann opened db as commander: Orders database is down
  #2 2027-01-07T09:55:02Z bob joined
  #3 2027-01-07T09:55:02Z cy joined
  #4 2027-01-07T09:55:02Z ann recorded a finding (RETRACTED in #11): Disk is full on db-1
  #5 2027-01-07T09:55:02Z ann recorded an action for cy: Page the vendor
  #6 2027-01-07T09:55:02Z ann recorded an action for cy: Delete old WAL files
  #7 2027-01-07T09:55:02Z ann recorded a temporary fix: Backups are paused
  #8 2027-01-07T09:55:02Z ann linked #6 to finding #4: Delete old WAL files
  #9 2027-01-07T09:55:02Z ann linked #7 to finding #4: Backups are paused
  #10 2027-01-07T09:55:02Z cy finished action #5 (they know): Page the vendor
  #11 2027-01-07T09:55:02Z bob RETRACTED finding #4 (that was a staging host), putting #6, #7 in doubt: Disk is full on db-1
  #12 2027-01-07T09:55:02Z ann assigned #7 to bob: Backups are paused
  #13 2027-01-07T09:55:02Z ann recorded a temporary fix: Order cache is switched off
  #14 2027-01-07T09:55:02Z ann removed fix #13: Order cache is switched off
  #15 2027-01-07T09:55:02Z cy took role ops
  #16 2027-01-07T09:55:02Z cy began to hand over ops to ann
  #17 2027-01-07T09:55:02Z ann will reassign #6 to cy: Delete old WAL files
  #18 2027-01-07T09:55:02Z ann took over ops from cy: #6 to cy
ok end of the record
