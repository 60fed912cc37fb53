* incident console; sign in with: login TOKEN
  db (open, commander ann, you own 1 item, 1 unread retraction): Orders database is down
ok signed in as ann
ann types join db
  db (open): Orders database is down
  responders: ann, bob
  role commander: ann
  #7 temporary fix, owner ann: Backups are paused
  #5 RETRACTED finding, by bob (4): Replica lags
ok joined db, 2 unread: brief
ann types status
  db (open): Orders database is down
  responders: ann, bob
  role commander: ann
  #7 temporary fix, owner ann: Backups are paused
ok status as of #10
ann types brief
  #5 RETRACTED finding, by bob (4): Replica lags
  #6 done action, by bob (10): Delete old WAL files
ok 2 of 2 unread; once you've read this: ack 10
ann types log
  #1 2027-01-07T14:07:35Z ann opened db as commander: Orders database is down
  #2 2027-01-07T14:07:35Z bob joined
  #3 2027-01-07T14:07:35Z cy joined
  #4 2027-01-07T14:07:35Z ann recorded a finding: Disk is full on db-1
  #5 2027-01-07T14:07:35Z ann recorded a finding (RETRACTED in #9): Replica lags
  #6 2027-01-07T14:07:35Z ann recorded an action for cy: Delete old WAL files
  #7 2027-01-07T14:07:35Z ann recorded a temporary fix: Backups are paused
  #8 2027-01-07T14:07:35Z bob finished action #6 (10): Delete old WAL files
  #9 2027-01-07T14:07:35Z bob RETRACTED finding #5 (4): Replica lags
  #10 2027-01-07T14:07:35Z cy left
ok end of the record
* incident console; sign in with: login TOKEN
  db (open, commander ann): Orders database is down
ok signed in as bob
bob types join db
  db (open): Orders database is down
  responders: ann, bob
  role commander: ann
  #7 temporary fix, owner ann: Backups are paused
ok joined db, 2 unread: brief
bob types status
  db (open): Orders database is down
  responders: ann, bob
  role commander: ann
  #7 temporary fix, owner ann: Backups are paused
ok status as of #10
bob types brief
  #4 finding, by ann: Disk is full on db-1
  #7 temporary fix, owner ann: Backups are paused
ok 2 of 2 unread; once you've read this: ack 10
bob types log
  #1 2027-01-07T14:07:35Z ann opened db as commander: Orders database is down
  #2 2027-01-07T14:07:35Z bob joined
  #3 2027-01-07T14:07:35Z cy joined
  #4 2027-01-07T14:07:35Z ann recorded a finding: Disk is full on db-1
  #5 2027-01-07T14:07:35Z ann recorded a finding (RETRACTED in #9): Replica lags
  #6 2027-01-07T14:07:35Z ann recorded an action for cy: Delete old WAL files
  #7 2027-01-07T14:07:35Z ann recorded a temporary fix: Backups are paused
  #8 2027-01-07T14:07:35Z bob finished action #6 (10): Delete old WAL files
  #9 2027-01-07T14:07:35Z bob RETRACTED finding #5 (4): Replica lags
  #10 2027-01-07T14:07:35Z cy left
ok end of the record
