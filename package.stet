stet 55 sha384:26ddffcae810c9e652173bd82c143449b901fbec22662ef3d37be99e9c436ea6b13803723d2f2c6d0cbd96cded67af8a

// All that this program may access. If its code needs more, stet check says what to add.
limits src/main.stet
  may listen on ($HOST or 127.0.0.1):($PORT or 8080)
  may connect to $DATABASE_URL

  // One file says which rows a statement can reach. Plain SQL can reach any (stet doc POSTGRES).
  only src/access may use server/tables
  nobody may use db.unchecked

  // The code that records an event can't read the rules, so it can't refuse one for breaking them.
  only src/limits, src/sites may use src/access.limit_changes, src/access.separation_changes
  only src/groups, src/sites may use src/access.member_changes
  only src/plans, src/receipts, src/reports, src/suggestions may use src/sites.stet

  // A GET is added by reads.add, since the library's own would skip a misspelled query field.
  nobody may use verbs.Verbs.read, verbs.Verbs.query

  // Copies' clocks disagree, so the only time that may be saved or compared is the database's.
  only deps/server may use Clock.now
