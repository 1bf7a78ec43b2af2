stet 55 sha384:26ddffcae810c9e652173bd82c143449b901fbec22662ef3d37be99e9c436ea6b13803723d2f2c6d0cbd96cded67af8a

// All that this program may access. If its code needs more, stet check says what to add.
limits src/main.stet
  may listen on ($HOST or 127.0.0.1):($PORT or 8080)
  may connect to $DATABASE_URL

  // One file says which rows a statement can reach. Plain SQL can reach any.
  only src/access may use server/tables
  only src/approvals may use src/access.lots_of  // so that no other route adds a lot
  only src/approvals may use db.unchecked  // for the keys of the groups that it locks

  // A read of any number of boundaries can outgrow a request's memory. src/boundaries reads them
  // in batches, and the others read none.
  only src/boundaries, src/approvals, src/lineage, src/reopenings, src/search may use db.all, db.Tx.all
