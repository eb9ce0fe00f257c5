stet 55 sha384:26ddffcae810c9e652173bd82c143449b901fbec22662ef3d37be99e9c436ea6b13803723d2f2c6d0cbd96cded67af8a

// All that this program may access.
limits src/main.stet
  may listen on ($HOST or 127.0.0.1):($PORT or 8080)
  may connect to $DATABASE_URL

  // One module says which rows a statement can reach.
  only src/access may use server/tables
  nobody may use db.unchecked

  // Every route takes one of that module's callers, which also refuse an unknown query parameter.
  nobody may use http.SignedIn.admit

  // One file reads who lives at a home, for its enumerator, and one counts them for the tallies.
  only src/returns may use src/access.Enumerator.occupants, src/access.Enumerator.returns
  only src/closing may use src/access.Office.people_counted_in, src/access.Office.tallies

  // One file reads the true counts for an analyst, and it only saves a table that's been checked.
  only src/archive may use src/access.Analyst.tallies, src/access.Analyst.alternatives
  only src/archive may use src/access.Analyst.publication_rows, src/access.Analyst.promises
