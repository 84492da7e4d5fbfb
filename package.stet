stet 55 sha384:26ddffcae810c9e652173bd82c143449b901fbec22662ef3d37be99e9c436ea6b13803723d2f2c6d0cbd96cded67af8a

// All that this program may access. If its code needs more, stet check says what to add.
limits src/main.stet
  may listen on ($HOST or 127.0.0.1):($PORT or 8080)
  may connect to $DATABASE_URL

  // One file says which rows a statement can reach. Plain SQL can reach any.
  only src/access may use server/tables
  only src/histories may use src/access.citywide_links, src/access.citywide_attendance
  only src/histories may use src/access.citywide_tests, src/access.citywide_absences
  nobody may use db.unchecked

  // Only these let a funder in. Each handler that does has a claim about the tables that it reaches.
  only src/sites, src/policy, src/reports may use http.SignedIn.admit
  nobody may use http.Anyone.admit

  // The library's other callers could let a funder in too, and don't check a token again.
  nobody may use verbs.HasRole.admit, http.Staff.admit, http.MaybeStaff.admit
  nobody may use http.IfSignedIn.admit, http.Visitor.admit, http.LoggingIn.admit, http.Sender.admit
