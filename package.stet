stet 55 sha384:26ddffcae810c9e652173bd82c143449b901fbec22662ef3d37be99e9c436ea6b13803723d2f2c6d0cbd96cded67af8a

// All that this program may access.
limits src/main.stet
  may listen on ($HOST or 127.0.0.1):($PORT or 8080)
  may connect to $DATABASE_URL

  // One file says which rows a statement can reach. Plain SQL can reach any.
  only src/access may use server/tables

  // The cups' tables and winners are written only where a year's rules are checked.
  only src/awards may use src/access.editable_awarded_years, src/access.editable_awarded_cups
  only src/awards, src/winners may use src/access.editable_winners

  // Names are compared in one way, and only that module reaches them all without a caller.
  only src/names may use unicode.name_key, src/access.keyed_names, src/access.replace_key

  nobody may use db.unchecked
