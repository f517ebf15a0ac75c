stet 55 sha384:26ddffcae810c9e652173bd82c143449b901fbec22662ef3d37be99e9c436ea6b13803723d2f2c6d0cbd96cded67af8a

// All that this program may access.
limits src/main.stet
  may listen on ($HOST or 127.0.0.1):($PORT or 8080)
  may connect to $DATABASE_URL

  // A change that was added in another way would skip `changes.add`.
  nobody may use verbs.Verbs.change, verbs.Verbs.change_then, verbs.Verbs.change_after

  // A group's key can name any device's rows.
  only src/storage may use db.unchecked
  nobody may use other opt-outs
