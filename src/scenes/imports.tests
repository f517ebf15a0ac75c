// Importing a device, and listing the devices.
import keys
import tasks
import server/scenarios
import server/test_db
import /src/main { test_keys, with_server }
import ./helpers/api { client, engineer, refusal, tool }
import ./helpers/devices { drive, import_drive }
import ./helpers/tables { stored_baselines, stored_entries }

with scenarios, Keys, keys.KeyChecks = test_keys()

test "an imported device is listed, and its name can't be used again" {
  with_server(() => {
    _ = import_drive()
    before = stored_entries()
    expect before.size == 4
    expect tool().get("/devices").text_at("items.0.name") == "Drive"
    expect refusal(engineer().post("/devices", drive.replace("402", "1"))) == "409 name_taken"
    expect stored_entries() == before
  })
}

test "of two imports with one name at once, one is saved, and the other is told why not" {
  with_server(() => {
    replies = tasks.map_index(2, i => client(["ann", "bo"][i]).post("/devices", drive))
    expect replies.map(reply => reply.status()).sorted() == [201, 409]
    expect replies.any(reply => reply.contains("name_taken")) and stored_entries().size == 4
  })
}

test "an import with a fault says where it is, and saves nothing" {
  with_server(() => {
    misfit = engineer().post("/devices", drive.replace("-5", "-129"))
    expect refusal(misfit) == "422 does_not_fit"
    expect misfit.text_at("error").starts_with("index 8192, sub-index 2: ")
    expect refusal(engineer().post("/devices", drive.replace("4120", "4096"))) == "409 index_taken"

    malformed = [
      ("4096", "65536"),
      ("4096", "-1"),
      (`"sub_index": 5`, `"sub_index": 256`),
      ("uint32", "uint33"),
      ("constant", "const"),
      ("1500", "1.5"),
      ("Ramp", ""),
      ("Ramp", `\u0000`),
      ("Speed", `\u0000`),
    ]
    for (good, bad) in malformed {
      expect engineer().post("/devices", drive.replace(good, bad)).status() == 400
    }

    expect stored_entries().is_empty() and tool().get("/devices").int_at("items.size") == 0
    expect stored_baselines().is_empty()
  })
}

test "whatever fails, an import and its baseline are both saved or neither is" {
  set_time_limit(5m)
  with_server(() => {
    reply = simulate(() => client("bo").post("/devices", drive))
    saved = (stored_entries().size, test_db.rows("select name, saved_by from baseline"))
    expect saved == (4, [["As imported", "bo"]])
      or (saved == (0, []) and reply.end is not :status(201))
  })
}
