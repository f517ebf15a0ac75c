// Importing a device, and listing the devices.
import keys
import tasks
import server/scenarios
import server/test_db
import /src/main { test_keys, with_server }
import ./helpers/api { client, engineer, listed_names, refusal, tool }
import ./helpers/devices { device_json, drive, import_device, import_drive, import_entries }
import ./helpers/tables { stored_baselines, stored_entries }

with scenarios, Keys, keys.KeyChecks = test_keys()

test "an imported device is listed, and its name can't be used again" {
  with_server(() => {
    _ = import_drive()
    before = stored_entries()
    expect before.size == 4
    expect tool().get("/devices").text_at("items.0.name") == "Drive"
    expect refusal(engineer().post("/devices", drive.replace("402", "1"))) == "409 name_taken"
    expect stored_entries() == before
  })
}

test "of two imports with one name at once, one is saved, and the other is told why not" {
  with_server(() => {
    replies = tasks.map_index(2, i => client(["ann", "bo"][i]).post("/devices", drive))
    expect replies.map(reply => reply.status()).sorted() == [201, 409]
    expect replies.any(reply => reply.contains("name_taken")) and stored_entries().size == 4
  })
}

test "an import with a fault says where it is, and saves nothing" {
  with_server(() => {
    misfit = engineer().post("/devices", drive.replace("-5", "-129"))
    expect refusal(misfit) == "422 does_not_fit"
    expect misfit.text_at("error").starts_with("index 8192, sub-index 2: ")
    expect refusal(engineer().post("/devices", drive.replace("4120", "4096"))) == "409 index_taken"

    malformed = [
      ("4096", "65536"),
      ("4096", "-1"),
      (`"sub_index": 5`, `"sub_index": 256`),
      ("uint32", "uint33"),
      ("constant", "const"),
      ("1500", "1.5"),
      ("Ramp", ""),
      ("Ramp", `\u0000`),
      ("Speed", `\u0000`),
    ]
    for (good, bad) in malformed {
      expect engineer().post("/devices", drive.replace(good, bad)).status() == 400
    }

    expect stored_entries().is_empty() and tool().get("/devices").int_at("items.size") == 0
    expect stored_baselines().is_empty()
  })
}

test "whatever fails, an import and its baseline are both saved or neither is" {
  set_time_limit(5m)
  with_server(() => {
    reply = simulate(() => client("bo").post("/devices", drive))
    saved = (stored_entries().size, test_db.rows("select name, saved_by from baseline"))
    expect saved == (4, [["As imported", "bo"]])
      or (saved == (0, []) and reply.end is not :status(201))
  })
}

test "a name is taken only if it's spelled the same, and nothing else is wrong with the import" {
  with_server(() => {
    valve = device_json("Valve", [(1, "read_write", ["1 Speed uint8 7"])])
    _ = import_device(valve)
    expect refusal(engineer().post("/devices", valve)) == "409 name_taken"
    expect refusal(engineer().post("/devices", valve.replace("7", "256"))) == "422 does_not_fit"
    expect engineer().post("/devices", device_json("VALVE", [])).status() == 201
  })
}

test "devices are listed 100 at a time, in the order that they were imported" {
  set_time_limit(2m)
  with_server(() => {
    names = List.filled_by(101, at => "Device {101 - at}")
    for name in names { _ = import_entries(name, []) }
    first = tool().get("/devices")
    expect listed_names(first) == names[..100]
    rest = tool().get("/devices?after={first.text_at("next")}")
    expect listed_names(rest) == ["Device 1"] and not rest.body.contains("next")
    expect tool().get("/devices?after=zz").status() == 400
  })
}
