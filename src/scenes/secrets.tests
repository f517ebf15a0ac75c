// No reply, and nothing in the log, gives a write-only value away.
import keys
import server/scenarios { Reply, checkpoint }
import server/two_worlds
import /src/main { test_keys, with_server }
import ./helpers/api {
  add_sub_entry, client, copy_settings, engineer, push, refusal, restore, retry_key, save_baseline,
  sub_entry_json, tool, under_key, value_at,
}
import ./helpers/devices { import_drive, import_entries }
import ./helpers/tables { run_sql }

with scenarios, Keys, keys.KeyChecks = test_keys()

const lock: Str = `
  {"name": "Lock", "entries": [
    {"index": 1, "name": "Lock", "rights": "write_only", "sub_entries": [
      {"sub_index": 1, "name": "Lock", "type": "string", "value": "sesame"},
      {"sub_index": 2, "name": "Lock", "type": "int64", "value": 0},
      {"sub_index": 3, "name": "Lock", "type": "boolean", "value": false},
      {"sub_index": 4, "name": "Lock", "type": "string", "value": "sesame"}]}]}
  `

test "a write-only value isn't shown, even to an engineer" {
  with_server(() => {
    device = import_drive()
    expect refusal(engineer().get("{device}/entries/0x3000/1")) == "409 write_only"
    expect engineer().get("{device}/entries/0x3000").json_at("sub_entries.1")
      == `{"sub_index":1,"name":"Password","type":"string"}`
    expect value_at(device, "0x3000/0") == "1"
  })
}

test "a write-only sub-entry's count of writes can't be seen or sent" {
  with_server(() => {
    (ann, device) = (engineer(), import_entries("Lock", [(1, "write_only", ["1 PIN uint16 4821"])]))
    entry = "{device}/entries/1"
    for _ in 0..2 {
      expect ann.put("{entry}/1", `{"value": 1234}`).status() == 204
    }

    expect ann.get(entry).json_at("sub_entries.1") == `{"sub_index":1,"name":"PIN","type":"uint16"}`

    counted = `{"times_written": 3, `
    expect ann.put("{entry}/1", counted + `"value": 1234}`).status() == 400
    expect ann.post(entry, counted + sub_entry_json("2 PIN uint16 1")[1..]).status() == 400

    expect ann.delete("{entry}/1").status() == 204 and value_at(device, "1/0") == "0"
    expect refusal(ann.get("{entry}/1")) == "404 no_such_sub_entry"
  })
}

// The library tries each word of the scene in each input of each route, so the device has few.
test "no reply on any route depends on a write-only value" {
  set_time_limit(10m)
  other_lock = lock
    .replace("sesame", "=1,é")
    .replace(`"value": 0`, `"value": -9223372036854775808`)
    .replace("false", "true")

  two_worlds.run(with_server, worlds => {
    (ann, bo) = (under_key(retry_key), client("bo"))
    _ = worlds.secretly_either(
      owner: ann,
      outsiders: [bo, tool()],
      () => ann.post("/devices", lock),
      () => ann.post("/devices", other_lock),
    )

    // Only Ann can tell the worlds apart, since her retry is compared with what she sent herself.
    _ = ann.post("/devices", lock)
    expect refusal(bo.with_header("idempotency-key", retry_key).post("/devices", lock))
      == "409 name_taken"

    // Bo's guess is right in one world only. The other three secrets stay for the calls that
    // follow.
    entry = "/devices/1/entries/1"
    expect bo.put("{entry}/4", `{"value": "sesame"}`).status() == 204
    for sub_index in 1..=3 {
      expect bo.put("{entry}/{sub_index}", `{"value": 9223372036854775808}`).status() == 422
      expect add_sub_entry(bo, entry, "{sub_index} Step uint8 9").status() == 409
    }

    expect add_sub_entry(bo, entry, "5 Step uint8 9").status() == 204
    expect add_sub_entry(tool(), entry, "5 Step uint8 9").status() == 403
    expect bo.delete("{entry}/5").status() == 204
    expect push(bo, "/devices/1", [(1, 1, `"sesame"`), (1, 2, "0"), (1, 0, "0")]).status() == 422
    expect save_baseline(bo, "/devices/1", "Lock").status() == 201
    expect restore(bo, "/devices/1/baselines/1").status() == 204

    // One spare would show the secrets. The other's number is too narrow for one world's.
    for spare in [
      lock.replace("Lock", "Open").replace("write_only", "read_write"),
      lock.replace("Lock", "Narrow").replace("int64", "int8"),
    ] {
      path = "/devices/{bo.post("/devices", spare).int_at("id")}"
      expect copy_settings(bo, "/devices/1", path).status() == 200
      expect copy_settings(tool(), "/devices/1", path).status() == 403
      worlds.also_get(["{path}/entries/1", "{path}/sheet.csv"])
    }

    worlds.also_get([
      "/devices/1/baselines/1/differences", "/devices/1/baselines/1/differences.csv",
    ])
    worlds.also_get([entry, "/devices/1/sheet.csv"] + List.filled_by(5, at => "{entry}/{at}"))
  })
}

test "a write-only value goes to the database alone, even if it's refused or can't be read back" {
  with_server(() => {
    (ann, since) = (engineer(), checkpoint())
    entry = "/devices/1/entries/1"
    expect ann.post("/devices", lock).status() == 201
    var refused: List<Reply> = [
      ann.post("/devices", lock),
      ann.post("/devices", lock.replace("Lock", "Gate").replace("string", "uint8")),
      ann.put("{entry}/2", `{"value": "sesame"}`),
      ann.put("{entry}/1", `{"value": ["sesame"]}`),
      ann.put("{entry}/1", `{"value": "sesame}`),
    ]

    // Another program leaves a secret that doesn't fit its type, and then one that isn't a value.
    run_sql(["update entry set sub_entries = replace(sub_entries::text, 'string', 'uint8')::jsonb"])
    refused.push(ann.put("{entry}/2", `{"value": 1}`))
    run_sql([
      "update entry set sub_entries = replace(sub_entries::text, '\"sesame\"', '[\"sesame\"]')::jsonb",
    ])
    refused.append([
      ann.put("{entry}/2", `{"value": 1}`),
      ann.get(entry),
      ann.get("/devices/1/sheet.csv"),
    ])

    expect refused.map(reply => reply.status()) == [409, 422, 422, 400, 400, 500, 500, 500, 500]
    expect not refused.any(reply => reply.contains("sesame"))
    expect since.places_reached("sesame") == [:peer("sql")]
  })
}
