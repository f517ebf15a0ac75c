// Sending a change again under its Idempotency-Key.
import keys
import server/scenarios
import /src/main { test_keys, with_server }
import ./helpers/api {
  add_sub_entry, as_imported, client, copy_settings, engineer, listed_baselines, listed_names, push,
  refusal, restore, retry_key, save_baseline, tool, under_key, value_at, values_at,
}
import ./helpers/devices { drive, import_drive, import_entries, import_pair, old_drive_and_spare }
import ./helpers/every_change { with_each_good_change }

with scenarios, Keys, keys.KeyChecks = test_keys()

fn import_valve() -> Text {
  import_entries("Valve", [(1, "read_write", ["1 Speed uint8 7"])])
}

test "an import that's retried under its key gets the same id, and is saved once" {
  with_server(() => {
    ann = under_key(retry_key)
    id = ann.post("/devices", drive).int_at("id")
    again = ann.post("/devices", drive)
    expect again.status() == 201 and again.int_at("id") == id
    expect listed_names(tool().get("/devices")) == ["Drive"]
    expect listed_baselines("/devices/{id}") == ["As imported by ann"]
  })
}

test "an addition or a removal that's retried under its key doesn't undo a later one" {
  with_server(() => {
    valve = import_valve()
    (entry, adding, removing) =
      ("{valve}/entries/1", under_key(retry_key), under_key("{retry_key}-2"))
    expect add_sub_entry(adding, entry, "2 Trim uint8 9").status() == 204
    expect engineer().delete("{entry}/2").status() == 204
    expect add_sub_entry(adding, entry, "2 Trim uint8 9").status() == 204
    expect value_at(valve, "1/0") == "1"

    expect removing.delete("{entry}/1").status() == 204
    expect add_sub_entry(engineer(), entry, "1 Speed uint8 3").status() == 204
    expect removing.delete("{entry}/1").status() == 204 and value_at(valve, "1/1") == "3"
  })
}

test "a key is only used up by a change that's saved, and only for the engineer who sent it" {
  with_server(() => {
    (valve, ann) = (import_valve(), under_key(retry_key))
    limit = "{valve}/entries/1/5"
    expect refusal(ann.put(limit, `{"value": 1}`)) == "404 no_such_sub_entry"
    expect add_sub_entry(engineer(), "{valve}/entries/1", "5 Limit uint8 0").status() == 204
    expect ann.put(limit, `{"value": 1}`).status() == 204 and value_at(valve, "1/5") == "1"

    bo = client("bo").with_header("idempotency-key", retry_key)
    expect bo.put(limit, `{"value": 4}`).status() == 204
    expect refusal(ann.delete(limit)) == "409 key_reused" and value_at(valve, "1/5") == "4"
  })
}

test "a retry under the same key doesn't undo a later write" {
  with_server(() => {
    (device, ann) = (import_drive(), under_key(retry_key))
    expect push(ann, device, [(8192, 1, "1")]).status() == 204
    expect push(client("bo"), device, [(8192, 1, "2")]).status() == 204
    expect push(ann, device, [(8192, 1, "1")]).status() == 204
    expect value_at(device, "8192/1") == "2"
  })
}

test "a save that's retried under its key gets the same id" {
  with_server(() => {
    (device, ann) = (import_drive(), under_key(retry_key))
    id = save_baseline(ann, device, "Week 2").int_at("id")
    again = save_baseline(ann, device, "Week 2")
    expect again.status() == 201 and again.int_at("id") == id
  })
}

test "a restore that's retried under its key doesn't undo a later write" {
  with_server(() => {
    (device, ann) = (import_drive(), under_key(retry_key))
    expect restore(ann, as_imported(device)).status() == 204
    expect push(client("bo"), device, [(8192, 1, "2")]).status() == 204
    expect restore(ann, as_imported(device)).status() == 204
    expect value_at(device, "8192/1") == "2"
  })
}

test "a copy that's retried under its key gets the first reply, and doesn't undo a later write" {
  with_server(() => {
    (old_drive, spare) = old_drive_and_spare()
    ann = under_key(retry_key)
    expect copy_settings(ann, old_drive, spare).status() == 200
    expect push(engineer(), spare, [(8192, 1, "5")]).status() == 204
    expect engineer().delete("{old_drive}/entries/8192/3").status() == 204
    again = copy_settings(ann, old_drive, spare)
    expect again.body == `{"copied":3,"skipped":[]}` and again.header("x-already-done") == "1"
    expect value_at(spare, "8192/1") == "5"

    expect copy_settings(under_key("{retry_key}-2"), old_drive, spare).body
      == `{"copied":2,"skipped":[]}`
    expect values_at(spare, ["8192/1", "8192/3", "8192/0"]) == ["900", `"Line B"`, "3"]
  })
}

test "a key needs 16 characters, and then works as any other does" {
  with_server(() => {
    mixer = import_pair("Mixer", 7)
    speed = "{mixer}/entries/1/1"
    for key in ["job-1", "k".repeat(15)] {
      expect refusal(under_key(key).put(speed, `{"value": 9}`)) == "400 odd_key"
    }

    expect value_at(mixer, "1/1") == "7"
    ann = under_key("k".repeat(16))
    expect ann.put(speed, `{"value": 9}`).status() == 204 and value_at(mixer, "1/1") == "9"
    expect engineer().put(speed, `{"value": 7}`).status() == 204
    expect ann.put(speed, `{"value": 9}`).status() == 204 and value_at(mixer, "1/1") == "7"
    expect ann.put(speed, `{"value": 8}`).status() == 409
  })
}

test "any change under a short key gets 400, and saves nothing" {
  set_time_limit(2m)

  // A space is sent as an empty key.
  keys = List.filled_by(15, at => "k".repeat(1 + at)) + [" ", "job-1", "é".repeat(15)]
  with_each_good_change(change => {
    for key in keys { expect refusal(change.send(under_key(key))) == "400 odd_key" }
    expect change.send(tool().with_header("idempotency-key", "job-1")).status() == 403
    expect under_key("job-1").get("/devices").status() == 200
  })
}
