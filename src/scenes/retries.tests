// Sending a change again under its Idempotency-Key.
import keys
import server/scenarios
import /src/main { test_keys, with_server }
import ./helpers/api {
  as_imported, client, copy_settings, engineer, push, refusal, restore, retry_key, save_baseline,
  tool, under_key, value_at, values_at,
}
import ./helpers/devices { import_drive, import_pair, old_drive_and_spare }
import ./helpers/every_change { with_each_good_change }

with scenarios, Keys, keys.KeyChecks = test_keys()

test "a retry under the same key doesn't undo a later write" {
  with_server(() => {
    (device, ann) = (import_drive(), under_key(retry_key))
    expect push(ann, device, [(8192, 1, "1")]).status() == 204
    expect push(client("bo"), device, [(8192, 1, "2")]).status() == 204
    expect push(ann, device, [(8192, 1, "1")]).status() == 204
    expect value_at(device, "8192/1") == "2"
  })
}

test "a save that's retried under its key gets the same id" {
  with_server(() => {
    (device, ann) = (import_drive(), under_key(retry_key))
    id = save_baseline(ann, device, "Week 2").int_at("id")
    again = save_baseline(ann, device, "Week 2")
    expect again.status() == 201 and again.int_at("id") == id
  })
}

test "a restore that's retried under its key doesn't undo a later write" {
  with_server(() => {
    (device, ann) = (import_drive(), under_key(retry_key))
    expect restore(ann, as_imported(device)).status() == 204
    expect push(client("bo"), device, [(8192, 1, "2")]).status() == 204
    expect restore(ann, as_imported(device)).status() == 204
    expect value_at(device, "8192/1") == "2"
  })
}

test "a copy that's retried under its key gets the first reply, and doesn't undo a later write" {
  with_server(() => {
    (old_drive, spare) = old_drive_and_spare()
    ann = under_key(retry_key)
    expect copy_settings(ann, old_drive, spare).status() == 200
    expect push(engineer(), spare, [(8192, 1, "5")]).status() == 204
    expect engineer().delete("{old_drive}/entries/8192/3").status() == 204
    again = copy_settings(ann, old_drive, spare)
    expect again.body == `{"copied":3,"skipped":[]}` and again.header("x-already-done") == "1"
    expect value_at(spare, "8192/1") == "5"

    expect copy_settings(under_key("{retry_key}-2"), old_drive, spare).body
      == `{"copied":2,"skipped":[]}`
    expect values_at(spare, ["8192/1", "8192/3", "8192/0"]) == ["900", `"Line B"`, "3"]
  })
}

test "a key needs 16 characters, and then works as any other does" {
  with_server(() => {
    mixer = import_pair("Mixer", 7)
    speed = "{mixer}/entries/1/1"
    for key in ["job-1", "k".repeat(15)] {
      expect refusal(under_key(key).put(speed, `{"value": 9}`)) == "400 odd_key"
    }

    expect value_at(mixer, "1/1") == "7"
    ann = under_key("k".repeat(16))
    expect ann.put(speed, `{"value": 9}`).status() == 204 and value_at(mixer, "1/1") == "9"
    expect engineer().put(speed, `{"value": 7}`).status() == 204
    expect ann.put(speed, `{"value": 9}`).status() == 204 and value_at(mixer, "1/1") == "7"
    expect ann.put(speed, `{"value": 8}`).status() == 409
  })
}

test "any change under a short key gets 400, and saves nothing" {
  set_time_limit(2m)

  // A space is sent as an empty key.
  keys = List.filled_by(15, at => "k".repeat(1 + at)) + [" ", "job-1", "é".repeat(15)]
  with_each_good_change(change => {
    for key in keys { expect refusal(change.send(under_key(key))) == "400 odd_key" }
    expect change.send(tool().with_header("idempotency-key", "job-1")).status() == 403
    expect under_key("job-1").get("/devices").status() == 200
  })
}
