// Saving, listing and finding baselines.
import json
import keys
import tasks
import server/scenarios { Reply, TestClient, anonymous, move_clock }
import server/test_db
import /src/main { test_keys, with_server }
import ./helpers/api {
  as_imported, client, engineer, listed_baselines, push, refusal, restore, save_baseline, tool,
}
import ./helpers/devices { import_drive, tune, with_older_device }
import ./helpers/tables { run_sql, stored_baselines, stored_entries }

with scenarios, Keys, keys.KeyChecks = test_keys()

// Calls each route that takes a baseline.
fn use_baseline(by: TestClient, baseline: Str) -> List<Reply> {
  [by.get("{baseline}/differences"), by.get("{baseline}/differences.csv"), restore(by, baseline)]
}

test "a device's baselines are listed oldest first, with who saved each and when" {
  with_server(() => {
    (device, other) = (import_drive(), import_drive("Spare"))
    move_clock(24h)
    before = Clock.now()
    id = save_baseline(client("bo"), device, "Week 2").int_at("id")
    after = Clock.now()
    expect save_baseline(engineer(), other, "Week 2").status() == 201
    expect save_baseline(engineer(), device, "A trial").status() == 201
    expect listed_baselines(device) == ["As imported by ann", "Week 2 by bo", "A trial by ann"]

    page = engineer().get("{device}/baselines")
    expect page.int_at("items.1.id") == id and page.text_at("items.1.saved_at").ends_with("Z")
    expect before <= json.decode<Moment>(page.json_at("items.1.saved_at")) <= after
    expect refusal(engineer().get("/devices/99/baselines")) == "404 no_such_device"
  })
}

test "baselines are listed 100 at a time" {
  set_time_limit(2m)
  with_server(() => {
    device = import_drive()
    for week in 1..=101 {
      expect save_baseline(engineer(), device, "Week {week}").status() == 201
    }

    first = engineer().get("{device}/baselines")
    expect first.int_at("items.size") == 100
    rest = engineer().get("{device}/baselines?after={first.text_at("next")}")
    expect rest.int_at("items.size") == 2 and rest.text_at("items.1.name") == "Week 101"
  })
}

test "a baseline needs a device, and a good name that the device's others don't have" {
  with_server(() => {
    device = import_drive()
    expect save_baseline(client("bo"), device, "Week 2").status() == 201
    before = stored_baselines()
    expect push(engineer(), device, [(8192, 1, "900")]).status() == 204
    expect refusal(save_baseline(engineer(), device, "Week 2")) == "409 name_taken"
    expect refusal(save_baseline(engineer(), device, "As imported")) == "409 name_taken"
    expect refusal(save_baseline(engineer(), "/devices/99", "Week 3")) == "404 no_such_device"
    for name in ["", "a\0", "é".repeat(101)] {
      expect save_baseline(engineer(), device, name).status() == 400
    }

    expect stored_baselines() == before
    expect save_baseline(engineer(), device, "é".repeat(100)).status() == 201
  })
}

test "of two saves with one name at once, one is saved, and the other is told why not" {
  with_older_device(() => {
    replies =
      tasks.map_index(2, i => save_baseline(client(["ann", "bo"][i]), "/devices/1", "Week 2"))
    expect replies.map(reply => reply.status()).sorted() == [201, 409]
    expect replies.any(reply => reply.contains("name_taken")) and stored_baselines().size == 1
  })
}

test "a baseline holds only read-write entries, and the database refuses to change it" {
  with_server(() => {
    expect save_baseline(engineer(), import_drive(), "Week 2").status() == 201
    expect test_db.rows("""
      select distinct pair ->> 0 from baseline, jsonb_array_elements(content -> 'entries') pair
      """)
      == [["8192"]]

    before = stored_baselines()
    expect run_sql(["update baseline set content = '[]'"]) fails
    expect run_sql(["update baseline set saved_by = 'bo'"]) fails
    expect run_sql(["delete from baseline"]) fails

    expect stored_baselines() == before
  })
}

test "a device that was imported before there were baselines starts with none" {
  with_older_device(() => {
    expect listed_baselines("/devices/1").is_empty()
    expect save_baseline(engineer(), "/devices/1", "As imported").status() == 201
    expect listed_baselines("/devices/1") == ["As imported by ann"]
  })
}

test "a baseline is only found under its own device" {
  with_server(() => {
    (device, other) = (import_drive(), import_drive("Spare"))
    tune(other)  // So that its baseline would show, if it was restored to the wrong device.
    id = save_baseline(engineer(), other, "Week 2").int_at("id")
    before = stored_entries()
    cases: List<(Text, Str)> = [
      ("{device}/baselines/{id}", "404 no_such_baseline"),
      ("{device}/baselines/99", "404 no_such_baseline"),
      ("/devices/99/baselines/{id}", "404 no_such_device"),
      ("/devices/99/baselines/99", "404 no_such_device"),
    ]
    for (path, expected) in cases {
      for reply in use_baseline(engineer(), path) { expect refusal(reply) == expected }
    }

    expect stored_entries() == before
  })
}

test "only engineers use baselines" {
  with_server(() => {
    device = import_drive()
    for (by, status) in [(tool(), 403), (anonymous(), 401)] {
      expect save_baseline(by, device, "Week 2").status() == status
      expect by.get("{device}/baselines").status() == status
      for reply in use_baseline(by, as_imported(device)) { expect reply.status() == status }
    }
  })
}
