// Who may call each route.
import keys
import server/access_test { Customer }
import server/scenarios { anonymous }
import server/test_db
import /src/main { test_keys, with_server }
import ./helpers/api {
  add_sub_entry, as_imported, client, copy_settings, engineer, push, restore, save_baseline, tool,
}
import ./helpers/devices { drive, import_drive }

with scenarios, Keys, keys.KeyChecks = test_keys()

fn set_up_team(name: Str) -> Customer {
  (ann, device) = (engineer(), import_drive(name))
  expect push(ann, device, [(8192, 1, "900")]).status() == 204
  expect ann.put("{device}/entries/8192/1", `{"value": 1}`).status() == 204
  expect add_sub_entry(ann, "{device}/entries/8192", "4 Step uint8 9").status() == 204
  expect ann.delete("{device}/entries/8192/4").status() == 204
  expect save_baseline(ann, device, "Week 2").status() == 201
  expect restore(ann, as_imported(device)).status() == 204
  expect copy_settings(ann, device, import_drive("{name}'s spare")).status() == 200
  Customer {
    people: [ann, tool()],
    refused: [
      (tool(), "POST PUT DELETE /*"),
      (tool(), "GET /devices/:id/sheet.csv"),
      (tool(), "GET /devices/:id/baselines/*"),
    ],
    never_changes: [
      ([tool()], "select * from entry"),
      ([tool()], "select * from device"),
      ([tool()], "select * from baseline"),
    ],
  }
}

test "engineers and tools list the devices, and strangers can't" {
  with_server(() => {
    expect engineer().get("/devices").int_at("items.size") == 0
    expect tool().get("/devices").int_at("items.size") == 0
    expect anonymous().get("/devices").status() == 401
    expect client("mallory").get("/devices").status() == 401
  })
}

test "only engineers import" {
  with_server(() => {
    expect anonymous().post("/devices", drive).status() == 401
    expect tool().post("/devices", drive).status() == 403
    expect client("both").post("/devices", drive).status() == 403
  })
}

// One team shares every device, so this is about roles. It covers any route that's added.
test "a tool changes nothing and gets no sheet or baseline, and a made-up token gets nowhere" {
  set_time_limit(5m)
  access_test.run(with_server, set_up_team, [:shared("/*")], read_rows: test_db.rows)
}
