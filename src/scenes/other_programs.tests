// What Postgres refuses from another program, and what the server does with the rest.
import keys
import sim
import sql
import server/scenarios { becomes_true, checkpoint, start, start_command }
import /src/main { test_keys, with_database_of, with_server }
import ./helpers/api {
  as_imported, copy_settings, differences, engineer, push, restore, save_baseline, tool, value_at,
}
import ./helpers/devices { import_drive, import_pair, old_drive_and_spare }
import ./helpers/tables { run_sql, store_directly, stored_baselines, stored_entries }

with scenarios, Keys, keys.KeyChecks = test_keys()

// ## What Postgres refuses

test "the database itself refuses a wrong count, and a change to a constant or read-only entry" {
  with_server(() => {
    _ = import_drive()
    before = stored_entries()
    expect run_sql(["update entry set sub_zero = 5 where index = 8192"]) fails
    for index in [4096, 4120] {
      expect run_sql(["update entry set rights = 'read_write' where index = {index}"]) fails
      expect run_sql(["delete from entry where index = {index}"]) fails
    }

    expect stored_entries() == before
    run_sql(["update entry set name = 'Slope' where index = 8192"])
    expect stored_entries() != before
  })
}

test "the database refuses a list whose length isn't its count of sub-entries" {
  with_server(() => {
    device = import_drive()
    before = stored_entries()
    for index in [8192, 8193] {  // One is updated, and one is new.
      for beside_one in ["1", "0", "256", "-1", "1.0", "1.5", `"1"`, `"2"`, "null", "[2]"] {
        expect store_directly(index, 2, ["1", beside_one]) fails
        expect store_directly(index, 1, ["1", beside_one]) fails
      }
    }

    expect stored_entries() == before
    store_directly(8192, 3, ["255", "1", "10"])
    store_directly(8193, 0, [])
    expect value_at(device, "8192/0") == "3" and value_at(device, "8192/255") == "9"
    expect value_at(device, "8193/0") == "0"
  })
}

test "the database refuses to truncate the entries or the baselines" {
  with_server(() => {
    _ = import_drive()
    before = (stored_entries(), stored_baselines())
    expect run_sql(["truncate entry"]) fails
    expect run_sql(["truncate baseline"]) fails
    expect run_sql(["truncate device cascade"]) fails
    expect (stored_entries(), stored_baselines()) == before
  })
}

// ## What an earlier release let in

test "a list that got past the first release's check stops the upgrade, until it's repaired" {
  inserts: [Sql] = ["insert into device (name) values ('Drive')"]
  with_database_of(:first, inserts, autostart: false, () => {
    store_directly(8192, 2, ["1", each("1", "0")])
    since = checkpoint()
    expect start_command("").wait_for_exit(10s) == 2
    expect since.was_logged("violates sub_indexes_are_counted")

    store_directly(8192, 2, ["1", "2"])
    start([])
    expect becomes_true(10s, () => tool().get("/devices").end is :status(200))
    expect value_at("/devices/1", "8192/0") == "2"
  })
}

test "such a list in a constant entry is repaired with the table's triggers off" {
  inserts: [Sql] = [
    "insert into device (name) values ('Drive')",
    """
      insert into entry values (1, 4096, 'Type', 'constant', 1,
        '[[0, \{"name": "Step", "type": "uint8", "value": 9}]]')
      """,
  ]
  with_database_of(:first, inserts, autostart: false, () => {
    expect start_command("").wait_for_exit(10s) == 2
    repair: sql.Statement =
      "update entry set sub_entries = jsonb_set(sub_entries, array['0', '0'], '1')"
    expect run_sql([repair]) fails
    run_sql([
      "alter table entry disable trigger user",
      repair,
      "alter table entry enable trigger user",
    ])

    start([])
    expect becomes_true(10s, () => tool().get("/devices").end is :status(200))
    expect value_at("/devices/1", "4096/1") == "9"
    expect run_sql(["delete from entry"]) fails
  })
}

// ## What Postgres lets in

test "an entry that another program added is a difference, and stops a restore that would leave it" {
  sim.allow_panics(1)  // It breaks what `restore` requires.
  with_server(() => {
    device = import_drive()
    expect push(engineer(), device, [(8192, 1, "900")]).status() == 204
    store_directly(9000, 1, ["1"])
    expect differences(as_imported(device)) == ["8192/1 changed", "9000/0 added", "9000/1 added"]
    before = stored_entries()
    expect restore(engineer(), as_imported(device)).status() == 500
    expect stored_entries() == before
  })
}

test "an entry that another program deleted is on the sheet of differences, and stops a restore" {
  sim.allow_panics(1)  // The restore breaks what it requires.
  with_server(() => {
    baseline = as_imported(import_pair("Mixer", 7))
    run_sql(["delete from entry where index = 2"])

    expect differences(baseline) == ["2/0 removed", "2/1 removed"]
    sheet = engineer().get("{baseline}/differences.csv")
    expect sheet.status() == 200
    expect sheet.body.lines()[1..] == [
      "0x0002,,0,removed,Number of sub-entries,uint8,1,,,",
      "0x0002,,1,removed,Speed,uint8,7,,,",
    ]

    expect push(engineer(), "/devices/1", [(1, 1, "5")]).status() == 204
    before = stored_entries()
    expect restore(engineer(), baseline).status() == 500 and stored_entries() == before
  })
}

test "a misfit that another program stored can't get into a baseline, and a restore repairs it" {
  with_server(() => {
    device = import_drive()
    run_sql([
      """
        update entry set sub_entries = replace(sub_entries::text, '1500', '70000')::jsonb
        where index = 8192
        """,
    ])

    expect save_baseline(engineer(), device, "Week 2").status() == 500
      and stored_baselines().size == 1
    expect differences(as_imported(device)) == ["8192/1 changed"]
    expect restore(engineer(), as_imported(device)).status() == 204
    expect value_at(device, "8192/1") == "1500"
  })
}

test "a misfit that another program stored isn't copied, and a copy onto it repairs it" {
  with_server(() => {
    (old_drive, spare) = old_drive_and_spare()
    run_sql([
      """
        update entry set sub_entries = replace(sub_entries::text, '1500', '70000')::jsonb
        where device_id = 2 and index = 8192
        """,
    ])

    before = stored_entries()
    expect copy_settings(engineer(), spare, old_drive).status() == 500
    expect stored_entries() == before
    expect copy_settings(engineer(), old_drive, spare).status() == 200
    expect value_at(spare, "8192/1") == "900"
  })
}
