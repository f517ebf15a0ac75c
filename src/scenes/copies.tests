// Copying settings from one device to its spare.
import keys
import tasks
import server/scenarios { Reply, anonymous, becomes_true }
import server/test_db
import /src/main { test_keys, with_server }
import ./helpers/api {
  as_imported, client, copy_settings, differences, engineer, listed_baselines, refusal, retry_key,
  sheet_rows, tool, under_key, values_at,
}
import ./helpers/devices { import_entries, import_pair, old_drive_and_spare, pair_of, set_pair }
import ./helpers/tables { stored_entries }

with scenarios, Keys, keys.KeyChecks = test_keys()

// Returns an item such as "8192/2 does_not_fit" for each.
fn skipped(reply: Reply) -> List<Text> {
  List.filled_by(reply.int_at("skipped.size"), at => {
    item = "skipped.{at}"
    "{reply.int_at("{item}.index")}/{reply.int_at("{item}.sub_index")} {reply.text_at("{item}.code")}"
  })
}

test "a copy gives the spare the source's settings, and saves no baseline" {
  with_server(() => {
    (old_drive, spare) = old_drive_and_spare()
    before = sheet_rows("{old_drive}/sheet.csv")
    for _ in 0..2 {
      reply = copy_settings(engineer(), old_drive, spare)
      expect reply.status() == 200 and reply.body == `{"copied":3,"skipped":[]}`
    }

    expect values_at(spare, ["8192/1", "8192/2", "8192/3", "4120/1"])
      == ["900", "true", `"Line B"`, "222"]
    expect sheet_rows("{old_drive}/sheet.csv") == before
    expect listed_baselines(spare) == ["As imported by ann"]
    expect differences(as_imported(spare)) == ["8192/1 changed", "8192/3 changed"]
  })
}

test "a setting that other firmware can't take is listed, and doesn't stop the others" {
  with_server(() => {
    source = import_entries("Source", [
      (
        8192,
        "read_write",
        ["1 Speed uint16 900", "2 A uint16 300", "3 B boolean true", "4 C uint8 5"],
      ),
      (8193, "read_write", ["1 A uint8 7"]),
      (8194, "read_write", ["1 A uint8 8", "2 B uint8 9"]),
      (8195, "read_only", ["1 A uint8 6"]),
    ])
    spare = import_entries("Spare", [
      (
        8192,
        "read_write",
        ["1 Top-speed int32 0", "2 A uint8 0", "3 B uint8 0", "5 C uint8 1", "6 D uint8 2"],
      ),
      (8193, "read_only", ["1 A uint8 0"]),
      (8195, "read_write", ["1 A uint8 0"]),
    ])
    var expected = sheet_rows("{spare}/sheet.csv")
    expected[1] = "0x2000|Entry|read_write|1|Top-speed|int32|900"

    reply = copy_settings(engineer(), source, spare)
    expect reply.int_at("copied") == 1 and sheet_rows("{spare}/sheet.csv") == expected
    expect reply.json_at("skipped.0") == `{"index":8192,"sub_index":2,"code":"does_not_fit"}`
    expect skipped(reply) == [
      "8192/2 does_not_fit",
      "8192/3 does_not_fit",
      "8192/4 no_such_sub_entry",
      "8193/1 not_writable",
      "8194/1 no_such_entry",
      "8194/2 no_such_entry",
    ]
  })
}

test "a value is copied exactly, and is never converted to fit" {
  with_server(() => {
    source = import_entries("Source", [
      (
        1,
        "read_write",
        [
          "1 A uint64 18446744073709551615",
          "2 B uint64 18446744073709551615",
          "3 C int8 -1",
          `4 D string "7"`,
        ],
      ),
    ])
    spare = import_entries("Spare", [
      (1, "read_write", ["1 A uint64 0", "2 B int64 0", "3 C uint64 0", "4 D uint8 0"]),
    ])
    reply = copy_settings(engineer(), source, spare)
    expect reply.int_at("copied") == 1
    expect skipped(reply) == ["1/2 does_not_fit", "1/3 does_not_fit", "1/4 does_not_fit"]
    expect values_at(spare, ["1/1", "1/2", "1/3", "1/4"]) == ["18446744073709551615", "0", "0", "0"]
    expect copy_settings(engineer(), import_entries("Empty", []), spare).body
      == `{"copied":0,"skipped":[]}`
  })
}

test "a write-only setting reaches the spare's write-only entry, and nowhere that shows it" {
  with_server(() => {
    source = import_entries("Source", [
      (1, "write_only", [`1 Password string "sesame"`]),
      (2, "write_only", [`1 Password string "sesame"`]),
      (3, "read_write", [`1 Label string "Line B"`]),
    ])
    spare = import_entries("Spare", [
      (1, "write_only", [`1 Password string ""`]),
      (2, "read_write", [`1 Label string ""`]),
      (3, "write_only", [`1 Password string ""`]),
    ])
    reply = copy_settings(engineer(), source, spare)
    expect reply.int_at("copied") == 2 and skipped(reply) == ["2/1 write_only"]
    expect test_db.rows(
      "select sub_entries -> 0 -> 1 ->> 'value' from entry where device_id = 2 order by index"
    ) == [["sesame"], [""], ["Line B"]]
  })
}

test "a copy needs an engineer, and two devices that exist and differ" {
  with_server(() => {
    (old_drive, spare) = old_drive_and_spare()
    (ann, unknown, before) = (engineer(), "/devices/99", stored_entries())
    expect refusal(copy_settings(ann, unknown, spare)) == "404 no_such_device"
    expect refusal(copy_settings(ann, old_drive, unknown)) == "404 no_such_device"
    expect refusal(copy_settings(ann, unknown, unknown)) == "404 no_such_device"
    expect refusal(copy_settings(ann, spare, spare)) == "422 same_device"
    for body in [`{}`, `{"from": "Old drive"}`] {
      expect ann.post("{spare}/copy", body).status() == 400
    }

    expect copy_settings(tool(), old_drive, spare).status() == 403
    expect copy_settings(anonymous(), old_drive, spare).status() == 401
    expect stored_entries() == before
  })
}

test "whatever fails, a copy is saved whole or not at all, and a retry gets its report" {
  set_time_limit(5m)
  with_server(() => {
    (source, spare) = (import_pair("Source", 7), import_pair("Spare", 0))
    ann = under_key(retry_key)
    reply = simulate(() => copy_settings(ann, source, spare))
    stored = test_db.rows(
      "select distinct sub_entries -> 0 -> 1 ->> 'value' from entry where device_id = 2"
    )
    expect stored == [["7"]] or (stored == [["0"]] and reply.end is not :status(200))
    expect becomes_true(1m, () => copy_settings(ann, source, spare).end is :status(200))
    expect copy_settings(ann, source, spare).body == `{"copied":2,"skipped":[]}`
    expect pair_of(spare) == ["7", "7"]
  })
}

test "a copy never has part of a batch" {
  set_time_limit(5m)
  with_server(() => {
    (source, spare) = (import_pair("Source", 0), import_pair("Spare", 0))
    for round in 1..=6 {
      // The tasks start in another order in each round.
      _ = tasks.map_index(3, i => {
        if (i + round) % 3 == 0 {
          expect copy_settings(client("bo"), source, spare).int_at("copied") == 2
        } else {
          set_pair(source, 10 * round + i)
        }
      })

      pair = pair_of(spare)
      expect pair[0] == pair[1]
    }
  })
}

test "copies in opposite directions take turns, and don't swap the values" {
  with_server(() => {
    devices = [import_pair("First", 1), import_pair("Second", 2)]
    statuses = tasks.map_index(2, i => {
      copy_settings(client(["ann", "bo"][i]), devices[i], devices[1 - i]).status()
    })

    expect statuses == [200, 200] and pair_of(devices[0]) == pair_of(devices[1])
  })
}
