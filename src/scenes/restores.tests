// Restoring a baseline.
import keys
import sql
import tasks
import server/scenarios
import server/test_db
import /src/main { test_keys, with_server }
import ./helpers/api {
  add_sub_entry, baseline_paths, client, compare, differences, engineer, new_baseline_path, push,
  refusal, restore, save_baseline, tool, value_at,
}
import ./helpers/devices { import_drive, tune, with_older_device }
import ./helpers/tables { stored_baselines }

with scenarios, Keys, keys.KeyChecks = test_keys()

// Returns the number before and the number now, for each difference.
fn differing_values(baseline: Str) -> List<(Int, Int)> {
  reply = compare(baseline)
  List.filled_by(reply.int_at("differences.size"), at => {
    (reply.int_at("differences.{at}.before.value"), reply.int_at("differences.{at}.now.value"))
  })
}

test "a restore brings back the read-write entries, and leaves all else as it is" {
  with_server(() => {
    (device, other) = (import_drive(), import_drive("Spare"))
    ramp = tool().get("{device}/entries/8192").body
    week_2 = new_baseline_path(device, "Week 2")
    tune(device)
    trial = new_baseline_path(device, "Trial")
    expect add_sub_entry(engineer(), "{device}/entries/12288", "2 Open boolean true").status()
      == 204
    expect push(engineer(), other, [(8192, 1, "7")]).status() == 204
    others: Sql =
      "select * from entry where (device_id = 2 or index <> 8192) order by device_id, index"
    before = (test_db.rows(others), stored_baselines())

    expect restore(engineer(), week_2).status() == 204
    expect tool().get("{device}/entries/8192").body == ramp and value_at(device, "8192/0") == "4"
    expect (test_db.rows(others), stored_baselines()) == before
    expect value_at(device, "12288/0") == "2"
    expect test_db.rows(
      "select sub_entries -> 0 -> 1 ->> 'value' from entry where device_id = 1 and index = 12288"
    ) == [["swordfish"]]

    expect differences(week_2).is_empty()
    expect differences(trial)
      == ["8192/0 changed", "8192/1 changed", "8192/3 added", "8192/4 removed", "8192/6 removed"]
    values = ["0.before", "0.now", "1.before", "1.now"]
    expect values.map(side => compare(trial).int_at("differences.{side}.value"))
      == [5, 4, 900, 1500]
  })
}

test "a restore brings back a sub-entry's type" {
  with_server(() => {
    (ann, device) = (engineer(), import_drive())
    (week_2, speed) = (new_baseline_path(device, "Week 2"), "{device}/entries/8192/1")
    expect ann.delete(speed).status() == 204
    expect add_sub_entry(ann, "{device}/entries/8192", "1 Speed int32 1500").status() == 204
    expect compare(week_2).json_at("differences")
      == `[{"index":8192,"sub_index":1,"change":"changed","before":{"name":"Speed","type":"uint16","value":1500},"now":{"name":"Speed","type":"int32","value":1500}}]`
    expect ann.put(speed, `{"value": 100000}`).status() == 204

    expect restore(ann, week_2).status() == 204
    expect ann.get(speed).body == `{"sub_index":1,"name":"Speed","type":"uint16","value":1500}`
    expect refusal(ann.put(speed, `{"value": 100000}`)) == "422 does_not_fit"
  })
}

test "whatever fails, a restore is saved whole or not at all" {
  set_time_limit(5m)
  with_older_device(() => {
    zeros = new_baseline_path("/devices/1", "Zeros")
    expect push(engineer(), "/devices/1", [(1, 1, "7"), (2, 1, "7")]).status() == 204
    reply = simulate(() => restore(engineer(), zeros))
    stored = test_db.rows("select distinct sub_entries -> 0 -> 1 ->> 'value' from entry")
    expect stored == [["0"]] or (stored == [["7"]] and reply.end is not :status(204))
  })
}

test "a save, a comparison or a restore never has part of a batch" {
  set_time_limit(5m)
  with_older_device(() => {
    device = "/devices/1"
    zeros = new_baseline_path(device, "Zeros")
    for round in 1..=6 {
      _ = tasks.map_index(5, i => {
        // The tasks start in another order in each round.
        match (i + round) % 5 {
          0 | 3 => {
            number = "{10 * round + i}"
            expect push(engineer(), device, [(1, 1, number), (2, 1, number)]).status() == 204
          }
          1 => expect save_baseline(client("bo"), device, "Round {round}").status() == 201
          2 => expect restore(client("bo"), zeros).status() == 204
          else => {
            pairs = differing_values(zeros)
            expect pairs.is_empty() or pairs == [pairs[0], pairs[0]]
          }
        }
      })
    }

    expect push(engineer(), device, [(1, 1, "255"), (2, 1, "255")]).status() == 204
    for baseline in baseline_paths(device) {
      pairs = differing_values(baseline)
      expect pairs.size == 2 and pairs[0] == pairs[1]
    }
  })
}
