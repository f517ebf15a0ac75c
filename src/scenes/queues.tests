// Changes that wait for a busy device don't hold up the others.
import keys
import tasks
import server/db
import server/scenarios { Reply, wait }
import server/test_db
import /src/main { test_keys, with_server }
import /src/storage
import ./helpers/api { copy_settings, engineer, restore }
import ./helpers/devices { import_entries, import_pair }
import ./helpers/every_change { GoodChange, good_changes }

with scenarios, Keys, keys.KeyChecks = test_keys()

// It's more than the server has database connections.
const crowd = 20

// A statement takes no time in a scene, so this stands in for a change to a large dictionary. It
// holds device 1's lock for this long, and runs `meanwhile` once it has it.
fn while_first_device_is_busy<T: Owned>(time: Duration, meanwhile: concurrent fn() -> T) -> T {
  var patient = test_db.of_scene()
  patient.idle_transaction_timeout = none
  with db.Pool = db.new_pool(), db.Db = patient {
    hold = tasks.all(
      () => db.transaction_no_retry(tx => {
        storage.change_device(edit tx, 1, :writes([]))
        wait(time)
      }),
      () => {
        wait(100ms)
        meanwhile()
      },
    )
    hold.1
  }
}

// Half a second from now, it expects a write to the device and its sheet within a second each.
fn expect_quick_answers(device: Str) {
  wait(500ms)
  ann = engineer().with_timeout(1s)
  expect ann.put("{device}/entries/1/1", `{"value": 7}`).end is :status(204)
  expect ann.get("{device}/sheet.csv").end is :status(200)
}

// It has a uint16 of 0 in each entry from 1 to `size`. Returns its path.
fn import_counters(size: Int) -> Text {
  zero: List<Str> = ["1 Count uint16 0"]
  import_entries("Counters", List.filled_by(size, at => (1 + at, "read_write", zero)))
}

// Writes 1 to each entry from 1 to `count`, all at once.
fn write_at_once(device: Str, count: Int) -> List<Reply> {
  ann = engineer().with_timeout(2m)
  tasks.map_index(count, at => ann.put("{device}/entries/{1 + at}/1", `{"value": 1}`))
}

fn count_ones() -> List<List<Text?>> {
  test_db.rows("select count(*) from entry where sub_entries -> 0 -> 1 ->> 'value' = '1'")
}

test "writes that wait for one device don't hold up another, and are all saved" {
  set_time_limit(2m)
  with_server(() => {
    (busy, mixer) = (import_counters(100), import_pair("Mixer", 7))
    (replies, _) = while_first_device_is_busy(5s, () => {
      tasks.all(() => write_at_once(busy, 100), () => expect_quick_answers(mixer))
    })

    expect replies.all(reply => reply.status() == 204) and count_ones() == [["100"]]
  })
}

test "no kind of change holds up another device while it waits, however the id is written" {
  set_time_limit(2m)
  with_server(() => {
    (_, _, other) = (import_pair("Mixer", 7), import_pair("Source", 1), import_pair("Other", 1))
    for change in good_changes().filter(it => it.path.starts_with("/devices/1/")) {
      (replies, _) = while_first_device_is_busy(
        3s,
        () => tasks.all(
          () => tasks.map_index(crowd, zeros => {
            path = change.path.replace("/devices/", "/devices/{"0".repeat(zeros)}")
            GoodChange { ..change, path }.send(engineer())
          }),
          () => expect_quick_answers(other),
        ),
      )

      // A repeat of an addition, a removal or a save is refused.
      expect replies.any(reply => reply.status() < 300)
      expect replies.all(reply => reply.status() is 200 | 201 | 204 | 404 | 409)
      expect restore(engineer(), "/devices/1/baselines/1").status() == 204
    }
  })
}

test "copies that wait for one device hold up neither their spares nor other devices" {
  set_time_limit(2m)
  is_busy_the_source = each(true, false)
  with_server(() => {
    (busy, other) = (import_pair("Mixer", 7), import_pair("Other", 1))
    partners = List.filled_by(crowd, at => import_pair("Partner {at}", 1))
    (replies, _) = while_first_device_is_busy(
      5s,
      () => tasks.all(
        () => tasks.map(partners, partner => {
          (source, spare) = if is_busy_the_source { (busy, partner) } else { (partner, busy) }
          copy_settings(engineer(), source, spare)
        }),
        () => {
          expect_quick_answers(other)
          if is_busy_the_source {
            _ = tasks.map(partners, spare => expect_quick_answers(spare))
          }
        },
      ),
    )

    expect replies.all(reply => reply.status() == 200)
  })
}

// It's more than the 512 requests that the library runs at once by default.
test "a very long queue holds up no other device, and a write that gets 503 isn't saved" {
  set_time_limit(5m)
  with_server(() => {
    (busy, mixer) = (import_counters(700), import_pair("Mixer", 7))
    (replies, _) = while_first_device_is_busy(40s, () => {
      tasks.all(() => write_at_once(busy, 700), () => expect_quick_answers(mixer))
    })

    // Only the first has begun by the time that the others give up.
    refused = replies.filter(reply => reply.status() != 204)
    expect refused.size == 699 and count_ones() == [["1"]]
    expect refused.all(reply => reply.status() == 503 and reply.header("retry-after") != "")
    expect engineer().put("{busy}/entries/1/1", `{"value": 2}`).status() == 204
  })
}

test "a change whose body is still on its way doesn't hold up its own device" {
  with_server(() => {
    mixer = import_pair("Mixer", 7)
    long_batch = `{"writes": []}` + " ".repeat(2_100_000)  // So it's only read after sign-in.
    (reply, _) = tasks.all(
      () => engineer().with_slow_body(5s).post("{mixer}/writes", long_batch),
      () => expect_quick_answers(mixer),
    )
    expect reply.status() == 204
  })
}
