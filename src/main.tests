// These tests run the real server beside an empty database, on a simulated network and clock.
import keys { FakeKeys }
import sql
import tasks
import server/db { Schema }
import server/scenarios { Reply, TestClient, anonymous, wait }
import server/test_db
import ./model
import ./scenes/helpers/api {
  as_imported, baseline_paths, client, compare, copy_settings, engineer, push, refusal, restore,
  save_baseline, sheet_rows, tool,
}
import ./scenes/helpers/devices { import_entries, import_pair, pair_of }
import ./scenes/helpers/every_change { GoodChange, good_changes, with_each_good_change }

with scenarios, Keys, KeyChecks = test_keys()

// The test database accepts any client, so its password is empty.
pub fn test_keys() -> FakeKeys { FakeKeys.with_keys([("DATABASE_URL", "".bytes)]) }

const token_settings: [Str] = [
  "ENGINEER_TOKENS=ann:[REDACTED]ann,bo:[REDACTED]bo,both:[REDACTED]both",
  "TOOL_TOKENS=rig:[REDACTED]rig,both:[REDACTED]both",
]

pub fn with_server(scene: fn()) {
  test_db.run(main, database.Migrations.steps, settings: token_settings, scene)
}

// How many of the migrations each earlier release had.
pub table Release  | migrations: Size {
  first            | 8
  before_baselines | 11
}

// The scene starts on that release's tables, with these rows in them.
pub fn with_database_of(release: Release, inserts: [Sql], autostart: Bool, scene: fn()) {
  steps = database.Migrations.steps[..release.migrations]
  test_db.run(main, steps, autostart: autostart, settings: token_settings, inserts: inserts, scene)
}

// ## Baselines

test "a restore takes no body or an empty object, and no query" {
  with_server(() => {
    (ann, mixer) = (engineer(), import_pair("Mixer", 7))
    path = "{as_imported(mixer)}/restore"
    for good in [`{}`, ""] {
      expect push(ann, mixer, [(1, 1, "5"), (2, 1, "6")]).status() == 204
      for body in [`{"index": 1}`, `{oops`, `[]`, `null`] {
        expect ann.post(path, body).status() == 400
      }

      for query in ["dry_run=true", "index=1"] {
        expect ann.post("{path}?{query}", "").status() == 400
      }

      expect pair_of(mixer) == ["5", "6"]
      expect ann.post(path, good).status() == 204 and pair_of(mixer) == ["7", "7"]
    }
  })
}

// ## Every change

// It's refused after its caller is, and before its device is looked for.
fn expect_bad_request(change: GoodChange) {
  expect change.send(engineer()).status() == 400
  expect change.send(tool()).status() == 403 and change.send(anonymous()).status() == 401
  unknown = GoodChange { ..change, path: change.path.replace("/devices/1", "/devices/99") }
  expect unknown.send(engineer()).status() == 400
}

test "any change with a query parameter gets 400, and saves nothing" {
  set_time_limit(2m)
  with_each_good_change(change => {
    for query in ["dry_run=true", "dry_run", "id=1", "after=", "=", "&x=1", "%zz"] {
      expect_bad_request(GoodChange { ..change, path: "{change.path}?{query}" })
    }
  })
}

test "any change with more in its body than it understands gets 400, and saves nothing" {
  set_time_limit(2m)
  with_each_good_change(change => {
    with_a_field = if change.body == `{}` {
      `{"dry_run": true}`
    } else {
      `{"dry_run": true, ` + change.body[1..]
    }

    bodies: List<Text> = [with_a_field, change.body + `{}`, `{oops`, `[]`, `null`, `""`, " "]
    for body in bodies { expect_bad_request(GoodChange { ..change, body }) }
  })
}

test "a read ignores a query parameter, and a question mark alone isn't one" {
  with_server(() => {
    mixer = import_pair("Mixer", 7)
    expect tool().get("{mixer}/entries/1?x=1").status() == 200
    expect engineer().get("{mixer}/sheet.csv?x=1").status() == 200
    expect engineer().call("DELETE", "{mixer}/entries/1/1?", " \{ }\n").status() == 204
  })
}

// ## Waiting for a busy device

// A statement takes no time in a scene, so this stands in for a change to a large dictionary. It
// holds device 1's lock for this long, and runs `meanwhile` once it has it.
fn while_first_device_is_busy<T: Owned>(time: Duration, meanwhile: concurrent fn() -> T) -> T {
  var patient = test_db.of_scene()
  patient.idle_transaction_timeout = none
  with db.Pool = db.new_pool(), db.Db = patient {
    hold = tasks.all(
      () => db.transaction_no_retry(tx => {
        storage.change_device(edit tx, 1, :writes([]))
        wait(time)
      }),
      () => {
        wait(100ms)
        meanwhile()
      },
    )
    hold.1
  }
}

// Half a second from now, it expects a write to the device and its sheet within a second each.
fn expect_quick_answers(device: Str) {
  wait(500ms)
  ann = engineer().with_timeout(1s)
  expect ann.put("{device}/entries/1/1", `{"value": 7}`).end is :status(204)
  expect ann.get("{device}/sheet.csv").end is :status(200)
}

// It has a uint16 of 0 in each entry from 1 to `size`. Returns its path.
fn import_counters(size: Int) -> Text {
  zero: List<Str> = ["1 Count uint16 0"]
  import_entries("Counters", List.filled_by(size, at => (1 + at, "read_write", zero)))
}

// Writes 1 to each entry from 1 to `count`, all at once.
fn write_at_once(device: Str, count: Int) -> List<Reply> {
  ann = engineer().with_timeout(2m)
  tasks.map_index(count, at => ann.put("{device}/entries/{1 + at}/1", `{"value": 1}`))
}

fn count_ones() -> List<List<Text?>> {
  test_db.rows("select count(*) from entry where sub_entries -> 0 -> 1 ->> 'value' = '1'")
}

test "writes that wait for one device don't hold up another, and are all saved" {
  set_time_limit(2m)
  with_server(() => {
    (busy, mixer) = (import_counters(100), import_pair("Mixer", 7))
    (replies, _) = while_first_device_is_busy(5s, () => {
      tasks.all(() => write_at_once(busy, 100), () => expect_quick_answers(mixer))
    })

    expect replies.all(reply => reply.status() == 204) and count_ones() == [["100"]]
  })
}

// It's more than the server has database connections.
const crowd = 20

test "no kind of change holds up another device while it waits, however the id is written" {
  set_time_limit(2m)
  with_server(() => {
    (_, _, other) = (import_pair("Mixer", 7), import_pair("Source", 1), import_pair("Other", 1))
    for change in good_changes().filter(it => it.path.starts_with("/devices/1/")) {
      (replies, _) = while_first_device_is_busy(
        3s,
        () => tasks.all(
          () => tasks.map_index(crowd, zeros => {
            path = change.path.replace("/devices/", "/devices/{"0".repeat(zeros)}")
            GoodChange { ..change, path }.send(engineer())
          }),
          () => expect_quick_answers(other),
        ),
      )

      // A repeat of an addition, a removal or a save is refused.
      expect replies.any(reply => reply.status() < 300)
      expect replies.all(reply => reply.status() is 200 | 201 | 204 | 404 | 409)
      expect restore(engineer(), "/devices/1/baselines/1").status() == 204
    }
  })
}

test "copies that wait for one device hold up neither their spares nor other devices" {
  set_time_limit(2m)
  is_busy_the_source = each(true, false)
  with_server(() => {
    (busy, other) = (import_pair("Mixer", 7), import_pair("Other", 1))
    partners = List.filled_by(crowd, at => import_pair("Partner {at}", 1))
    (replies, _) = while_first_device_is_busy(
      5s,
      () => tasks.all(
        () => tasks.map(partners, partner => {
          (source, spare) = if is_busy_the_source { (busy, partner) } else { (partner, busy) }
          copy_settings(engineer(), source, spare)
        }),
        () => {
          expect_quick_answers(other)
          if is_busy_the_source {
            _ = tasks.map(partners, spare => expect_quick_answers(spare))
          }
        },
      ),
    )

    expect replies.all(reply => reply.status() == 200)
  })
}

// It's more than the 512 requests that the library runs at once by default.
test "a very long queue holds up no other device, and a write that gets 503 isn't saved" {
  set_time_limit(5m)
  with_server(() => {
    (busy, mixer) = (import_counters(700), import_pair("Mixer", 7))
    (replies, _) = while_first_device_is_busy(40s, () => {
      tasks.all(() => write_at_once(busy, 700), () => expect_quick_answers(mixer))
    })

    // Only the first has begun by the time that the others give up.
    refused = replies.filter(reply => reply.status() != 204)
    expect refused.size == 699 and count_ones() == [["1"]]
    expect refused.all(reply => reply.status() == 503 and reply.header("retry-after") != "")
    expect engineer().put("{busy}/entries/1/1", `{"value": 2}`).status() == 204
  })
}

test "a change whose body is still on its way doesn't hold up its own device" {
  with_server(() => {
    mixer = import_pair("Mixer", 7)
    long_batch = `{"writes": []}` + " ".repeat(2_100_000)  // So it's only read after sign-in.
    (reply, _) = tasks.all(
      () => engineer().with_slow_body(5s).post("{mixer}/writes", long_batch),
      () => expect_quick_answers(mixer),
    )
    expect reply.status() == 204
  })
}

// ## Against the model

// Most changes that are drawn get refused, so `fair_batch` and `fair_add` adjust theirs to pass.
type Action =
  | batch(List<model.Write>)
  | fair_batch(List<model.Write>)
  | write(model.Write)
  | add(model.Row)
  | fair_add(is_secret: Bool, model.SubIndex, model.Sample)
  | remove(model.Index, model.SubIndex)
  | import_other(model.OtherName)
  | save(model.BaselineName)
  | restore(u8)
  | copy_from(model.Source)

type Actions = List<Action> where it.size <= 12

fn Action.change(self, device: model.Device) -> model.Change {
  match self {
    :batch(writes) => :batch(writes)
    :fair_batch(writes) => :batch(device.allowed(writes))
    :write(write) => :write(write)
    :add(row) => :add(row)
    :fair_add(is_secret, sub_index, value) =>
      :add(model.Row { index: if is_secret { 1 } else { 0 }, sub_index, like: value, value })
    :remove(index, sub_index) => :remove(index, sub_index)
    :import_other(other) => :import_other(other)
    :save(baseline) => :save(baseline)
    :restore(choice) => :restore(choice % device.baselines.size)
    :copy_from(source) => :copy_from(source)
  }
}

// Returns the server's answer, in the model's form.
fn send(by: TestClient, change: model.Change) -> Text {
  entries = "/devices/1/entries"
  reply = match change {
    :batch(writes) =>
      push(by, "/devices/1", writes.map(write => (write.index, write.sub_index, write.value.json)))
    :write(write) =>
      by.put("{entries}/{write.index}/{write.sub_index}", "\{\"value\": {write.value.json}}")
    :add(row) => by.post("{entries}/{row.index}", row.json())
    :remove(index, sub_index) => by.delete("{entries}/{index}/{sub_index}")
    :import_other(other) => by.post("/devices", "\{\"name\": \"{other.name}\", \"entries\": []}")
    :save(baseline) => save_baseline(by, "/devices/1", baseline.name)
    :restore(position) => restore(by, baseline_paths("/devices/1")[position])
    :copy_from(source) => copy_settings(by, "/devices/{2 + source}", "/devices/1")
  }

  if reply.status() == 200 { return "200 {reply.body}" }
  if reply.status() < 300 { "{reply.status()}" } else { refusal(reply) }
}

fn compared_baselines() -> List<model.Compared> {
  page = engineer().get("/devices/1/baselines")
  List.filled_by(page.int_at("items.size"), at => {
    baseline = "/devices/1/baselines/{page.int_at("items.{at}.id")}"
    model.Compared {
      name: page.text_at("items.{at}.name"),
      reply: compare(baseline).body,
      sheet_rows: sheet_rows("{baseline}/differences.csv"),
    }
  })
}

fn server_state() -> model.State {
  devices = tool().get("/devices")

  // Only the database can say whether a write-only value was saved.
  secrets = test_db.rows("""
    select (pair -> 1 -> 'value')::text from entry, jsonb_array_elements(sub_entries) pair
    where device_id = 1 and rights = 'write_only' order by pair -> 0
    """)
  model.State {
    entries: List.filled_by(model.rights.size, at => tool().get("/devices/1/entries/{at}").body),
    sheet_rows: sheet_rows("/devices/1/sheet.csv"),
    secrets: secrets.map(cells => cells[0] else "null"),
    names: List
      .filled_by(devices.int_at("items.size"), at => devices.text_at("items.{at}.name"))
      .sorted(),
    baselines: compared_baselines(),
  }
}

// The device is 1, and its sources are 2 to 5.
fn import_with_sources(device: model.Device) {
  expect engineer().post("/devices", device.import_body()).status() == 201
  for source in 0..=3 {
    expect engineer().post("/devices", device.source_body(source)).status() == 201
  }
}

test "the server agrees with a plain list of sub-entries" (
  addresses: List<model.Write>,
  offered: List<model.Sample>,
  actions: Actions,
) {
  set_time_limit(5m)
  with_server(() => {
    var expected = model.Device.at(addresses, offered)
    import_with_sources(expected)
    expect server_state() == expected.state()
    for action in actions {
      change = action.change(expected)
      expect send(engineer(), change) == expected.answer(change)
      expect server_state() == expected.state()
    }
  })
}

// Drawn devices seldom share an address, so here each value meets each type, under all rights.
test "a copy agrees with the model for every pair of types" {
  set_time_limit(5m)
  held = each(model.Sample.zero, :negative, :widest, :yes, :word)
  first = 3 * each(0..3)
  offered = List.filled_by(15, at => model.Sample.all[(first + at % 3) % model.Sample.all.size])
  addresses =
    List.filled_by(12, at => model.Write { index: at / 3, sub_index: 1 + at % 3, value: held })
  with_server(() => {
    var expected = model.Device.at(addresses, offered)
    import_with_sources(expected)

    // The secrets go first, or a copy of one might only repeat what was there.
    for source in [1, 2, 0, 3] {
      expect send(engineer(), :copy_from(source)) == expected.answer(:copy_from(source))
      expect server_state() == expected.state()
    }
  })
}

const orders_of_three: [[Int; 3]] = [
  [0, 1, 2],
  [0, 2, 1],
  [1, 0, 2],
  [1, 2, 0],
  [2, 0, 1],
  [2, 1, 0],
]

// Returns the device as it's left by an order of the changes that gives these answers and this
// state.
fn explained_in_turn(
  before: model.Device,
  changes: [model.Change],
  answers: [Text],
  state: model.State,
) -> model.Device? {
  for order in orders_of_three {
    var device = copy before
    if order.all(at => device.answer(changes[at]) == answers[at]) and device.state() == state {
      return device
    }
  }

  none
}

// Each change races a copy of itself, and the change before it.
test "changes that overlap are answered and saved as if they had taken turns" (
  addresses: List<model.Write>,
  offered: List<model.Sample>,
  drawn: Actions,
) {
  set_time_limit(5m)

  // Few runs are made, so each one starts with a change of every kind that can succeed.
  write = model.Write { index: 0, sub_index: 1, value: :byte }
  every_kind: List<Action> = [
    :import_other(:pump),
    :fair_add(is_secret: false, 1, :zero),
    :write(write),
    :fair_batch([write]),
    :copy_from(0),
    :save(:week),
    :remove(0, 1),
    :restore(1),
  ]
  actions = every_kind + drawn
  with_server(() => {
    var expected = model.Device.at(addresses, offered)
    import_with_sources(expected)
    for at, action in actions {
      changes = [action, action, actions[max(at - 1, 0)]].map(raced => raced.change(expected))
      answers = tasks.map_index(3, i => send(client(["ann", "bo", "ann"][i]), changes[i]))
      expected = explained_in_turn(expected, changes, answers, server_state())
        else panic("no order of the changes explains {answers}")
    }
  })
}
