// Compares the server with the plain model in src/model.tests.
import keys
import tasks
import server/scenarios { TestClient }
import server/test_db
import /src/main { test_keys, with_server }
import /src/model
import ./helpers/api {
  baseline_paths, client, compare, copy_settings, engineer, listed_names, push, refusal, restore,
  save_baseline, sheet_rows, tool,
}

with scenarios, Keys, keys.KeyChecks = test_keys()

// Most changes that are drawn get refused, so `fair_batch` and `fair_add` adjust theirs to pass.
type Action =
  | batch(List<model.Write>)
  | fair_batch(List<model.Write>)
  | write(model.Write)
  | add(model.Row)
  | fair_add(is_secret: Bool, model.SubIndex, model.Sample)
  | remove(model.Index, model.SubIndex)
  | import_other(model.OtherName)
  | save(model.BaselineName)
  | restore(u8)
  | copy_from(model.Source)

type Actions = List<Action> where it.size <= 12

fn Action.change(self, device: model.Device) -> model.Change {
  match self {
    :batch(writes) => :batch(writes)
    :fair_batch(writes) => :batch(device.allowed(writes))
    :write(write) => :write(write)
    :add(row) => :add(row)
    :fair_add(is_secret, sub_index, value) =>
      :add(model.Row { index: if is_secret { 1 } else { 0 }, sub_index, like: value, value })
    :remove(index, sub_index) => :remove(index, sub_index)
    :import_other(other) => :import_other(other)
    :save(baseline) => :save(baseline)
    :restore(choice) => :restore(choice % device.baselines.size)
    :copy_from(source) => :copy_from(source)
  }
}

// Returns the server's answer, in the model's form.
fn send(by: TestClient, change: model.Change) -> Text {
  entries = "/devices/1/entries"
  reply = match change {
    :batch(writes) =>
      push(by, "/devices/1", writes.map(write => (write.index, write.sub_index, write.value.json)))
    :write(write) =>
      by.put("{entries}/{write.index}/{write.sub_index}", "\{\"value\": {write.value.json}}")
    :add(row) => by.post("{entries}/{row.index}", row.json())
    :remove(index, sub_index) => by.delete("{entries}/{index}/{sub_index}")
    :import_other(other) => by.post("/devices", "\{\"name\": \"{other.name}\", \"entries\": []}")
    :save(baseline) => save_baseline(by, "/devices/1", baseline.name)
    :restore(position) => restore(by, baseline_paths("/devices/1")[position])
    :copy_from(source) => copy_settings(by, "/devices/{2 + source}", "/devices/1")
  }

  if reply.status() == 200 { return "200 {reply.body}" }
  if reply.status() < 300 { "{reply.status()}" } else { refusal(reply) }
}

fn compared_baselines() -> List<model.Compared> {
  page = engineer().get("/devices/1/baselines")
  List.filled_by(page.int_at("items.size"), at => {
    baseline = "/devices/1/baselines/{page.int_at("items.{at}.id")}"
    model.Compared {
      name: page.text_at("items.{at}.name"),
      reply: compare(baseline).body,
      sheet_rows: sheet_rows("{baseline}/differences.csv"),
    }
  })
}

fn server_state() -> model.State {
  // Only the database can say whether a write-only value was saved.
  secrets = test_db.rows("""
    select (pair -> 1 -> 'value')::text from entry, jsonb_array_elements(sub_entries) pair
    where device_id = 1 and rights = 'write_only' order by pair -> 0
    """)
  model.State {
    entries: List.filled_by(model.rights.size, at => tool().get("/devices/1/entries/{at}").body),
    sheet_rows: sheet_rows("/devices/1/sheet.csv"),
    secrets: secrets.map(cells => cells[0] else "null"),
    names: listed_names(tool().get("/devices")).sorted(),
    baselines: compared_baselines(),
  }
}

// The device is 1, and its sources are 2 to 5.
fn import_with_sources(device: model.Device) {
  expect engineer().post("/devices", device.import_body()).status() == 201
  for source in 0..=3 {
    expect engineer().post("/devices", device.source_body(source)).status() == 201
  }
}

const orders_of_three: [[Int; 3]] = [
  [0, 1, 2],
  [0, 2, 1],
  [1, 0, 2],
  [1, 2, 0],
  [2, 0, 1],
  [2, 1, 0],
]

// Returns the device as it's left by an order of the changes that gives these answers and this
// state.
fn explained_in_turn(
  before: model.Device,
  changes: [model.Change],
  answers: [Text],
  state: model.State,
) -> model.Device? {
  for order in orders_of_three {
    var device = copy before
    if order.all(at => device.answer(changes[at]) == answers[at]) and device.state() == state {
      return device
    }
  }

  none
}

test "the server agrees with a plain list of sub-entries" (
  addresses: List<model.Write>,
  offered: List<model.Sample>,
  actions: Actions,
) {
  set_time_limit(5m)
  with_server(() => {
    var expected = model.Device.at(addresses, offered)
    import_with_sources(expected)
    expect server_state() == expected.state()
    for action in actions {
      change = action.change(expected)
      expect send(engineer(), change) == expected.answer(change)
      expect server_state() == expected.state()
    }
  })
}

// Drawn devices seldom share an address, so here each value meets each type, under all rights.
test "a copy agrees with the model for every pair of types" {
  set_time_limit(5m)
  held = each(model.Sample.zero, :negative, :widest, :yes, :word)
  first = 3 * each(0..3)
  offered = List.filled_by(15, at => model.Sample.all[(first + at % 3) % model.Sample.all.size])
  addresses =
    List.filled_by(12, at => model.Write { index: at / 3, sub_index: 1 + at % 3, value: held })
  with_server(() => {
    var expected = model.Device.at(addresses, offered)
    import_with_sources(expected)

    // The secrets go first, or a copy of one might only repeat what was there.
    for source in [1, 2, 0, 3] {
      expect send(engineer(), :copy_from(source)) == expected.answer(:copy_from(source))
      expect server_state() == expected.state()
    }
  })
}

// Each change races a copy of itself, and the change before it.
test "changes that overlap are answered and saved as if they had taken turns" (
  addresses: List<model.Write>,
  offered: List<model.Sample>,
  drawn: Actions,
) {
  set_time_limit(5m)

  // Few runs are made, so each one starts with a change of every kind that can succeed.
  write = model.Write { index: 0, sub_index: 1, value: :byte }
  every_kind: List<Action> = [
    :import_other(:pump),
    :fair_add(is_secret: false, 1, :zero),
    :write(write),
    :fair_batch([write]),
    :copy_from(0),
    :save(:week),
    :remove(0, 1),
    :restore(1),
  ]
  actions = every_kind + drawn
  with_server(() => {
    var expected = model.Device.at(addresses, offered)
    import_with_sources(expected)
    for at, action in actions {
      changes = [action, action, actions[max(at - 1, 0)]].map(raced => raced.change(expected))
      answers = tasks.map_index(3, i => send(client(["ann", "bo", "ann"][i]), changes[i]))
      expected = explained_in_turn(expected, changes, answers, server_state())
        else panic("no order of the changes explains {answers}")
    }
  })
}
