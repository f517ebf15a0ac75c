// The callers, their requests, and what they can read back. A device, an entry or a baseline is
// given by its path.
import csv
import json
import server/scenarios { Reply, TestClient, as_user }

// ## Callers

pub fn client(name: Str) -> TestClient {
  as_user(name).with_header("authorization", "Bearer [REDACTED]{name}")
}

pub fn engineer() -> TestClient { client("ann") }

pub fn tool() -> TestClient { client("rig") }

pub fn under_key(key: Str) -> TestClient { engineer().with_header("idempotency-key", key) }

pub const retry_key: Str = "a-key-that-is-long-enough"

// ## Changing

// Each write is an index, a sub-index and the JSON of a value.
pub fn push(by: TestClient, device: Str, writes: [(Int, Int, Str)]) -> Reply {
  items = writes.map(
    ((
      index,
      sub_index,
      value,
    )) => "\{\"index\": {index}, \"sub_index\": {sub_index}, \"value\": {value}}"
  )
  by.post("{device}/writes", "\{\"writes\": [{items.join(", ")}]}")
}

// A sub-entry is given as its sub-index, name, type and JSON value, as in "1 Speed uint16 900".
pub fn sub_entry_json(sub_entry: Str) -> Text {
  words = sub_entry.words().list()
  "\{\"sub_index\": {words[0]}, \"name\": \"{words[1]}\", \"type\": \"{words[2]}\", \"value\": {words[3..].join(" ")}}"
}

pub fn add_sub_entry(by: TestClient, entry: Str, sub_entry: Str) -> Reply {
  by.post(entry, sub_entry_json(sub_entry))
}

pub fn save_baseline(by: TestClient, device: Str, name: Str) -> Reply {
  by.post("{device}/baselines", json.object().put("name", name).finish())
}

// Saves a baseline as Bo, and returns its path.
pub fn new_baseline_path(device: Str, name: Str) -> Text {
  "{device}/baselines/{save_baseline(client("bo"), device, name).int_at("id")}"
}

pub fn restore(by: TestClient, baseline: Str) -> Reply { by.post("{baseline}/restore", "") }

pub fn copy_settings(by: TestClient, source: Str, spare: Str) -> Reply {
  by.post("{spare}/copy", "\{\"from\": {source.trim_prefix("/devices/")}}")
}

// ## Reading

pub fn refusal(reply: Reply) -> Text { "{reply.status()} {reply.text_at("code")}" }

// Returns the JSON of the value at an address such as "8192/1".
pub fn value_at(device: Str, address: Str) -> Text {
  tool().get("{device}/entries/{address}").json_at("value")
}

pub fn values_at(device: Str, addresses: [Str]) -> List<Text> {
  addresses.map(address => value_at(device, address))
}

// Returns the rows below the headings, with a bar between the cells.
pub fn sheet_rows(path: Str) -> List<Text> {
  csv.rows(engineer().get(path).body, ',')[1..].map(cells => cells.join("|"))
}

// Returns the names on a page of devices or baselines.
pub fn listed_names(page: Reply) -> List<Text> {
  List.filled_by(page.int_at("items.size"), at => page.text_at("items.{at}.name"))
}

// Returns the first page, with an item such as "Week 2 by bo" for each baseline.
pub fn listed_baselines(device: Str) -> List<Text> {
  page = engineer().get("{device}/baselines")
  List.filled_by(page.int_at("items.size"), at => {
    "{page.text_at("items.{at}.name")} by {page.text_at("items.{at}.saved_by")}"
  })
}

pub fn baseline_paths(device: Str) -> List<Text> {
  page = engineer().get("{device}/baselines")
  List.filled_by(
    page.int_at("items.size"),
    at => "{device}/baselines/{page.int_at("items.{at}.id")}",
  )
}

pub fn as_imported(device: Str) -> Text { baseline_paths(device)[0] }

pub fn compare(baseline: Str) -> Reply { engineer().get("{baseline}/differences") }

// Returns an item such as "8192/1 changed" for each difference.
pub fn differences(baseline: Str) -> List<Text> {
  reply = compare(baseline)
  List.filled_by(reply.int_at("differences.size"), at => {
    item = "differences.{at}"
    "{reply.int_at("{item}.index")}/{reply.int_at("{item}.sub_index")} {reply.text_at("{item}.change")}"
  })
}
