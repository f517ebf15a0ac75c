// The devices that several subjects' tests use. Each `import_` function returns its device's path.
import sql
import /src/main { with_database_of }
import ./api { add_sub_entry, engineer, push, sub_entry_json, values_at }

pub fn import_device(body: Str) -> Text {
  "/devices/{engineer().post("/devices", body).int_at("id")}"
}

// Each entry is an index, its rights, and sub-entries such as "1 Speed uint16 900".
pub fn device_json(name: Str, entries: [(Int, Str, List<Str>)]) -> Text {
  items = entries.map(((index, rights, sub_entries)) => {
    rows = sub_entries.map(sub_entry => sub_entry_json(sub_entry))
    "\{\"index\": {index}, \"name\": \"Entry\", \"rights\": \"{rights}\", \"sub_entries\": [{rows.join(", ")}]}"
  })

  "\{\"name\": \"{name}\", \"entries\": [{items.join(", ")}]}"
}

pub fn import_entries(name: Str, entries: [(Int, Str, List<Str>)]) -> Text {
  import_device(device_json(name, entries))
}

// ## A drive, which has an entry with each of the rights

pub const drive: Str = `
  {"name": "Drive", "entries": [
    {"index": 4096, "name": "Device type", "rights": "constant", "sub_entries": [
      {"sub_index": 1, "name": "Profile", "type": "uint32", "value": 402}]},
    {"index": 4120, "name": "Identity", "rights": "read_only", "sub_entries": [
      {"sub_index": 4, "name": "Serial", "type": "uint64", "value": 18446744073709551615}]},
    {"index": 12288, "name": "Unlock", "rights": "write_only", "sub_entries": [
      {"sub_index": 1, "name": "Password", "type": "string", "value": "open sesame"}]},
    {"index": 8192, "name": "Ramp", "rights": "read_write", "sub_entries": [
      {"sub_index": 5, "name": "Label", "type": "string", "value": "Förderband"},
      {"sub_index": 1, "name": "Speed", "type": "uint16", "value": 1500},
      {"sub_index": 2, "name": "Trim", "type": "int8", "value": -5},
      {"sub_index": 3, "name": "Enabled", "type": "boolean", "value": true}]}]}
  `

pub fn import_drive(name: Str = "Drive") -> Text { import_device(drive.replace("Drive", name)) }

// Changes the drive in every way. Its label ends as it began.
pub fn tune(device: Str) {
  (ann, ramp) = (engineer(), "{device}/entries/8192")
  expect push(ann, device, [(8192, 1, "900"), (8192, 5, `"Line B"`)]).status() == 204
  expect push(ann, device, [(12288, 1, `"swordfish"`), (8192, 5, `"Förderband"`)]).status() == 204
  expect ann.delete("{ramp}/3").status() == 204
  expect add_sub_entry(ann, ramp, "4 Limit int8 -5").status() == 204
  expect add_sub_entry(ann, ramp, `6 Note string "=A1"`).status() == 204
}

// ## A device and its spare

// Returns the old drive, which has been tuned, and its spare.
pub fn old_drive_and_spare() -> (Text, Text) {
  ramp: List<Str> = ["1 Speed uint16 1500", "2 Enabled boolean true", `3 Label string "Line A"`]
  old_drive = import_entries("Old drive", [
    (4120, "constant", ["1 Serial uint32 111"]),
    (8192, "read_write", ramp),
  ])
  spare = import_entries("Spare", [
    (4120, "constant", ["1 Serial uint32 222"]),
    (8192, "read_write", ramp),
  ])
  expect push(engineer(), old_drive, [(8192, 1, "900"), (8192, 3, `"Line B"`)]).status() == 204
  (old_drive, spare)
}

// ## A pair, which shows whether a change was saved in part

// It has one number at 1/1 and 2/1.
pub fn import_pair(name: Str, n: Int) -> Text {
  row = "1 Speed uint8 {n}"
  import_entries(name, [(1, "read_write", [row]), (2, "read_write", [row])])
}

pub fn pair_of(device: Str) -> List<Text> { values_at(device, ["1/1", "2/1"]) }

pub fn set_pair(device: Str, n: Int) {
  number = "{n}"
  expect push(engineer(), device, [(1, 1, number), (2, 1, number)]).status() == 204
}

// Runs the scene on a database from before there were baselines. Device 1 has two read-write values
// in different entries, both 0.
pub fn with_older_device(scene: fn()) {
  inserts: [Sql] = [
    "insert into device (name) values ('Drive')",
    """
      insert into entry select 1, index, 'Steps', 'read_write', 1,
        '[[1, \{"name": "Step", "type": "uint8", "value": 0}]]'
      from generate_series(1, 2) index
      """,
  ]
  with_database_of(:before_baselines, inserts, autostart: true, scene)
}
