// Comparing a device with a baseline.
import csv
import keys
import server/scenarios
import /src/main { test_keys, with_server }
import ./helpers/api {
  add_sub_entry, as_imported, compare, differences, engineer, new_baseline_path, push, restore,
  sheet_rows,
}
import ./helpers/devices { device_json, import_device, import_drive, import_entries, tune }

with scenarios, Keys, keys.KeyChecks = test_keys()

test "a comparison has each sub-entry that differs, and names the write-only entries" {
  with_server(() => {
    device = import_drive()
    expect compare(as_imported(device)).body == `{"differences":[],"not_compared":[12288]}`

    week_2 = new_baseline_path(device, "Week 2")
    tune(device)
    expect differences(week_2)
      == ["8192/0 changed", "8192/1 changed", "8192/3 removed", "8192/4 added", "8192/6 added"]
    reply = compare(week_2)
    expect reply.json_at("differences.0.before")
      == `{"name":"Number of sub-entries","type":"uint8","value":4}`
    expect reply.int_at("differences.0.now.value") == 5
    expect reply.json_at("differences.1")
      == `{"index":8192,"sub_index":1,"change":"changed","before":{"name":"Speed","type":"uint16","value":1500},"now":{"name":"Speed","type":"uint16","value":900}}`
    expect reply.json_at("differences.2")
      == `{"index":8192,"sub_index":3,"change":"removed","before":{"name":"Enabled","type":"boolean","value":true}}`
    expect reply.json_at("differences.3")
      == `{"index":8192,"sub_index":4,"change":"added","now":{"name":"Limit","type":"int8","value":-5}}`

    expect push(engineer(), device, [(12288, 1, `"open sesame"`)]).status() == 204
    expect compare(week_2).body == reply.body
  })
}

test "the sheet of differences ends with the entries that weren't compared" {
  with_server(() => {
    device = import_drive()
    week_2 = new_baseline_path(device, "Week 2")
    tune(device)
    sheet = engineer().get("{week_2}/differences.csv")
    expect sheet.header("content-type") == "text/csv; charset=utf-8"
    expect sheet.header("content-disposition").contains("device-1-baseline-2-differences.csv")
    expect csv.rows(sheet.body, ',').map(cells => cells.join(",")) == [
      "Index,Entry,Sub-index,Change,Sub-entry before,Type before,Value before,Sub-entry now,Type now,Value now",
      "0x2000,Ramp,0,changed,Number of sub-entries,uint8,4,Number of sub-entries,uint8,5",
      "0x2000,Ramp,1,changed,Speed,uint16,1500,Speed,uint16,900",
      "0x2000,Ramp,3,removed,Enabled,boolean,true,,,",
      "0x2000,Ramp,4,added,,,,Limit,int8,-5",
      "0x2000,Ramp,6,added,,,,Note,string,'=A1",
      "0x3000,Unlock,,not_compared,,,,,,",
    ]
  })
}

test "a device with no entries has sheets of only headings, and nothing to compare or restore" {
  with_server(() => {
    device = import_entries("Empty", [])
    baseline = as_imported(device)
    for path in ["{device}/sheet.csv", "{baseline}/differences.csv"] {
      expect csv.rows(engineer().get(path).body, ',').map(cells => cells[0]) == ["Index"]
    }

    expect compare(baseline).body == `{"differences":[],"not_compared":[]}`
    expect restore(engineer(), baseline).status() == 204
  })
}

test "both sheets mark the same values, and neither marks a name for having a digit" {
  // Each is a type, a value and its cell.
  cases: List<(Str, Str, Str)> = [
    ("string", `"a;=b"`, "a;'=b"),
    ("int64", "-9999999999", "-9999999999"),
    ("int64", "-10000000000", "'-10000000000"),
    ("int64", "99999999999", "99999999999"),
    ("int64", "100000000000", "'100000000000"),
  ]

  with_server(() => {
    meter = import_device(device_json("Meter", [(1, "read_write", [])]).replace("Entry", "DEC1"))
    for at, case in cases {
      (declared, value, cell) = case
      sub_entry = "{1 + at} DEC1 {declared} {value}"
      expect add_sub_entry(engineer(), "{meter}/entries/1", sub_entry).status() == 204
      expect sheet_rows("{meter}/sheet.csv")[1 + at]
        == "0x0001|DEC1|read_write|{1 + at}|DEC1|{declared}|{cell}"
      expect sheet_rows("{as_imported(meter)}/differences.csv")[1 + at]
        == "0x0001|DEC1|{1 + at}|added||||DEC1|{declared}|{cell}"
    }
  })
}
