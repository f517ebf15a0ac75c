// Comparing a device with a baseline.
import csv
import keys
import server/scenarios
import /src/main { test_keys, with_server }
import ./helpers/api { as_imported, compare, differences, engineer, new_baseline_path, push }
import ./helpers/devices { import_drive, tune }

with scenarios, Keys, keys.KeyChecks = test_keys()

test "a comparison has each sub-entry that differs, and names the write-only entries" {
  with_server(() => {
    device = import_drive()
    expect compare(as_imported(device)).body == `{"differences":[],"not_compared":[12288]}`

    week_2 = new_baseline_path(device, "Week 2")
    tune(device)
    expect differences(week_2)
      == ["8192/0 changed", "8192/1 changed", "8192/3 removed", "8192/4 added", "8192/6 added"]
    reply = compare(week_2)
    expect reply.json_at("differences.0.before")
      == `{"name":"Number of sub-entries","type":"uint8","value":4}`
    expect reply.int_at("differences.0.now.value") == 5
    expect reply.json_at("differences.1")
      == `{"index":8192,"sub_index":1,"change":"changed","before":{"name":"Speed","type":"uint16","value":1500},"now":{"name":"Speed","type":"uint16","value":900}}`
    expect reply.json_at("differences.2")
      == `{"index":8192,"sub_index":3,"change":"removed","before":{"name":"Enabled","type":"boolean","value":true}}`
    expect reply.json_at("differences.3")
      == `{"index":8192,"sub_index":4,"change":"added","now":{"name":"Limit","type":"int8","value":-5}}`

    expect push(engineer(), device, [(12288, 1, `"open sesame"`)]).status() == 204
    expect compare(week_2).body == reply.body
  })
}

test "the sheet of differences ends with the entries that weren't compared" {
  with_server(() => {
    device = import_drive()
    week_2 = new_baseline_path(device, "Week 2")
    tune(device)
    sheet = engineer().get("{week_2}/differences.csv")
    expect sheet.header("content-type") == "text/csv; charset=utf-8"
    expect sheet.header("content-disposition").contains("device-1-baseline-2-differences.csv")
    expect csv.rows(sheet.body, ',').map(cells => cells.join(",")) == [
      "Index,Entry,Sub-index,Change,Sub-entry before,Type before,Value before,Sub-entry now,Type now,Value now",
      "0x2000,Ramp,0,changed,Number of sub-entries,uint8,4,Number of sub-entries,uint8,5",
      "0x2000,Ramp,1,changed,Speed,uint16,1500,Speed,uint16,900",
      "0x2000,Ramp,3,removed,Enabled,boolean,true,,,",
      "0x2000,Ramp,4,added,,,,Limit,int8,-5",
      "0x2000,Ramp,6,added,,,,Note,string,'=A1",
      "0x3000,Unlock,,not_compared,,,,,,",
    ]
  })
}
