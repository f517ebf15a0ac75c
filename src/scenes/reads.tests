// Reading a sub-entry, an entry and the review sheet.
import csv
import keys
import server/scenarios { anonymous }
import /src/main { test_keys, with_server }
import ./helpers/api { engineer, push, refusal, tool, value_at }
import ./helpers/devices { import_drive, import_pair }

with scenarios, Keys, keys.KeyChecks = test_keys()

test "a tool reads values by index and sub-index" {
  with_server(() => {
    device = import_drive()
    expect tool().get("{device}/entries/8192/1").body
      == `{"sub_index":1,"name":"Speed","type":"uint16","value":1500}`
    expect value_at(device, "0x2000/0") == "4"
    expect value_at(device, "0x2000/2") == "-5"
    expect value_at(device, "0x2000/3") == "true"
    expect value_at(device, "0x2000/5") == `"Förderband"`
    expect value_at(device, "0x1018/4") == "18446744073709551615"
    expect anonymous().get("{device}/entries/8192/1").status() == 401
  })
}

test "a whole entry is read in order, from sub-entry zero" {
  with_server(() => {
    ramp = tool().get("{import_drive()}/entries/0x2000")
    expect ramp.int_at("index") == 8192 and ramp.text_at("name") == "Ramp"
    expect ramp.text_at("rights") == "read_write" and ramp.int_at("sub_entries.size") == 5
    expect List.filled_by(5, i => ramp.int_at("sub_entries.{i}.sub_index")) == [0, 1, 2, 3, 5]
    expect anonymous().get("/devices/1/entries/0x2000").status() == 401
  })
}

test "an address that isn't there gets 404, and doesn't wrap around to one that is" {
  with_server(() => {
    device = import_drive()
    expect refusal(tool().get("{device}/entries/8192/4")) == "404 no_such_sub_entry"
    expect refusal(tool().get("{device}/entries/8193/1")) == "404 no_such_entry"
    expect refusal(tool().get("/devices/99/entries/8192/1")) == "404 no_such_entry"
    for address in ["0x12000/1", "8192/257", "0x/1", "-1/1", "ramp"] {
      expect tool().get("{device}/entries/{address}").status() == 404
    }
  })
}

test "the review sheet has every sub-entry in order, as it is now, and no write-only value" {
  with_server(() => {
    (_, device) = (import_drive("Spare"), import_drive())
    expect push(engineer(), device, [(8192, 1, "900")]).status() == 204
    sheet = engineer().get("{device}/sheet.csv")
    expect sheet.header("content-type") == "text/csv; charset=utf-8"
    expect sheet.header("content-disposition").contains("device-2.csv")
    expect csv.rows(sheet.body, ',').map(cells => cells.join("|")) == [
      "Index|Entry|Rights|Sub-index|Sub-entry|Type|Value",
      "0x1000|Device type|constant|0|Number of sub-entries|uint8|1",
      "0x1000|Device type|constant|1|Profile|uint32|402",
      "0x1018|Identity|read_only|0|Number of sub-entries|uint8|1",
      "0x1018|Identity|read_only|4|Serial|uint64|'18446744073709551615",
      "0x2000|Ramp|read_write|0|Number of sub-entries|uint8|4",
      "0x2000|Ramp|read_write|1|Speed|uint16|900",
      "0x2000|Ramp|read_write|2|Trim|int8|-5",
      "0x2000|Ramp|read_write|3|Enabled|boolean|true",
      "0x2000|Ramp|read_write|5|Label|string|Förderband",
      "0x3000|Unlock|write_only|0|Number of sub-entries|uint8|1",
      "0x3000|Unlock|write_only|1|Password|string|",
    ]

    expect refusal(engineer().get("/devices/99/sheet.csv")) == "404 no_such_device"
    expect tool().get("{device}/sheet.csv").status() == 403
  })
}

test "only an index may be in hex, and only after a small 0x" {
  with_server(() => {
    device = import_pair("Mixer", 3)
    expect value_at(device, "0x0001/01") == "3"
    for address in ["0X1/1", "1/0x1"] {
      expect tool().get("{device}/entries/{address}").status() == 404
    }
  })
}
