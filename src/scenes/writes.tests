// Writing values, and adding and removing sub-entries.
import keys
import tasks
import server/scenarios { kill, start }
import server/test_db
import /src/main { test_keys, with_server }
import ./helpers/api { add_sub_entry, client, engineer, push, refusal, tool, value_at }
import ./helpers/devices { import_drive }
import ./helpers/tables { stored_entries }

with scenarios, Keys, keys.KeyChecks = test_keys()

// ## Writing

test "one value is edited by its address" {
  with_server(() => {
    device = import_drive()
    expect engineer().put("{device}/entries/0x2000/2", `{"value": -128}`).status() == 204
    expect refusal(engineer().put("{device}/entries/0x2000/2", `{"value": 128}`))
      == "422 does_not_fit"
    expect refusal(engineer().put("{device}/entries/0x1000/1", `{"value": 1}`))
      == "409 not_writable"
    expect tool().put("{device}/entries/0x2000/2", `{"value": 1}`).status() == 403
    expect value_at(device, "0x2000/2") == "-128"
  })
}

test "a batch is saved to its own device, and outlasts a restart" {
  with_server(() => {
    (device, other) = (import_drive(), import_drive("Spare"))
    writes: List<(Int, Int, Str)> = [
      (8192, 1, "65535"),
      (8192, 3, "false"),
      (12288, 1, `"swordfish"`),
    ]
    expect push(engineer(), device, writes).status() == 204
    expect push(engineer(), device, []).status() == 204
    kill()
    start([])
    expect value_at(device, "8192/1") == "65535" and value_at(device, "8192/3") == "false"
    expect value_at(device, "8192/2") == "-5" and value_at(other, "8192/1") == "1500"
    expect test_db.rows("select device_id from entry where sub_entries::text like '%swordfish%'")
      == [["1"]]
  })
}

test "a batch with one bad write changes nothing" {
  with_server(() => {
    device = import_drive()
    before = stored_entries()
    cases: List<((Int, Int, Str), Str)> = [
      ((4096, 1, "403"), "409 not_writable"),
      ((4120, 4, "1"), "409 not_writable"),
      ((8192, 0, "4"), "422 sub_index_zero"),
      ((8192, 1, "65536"), "422 does_not_fit"),
      ((8192, 1, "-1"), "422 does_not_fit"),
      ((8192, 1, `"1"`), "422 does_not_fit"),
      ((8192, 3, "1"), "422 does_not_fit"),
      ((8192, 5, `"a\u0000"`), "422 does_not_fit"),
      ((8192, 4, "1"), "404 no_such_sub_entry"),
      ((8193, 1, "1"), "404 no_such_entry"),
    ]

    for (bad, expected) in cases {
      expect refusal(push(engineer(), device, [(8192, 2, "7"), bad, (8192, 1, "8")])) == expected
    }

    expect push(engineer(), device, [(8192, 2, "7"), (8192, 1, "0.5")]).status() == 400
    expect push(engineer(), "/devices/99", []).status() == 404
    expect push(tool(), device, [(8192, 2, "7")]).status() == 403
    expect stored_entries() == before
  })
}

test "batches that are pushed at once are neither mixed nor lost" {
  with_server(() => {
    device = import_drive()
    statuses = tasks.map_index(4, i => {
      if i == 3 {
        return push(client("bo"), device, [(8192, 3, "false")]).status()
      }

      push(engineer(), device, [(8192, 1, "{i}"), (8192, 2, "{i}")]).status()
    })

    expect statuses == [204, 204, 204, 204]
    expect value_at(device, "8192/1") == value_at(device, "8192/2")
    expect value_at(device, "8192/3") == "false"
  })
}

test "whatever fails, a batch is saved whole or not at all" {
  set_time_limit(5m)
  with_server(() => {
    device = import_drive()
    reply = simulate(() => push(engineer(), device, [
      (8192, 5, `"swordfish"`),
      (12288, 1, `"swordfish"`),
    ]))
    changed = test_db.rows("select index from entry where sub_entries::text like '%swordfish%'")
    expect changed.size == 2 or (changed.is_empty() and reply.end is not :status(204))
  })
}

// ## Adding and removing

test "sub-entry zero follows what's added and removed" {
  with_server(() => {
    device = import_drive()
    expect add_sub_entry(engineer(), "{device}/entries/0x2000", "255 Step uint8 9").status() == 204
    expect value_at(device, "0x2000/0") == "5" and value_at(device, "0x2000/255") == "9"
    expect engineer().delete("{device}/entries/0x2000/1").status() == 204
    expect value_at(device, "0x2000/0") == "4" and value_at(device, "0x2000/2") == "-5"
    expect tool().get("{device}/entries/0x2000/1").status() == 404
  })
}

test "a refused addition or removal changes nothing" {
  with_server(() => {
    (ann, device) = (engineer(), import_drive())
    (ramp, before) = ("{device}/entries/0x2000", stored_entries())
    expect refusal(add_sub_entry(ann, ramp, "0 Step uint8 9")) == "422 sub_index_zero"
    expect refusal(add_sub_entry(ann, ramp, "1 Step uint8 9")) == "409 sub_index_taken"
    expect refusal(add_sub_entry(ann, ramp, "4 Step uint8 256")) == "422 does_not_fit"
    expect refusal(add_sub_entry(ann, "{device}/entries/0x1000", "2 Step uint8 9"))
      == "409 not_writable"
    expect refusal(add_sub_entry(ann, "{device}/entries/0x2001", "1 Step uint8 9"))
      == "404 no_such_entry"
    expect refusal(ann.delete("{ramp}/0")) == "422 sub_index_zero"
    expect refusal(ann.delete("{ramp}/4")) == "404 no_such_sub_entry"
    expect refusal(ann.delete("{device}/entries/0x1018/4")) == "409 not_writable"
    expect add_sub_entry(tool(), ramp, "4 Step uint8 9").status() == 403
    expect tool().delete("{ramp}/1").status() == 403
    expect stored_entries() == before
  })
}

test "sub-entry zero is right after engineers add and remove at once" {
  with_server(() => {
    device = import_drive()
    ramp = "{device}/entries/0x2000"
    statuses = tasks.map_index(6, i => match i {
      0 | 1 => client(["ann", "bo"][i]).delete("{ramp}/1").status()
      2 | 3 => add_sub_entry(engineer(), ramp, "10 Step uint8 9").status()
      else => add_sub_entry(client("bo"), ramp, "{10 + i} Step uint8 9").status()
    })

    expect statuses.sorted() == [204, 204, 204, 204, 404, 409]
    expect value_at(device, "0x2000/0") == "6" and tool().get(ramp).int_at("sub_entries.size") == 7
  })
}

test "a write, an addition and a removal each need a device" {
  with_server(() => {
    (ann, entry) = (engineer(), "/devices/99/entries/1")
    expect refusal(ann.put("{entry}/1", `{"value": 1}`)) == "404 no_such_device"
    expect refusal(add_sub_entry(ann, entry, "2 Trim uint8 9")) == "404 no_such_device"
    expect refusal(ann.delete("{entry}/1")) == "404 no_such_device"
  })
}
