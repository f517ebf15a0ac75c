// Loads and saves dictionaries and their baselines. Every write to a dictionary goes through
// `update`, so its rules cover every route. A handler is never given an Entry, only what may be
// shown of one, so no reply can use a write-only value.
import error
import json { Json }
import sql { Row }
import server/db { Tx }
import server/db_group
import ./dictionaries { Baseline, Change, Comparison, CopyReport, Dictionary, NewDevice, Refusal }
import ./entries { Entry, Listing, Name, Reading }
import ./refusals { refused }

fn declare_tables(edit dictionary: Dictionary, edit tables: db_group.Tables) {
  tables.row("device (id)", edit dictionary.device)
  tables.rows("entry (device_id, index)", edit dictionary.entries)
}

// These claims are proved for each change that the program passes.
fn keep_rules<T: Owned>(
  edit dictionary: Dictionary,
  change: pure fn(edit Dictionary) -> T fails Refusal | error.Error,
) -> T {
  // Each sub-entry zero is its entry's count, and each value fits its type.
  claim if succeeds and (old dictionary).is_valid() { dictionary.is_valid() }

  // A constant or read-only entry never changes.
  claim every index: Int {
    if succeeds
        and (old dictionary).entries.get(index) is some(entry)
        and entry.rights is :constant | :read_only {
      dictionary.entries.get(index) == some(entry)
    }
  }

  // No entry is lost or given other rights, so a write-only one never becomes readable.
  claim every index: Int {
    if succeeds and (old dictionary).entries.get(index) is some(entry) {
      dictionary.entries.get(index)?.rights == entry.rights
    }
  }

  // Once a device is imported, it gains no entry, and it and its entries keep their names.
  claim if succeeds and (old dictionary).device is not none {
    dictionary.device == (old dictionary).device and every index: Int {
      dictionary.entries.get(index)?.name == (old dictionary).entries.get(index)?.name
    }
  }

  change(edit dictionary)
}

// Locks the device's dictionary until the transaction ends, and saves what `change` does to it.
// Returns what `change` returns, and the dictionary. If `change` fails, nothing is saved, and a
// Refusal becomes the error that the caller is sent.
fn update<T: Owned>(
  edit tx: Tx,
  device_id: Int,
  change: pure fn(edit Dictionary) -> T fails Refusal | error.Error,
) -> (T, Dictionary) {
  db_group.update(
    edit tx,
    db_group.key(["{device_id}"]),
    Dictionary {},
    declare_tables,
    Dictionary.is_valid,
    dictionary => keep_rules(edit dictionary, change),
  ) catch Refusal(refusal) {
    fail refused(refusal)
  }
}

// Saves the device with its first baseline, and returns the device's id.
pub fn import_device(edit tx: Tx, new: NewDevice, imported_by: Str) -> Int {
  device_id = db_group.next_id(edit tx, "device (id)")

  // Only the unique key can tell that a name is taken, since another import may not have committed
  // yet. Outside a savepoint, the database's own refusal would be the reply, even if it's caught.
  (_, imported) = tx.savepoint(nested => update(edit nested, device_id, dictionary => {
    if dictionary.device is not none or not dictionary.entries.is_empty() {
      panic("a new id has no rows yet")
    }

    dictionary = new.build()
  })) catch error.Error { cause: :duplicate("device_name_key"), .. } {
    fail error.conflict("another device has that name", code: "name_taken")
  }

  _ = insert_baseline(edit tx, device_id, "As imported", imported_by, imported.baseline())
  device_id
}

pub fn no_such_device() -> error.Error {
  error.new(404, "there's no such device", code: "no_such_device")
}

pub fn change_device(edit tx: Tx, device_id: Int, change: Change) {
  _ = update(edit tx, device_id, dictionary => {
    if dictionary.device is none { fail no_such_device() }
    dictionary.apply(change)
  })
}

// Both dictionaries are locked, so that two copies in opposite directions can't swap their values.
pub fn copy_settings(edit tx: Tx, source_id: Int, spare_id: Int) -> CopyReport {
  // Only a copy locks two dictionaries. It first locks the devices' rows, in order of id, so copies
  // that share a device take turns. A stronger lock would stop a baseline's insert.
  //
  // Copies between unrelated devices can still deadlock, since two dictionaries may share one of
  // the library's locks. Postgres then ends one copy, and the library runs it again. Its caller
  // only waits about a second longer.
  found = tx.all<Int>(
    "select id from device where id in ({source_id}, {spare_id}) order by id for no key update"
  )
  if not found.has(source_id) or not found.has(spare_id) { fail no_such_device() }
  if source_id == spare_id {
    fail error.new(422, "a device can't be copied to itself", code: "same_device")
  }

  (_, source) = update(edit tx, source_id, _ => {})
  (report, _) = update(edit tx, spare_id, spare => spare.copy_from(source))
  report
}

pub data ListedDevice is Json, Row { id: Int, name: Text }

pub fn list_devices(wanted: db.PageRequest) -> db.Page<ListedDevice> {
  devices: sql.Rows<ListedDevice> = "select id, name from device"
  db.page<ListedDevice>(devices, "id", wanted)
}

fn find_entry(device_id: Int, index: u16) -> Entry {
  db.one<Entry>("select * from entry where device_id = {device_id} and index = {index}")
    else fail refused(Refusal { index, reason: :no_such_entry })
}

pub fn read_entry(device_id: Int, index: u16) -> Listing {
  find_entry(device_id, index).listing(index)
}

pub fn read_sub_entry(device_id: Int, index: u16, sub_index: u8) -> Reading {
  find_entry(device_id, index).read(sub_index)
    else fail refused(Refusal { index, sub_index, reason: :no_such_sub_entry })
}

pub fn has_device(device_id: Int) -> Bool {
  db.one<Int>("select id from device where id = {device_id}") is not none
}

data IndexedEntry is Row { index: u16, entry: Entry }

// Visits a device's entries in order of index. They're from one moment, so no batch is seen in
// part.
pub fn each_entry(device_id: Int, visit: fn(Listing)) {
  db.each_batch(
    "select * from entry where device_id = {device_id} order by index",
    (rows: List<IndexedEntry>) => {
      for row in rows { visit(row.entry.listing(row.index)) }
    },
  )
}

// ## Baselines

// Returns the new baseline's id. The caller has to hold the dictionary's lock, so that a device's
// baselines are numbered and dated in the order of what they hold. `now()` is from before the lock.
fn insert_baseline(
  edit tx: Tx,
  device_id: Int,
  name: Name,
  saved_by: Str,
  take baseline: Baseline,
) -> Int {
  tx.execute_one<Int>("""
    insert into baseline (device_id, name, saved_by, saved_at, content)
    values ({device_id}, {name}, {saved_by}, clock_timestamp(), {json.AsText(baseline)})
    on conflict (device_id, name) do nothing returning id
    """)
    else fail error.conflict("another of this device's baselines has that name", code: "name_taken")
}

// Returns the new baseline's id.
pub fn save_baseline(edit tx: Tx, device_id: Int, name: Name, saved_by: Str) -> Int {
  (_, locked) = update(edit tx, device_id, dictionary => {
    if dictionary.device is none { fail no_such_device() }
  })

  insert_baseline(edit tx, device_id, name, saved_by, locked.baseline())
}

pub data ListedBaseline is Json, Row { id: Int, name: Text, saved_by: Text, saved_at: Moment }

pub fn list_baselines(device_id: Int, wanted: db.PageRequest) -> db.Page<ListedBaseline> {
  if not has_device(device_id) { fail no_such_device() }
  baselines: sql.Rows<ListedBaseline> =
    "select id, name, saved_by, saved_at from baseline where device_id = {device_id}"
  db.page<ListedBaseline>(baselines, "id", wanted)
}

// A baseline never changes, so this needs no lock.
fn find_baseline(edit tx: Tx, device_id: Int, baseline_id: Int) -> Baseline {
  if tx.one<Int>("select id from device where id = {device_id}") is none { fail no_such_device() }
  content = tx.one<json.AsText<Baseline>>(
    "select content from baseline where device_id = {device_id} and id = {baseline_id}"
  ) else fail error.new(404, "the device has no such baseline", code: "no_such_baseline")
  take content.value
}

// The entries are read by one statement, so they're from one moment.
pub fn compare(device_id: Int, baseline_id: Int) -> Comparison {
  baseline = db.snapshot(tx => find_baseline(edit tx, device_id, baseline_id))
  var dictionary = Dictionary {}
  db.each_batch("select * from entry where device_id = {device_id}", (rows: List<IndexedEntry>) => {
    for row in rows { dictionary.entries[row.index] = row.entry }
  })

  dictionary.compare(baseline)
}

pub fn restore_baseline(edit tx: Tx, device_id: Int, baseline_id: Int) {
  baseline = find_baseline(edit tx, device_id, baseline_id)
  change_device(edit tx, device_id, :restore(baseline))
}
