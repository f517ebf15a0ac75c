// A device's whole dictionary, as one value.
part baselines, comparisons, copies, privacy

import json { Json }
import maps
import sql { Row }
import ./entries { Entry, Name, Reason, Rights, SubEntry }
import ./values { SentValue, Type, Value }

// Every change loads the whole dictionary, so its size has a limit.
const max_sub_entries = 20_000

pub data Device is Row { name: Name }

// The entries are by index. Before its import, a dictionary has no device.
pub data Dictionary { device: Device? = none, entries: Map<Int, Entry> = Map() }

pub fn Dictionary.is_valid(self) -> Bool {
  // Other claims and each save rely on this, so it's pinned to the spec's own words.
  claim result == every _, entry in @entries {
    not entry.sub_entries.value.has(0)
      and entry.sub_zero == entry.sub_entries.value.size
      and every _, held in entry.sub_entries.value {
        values.device_can_hold(held.declared, held.value)
      }
  }

  every _, entry in @entries { entry.is_valid() }
}

// Each sub-entry zero counts.
fn Dictionary.size(self) -> i128 { maps.sum(@entries, entry => 1 + Int(entry.sub_zero)) }

data Address { index: u16, sub_index: u8 }

// An item of a list that's in order of address.
trait Addressed { address(self) -> Address }

Address is Addressed {
  fn address(self) -> Address { self }
}

// A refusal of a whole dictionary has no index.
pub data Refusal { index: u16? = none, sub_index: u8? = none, reason: Reason }

// ## Importing

pub data NewSubEntry { sub_index: u8, name: Name, declared: Type, sent: SentValue }

pub NewSubEntry is Json {
  declared as "type"
  sent as "value"
}

pub data NewEntry is Json { index: u16, name: Name, rights: Rights, sub_entries: List<NewSubEntry> }
pub data NewDevice is Json { name: Name, entries: List<NewEntry> }

fn NewSubEntry.content(self) -> SubEntry {
  SubEntry { name: @name, declared: @declared, value: @sent.value }
}

fn NewEntry.build(self) -> Entry {
  claim succeeds == is_sound(self)
  claim if succeeds { result.is_valid() and is_as_sent(result, self) }

  var entry = Entry { name: @name, rights: @rights }
  for new in @sub_entries {
    entry.insert(new.sub_index, new.content()) catch reason {
      fail Refusal { index: @index, sub_index: new.sub_index, reason }
    }
  }

  entry
}

pub fn NewDevice.build(self) -> Dictionary {
  claim succeeds
    == (@entries.all_distinct(sent => sent.index)
      and @entries.sum(sent => 1 + sent.sub_entries.size) <= 20_000
      and every sent in @entries { is_sound(sent) })
  claim if succeeds { result.is_valid() }

  // The dictionary has all that was sent, unaltered, and nothing else.
  claim if succeeds { result.device?.name == @name }
  claim every sent in @entries {
    if succeeds {
      result.entries.get(sent.index) is some(entry) and is_as_sent(entry, sent)
    }
  }

  claim if succeeds {
    every index, _ in result.entries {
      any sent in @entries { sent.index == index }
    }
  }

  var dictionary = Dictionary { device: Device { name: @name } }, size = 0
  for done, new in @entries {
    invariant every index, _ in dictionary.entries {
      any earlier in 0..done { @entries[earlier].index == index }
    }

    if dictionary.entries.has(new.index) { fail Refusal { index: new.index, reason: :index_taken } }
    size += 1 + new.sub_entries.size
    if size > max_sub_entries { fail Refusal { index: new.index, reason: :dictionary_full } }
    dictionary.entries[new.index] = new.build()
  }

  dictionary
}

// ## Writing

pub data Write { index: u16, sub_index: u8, sent: SentValue }
pub Write is Json { sent as "value" }

// Makes all of the writes, in order, or fails for the first that's refused and makes none.
pub fn Dictionary.write_all(edit self, writes: [Write]) {
  claim succeeds == every write in writes { is_allowed(old self, write) }
  claim if fails refusal {
    writes.first_where(write => not is_allowed(old self, write)) is some(bad)
      and refusal == refusal_of(old self, bad)
  }

  claim if fails { identical(self, old self) }
  claim if (old self).is_valid() { @is_valid() }
  claim keeps_rights(old self, self)
  claim keeps_names(old self, self)
  claim @entries.keys() == (old @entries).keys()

  // No count changes, and nor does anything in an entry that the batch doesn't name.
  claim every index: Int {
    @entries.get(index)?.sub_zero == (old @entries).get(index)?.sub_zero
      and (identical(@entries.get(index), (old @entries).get(index))
        or any write in writes { write.index == index })
  }

  // Each sub-entry holds the last value that was written to it, and keeps its name and type.
  claim every index: u16, sub_index: u8 {
    if succeeds {
      sub_entry_at(self, index, sub_index) == after_writes(old self, index, sub_index, writes)
    }
  }

  claim counts_writes(old self, self)

  var staged = copy self
  for done, write in writes {
    invariant every earlier in writes[..done] { is_allowed(self, earlier) }
    invariant every index: u16, sub_index: u8 {
      sub_entry_at(staged, index, sub_index)?.declared
        == sub_entry_at(self, index, sub_index)?.declared
    }

    invariant every index: u16, sub_index: u8 {
      sub_entry_at(staged, index, sub_index) == after_writes(self, index, sub_index, writes[..done])
    }

    staged.write(write)
  }

  self = staged
}

fn Dictionary.write(edit self, write: Write) {
  claim succeeds == is_allowed(old self, write)
  claim if fails refusal { refusal == refusal_of(old self, write) }
  claim if (old self).is_valid() { @is_valid() }
  claim keeps_rights(old self, self)
  claim keeps_names(old self, self) and keeps_other_entries(old self, self, write.index)
  claim @entries.get(write.index)?.sub_zero == (old @entries).get(write.index)?.sub_zero
  claim every index: u16, sub_index: u8 {
    if succeeds {
      sub_entry_at(self, index, sub_index) == after_writes(old self, index, sub_index, [write])
    }
  }

  claim counts_writes(old self, self)

  edit entry = @entries.get(write.index)
    else fail Refusal { index: write.index, sub_index: write.sub_index, reason: :no_such_entry }
  entry.write(write.sub_index, write.sent.value) catch reason {
    fail Refusal { index: write.index, sub_index: write.sub_index, reason }
  }
}

// ## Adding and removing sub-entries

pub fn Dictionary.add_sub_entry(edit self, index: u16, new: NewSubEntry) {
  claim if (old self).is_valid() {
    succeeds
      == (is_open_to_change(old self, index)
        and new.sub_index != 0
        and sub_entry_at(old self, index, new.sub_index) is none
        and values.device_can_hold(new.declared, new.sent.value)
        and sub_entry_count(old self) < 20_000)
  }

  claim if (old self).is_valid() and succeeds { sub_entry_count(self) <= 20_000 }
  claim if fails { identical(self, old self) }
  claim keeps_rights(old self, self)
  claim keeps_names(old self, self) and keeps_other_entries(old self, self, index)
  claim every at: u16, sub_index: u8 {
    if succeeds and at == index and sub_index == new.sub_index {
      sub_entry_at(old self, at, sub_index) is none
        and sub_entry_at(self, at, sub_index)
          == SubEntry { name: new.name, declared: new.declared, value: new.sent.value }
    } else {
      sub_entry_at(self, at, sub_index) == sub_entry_at(old self, at, sub_index)
    }
  }

  is_full = @size() >= max_sub_entries
  {
    edit entry = @entries.get(index) else fail Reason.no_such_entry
    if not entry.rights.is_writable { fail Reason.not_writable }
    if is_full { fail Reason.dictionary_full }
    entry.insert(new.sub_index, new.content())
  } catch reason {
    fail Refusal { index, sub_index: new.sub_index, reason }
  }
}

pub fn Dictionary.remove_sub_entry(edit self, index: u16, sub_index: u8) {
  claim succeeds
    == (is_open_to_change(old self, index)
      and sub_index != 0
      and sub_entry_at(old self, index, sub_index) is not none)
  claim if fails { identical(self, old self) }
  claim keeps_rights(old self, self)
  claim keeps_names(old self, self) and keeps_other_entries(old self, self, index)
  claim every at: u16, sub_at: u8 {
    if succeeds and at == index and sub_at == sub_index {
      sub_entry_at(self, at, sub_at) is none
    } else {
      sub_entry_at(self, at, sub_at) == sub_entry_at(old self, at, sub_at)
    }
  }

  edit entry = @entries.get(index) else fail Refusal { index, sub_index, reason: :no_such_entry }
  entry.remove(sub_index) catch reason { fail Refusal { index, sub_index, reason } }
}

// ## Any change

// All that a route can do to an imported device, apart from `copy_from`, which takes a second
// device and has a report. privacy.stet has a proof for each case, and one for that.
pub type Change =
  | writes(List<Write>)
  | add(index: u16, new: NewSubEntry)
  | remove(index: u16, sub_index: u8)
  | restore(Baseline)

pub fn Dictionary.apply(edit self, change: Change) {
  claim if succeeds and (old self).is_valid() { @is_valid() }

  match change {
    :writes(writes) => @write_all(writes)
    :add(index, new) => @add_sub_entry(index, new)
    :remove(index, sub_index) => @remove_sub_entry(index, sub_index)

    // This check is wanted. A baseline comes from the database, where another program may have
    // added or deleted an entry, so each restore tests that it still suits the dictionary.
    // allow(slow-guard): it's one pass, and the restore goes through the same entries anyway.
    :restore(baseline) => @restore(baseline)
  }
}

// ## Terms for the claims
// These are written apart from the code, so that a mistake in one isn't also in the other.

spec fn is_sound(sent: NewEntry) -> Bool {
  sent.sub_entries.all_distinct(new => new.sub_index) and every new in sent.sub_entries {
    new.sub_index != 0 and values.device_can_hold(new.declared, new.sent.value)
  }
}

spec fn is_as_sent(entry: Entry, sent: NewEntry) -> Bool {
  entry.name == sent.name
    and entry.rights == sent.rights
    and every new in sent.sub_entries {
      entry.sub_entries.value.get(new.sub_index)
        == SubEntry { name: new.name, declared: new.declared, value: new.sent.value }
    }
    and every sub_index, _ in entry.sub_entries.value {
      any new in sent.sub_entries { new.sub_index == sub_index }
    }
}

spec fn comes_before<T: Addressed>(first: T, second: T) -> Bool {
  (a, b) = (first.address(), second.address())
  a.index < b.index or (a.index == b.index and a.sub_index < b.sub_index)
}

spec fn sub_entry_at(dictionary: Dictionary, index: u16, sub_index: u8) -> SubEntry? {
  entry = try dictionary.entries.get(index)
  entry.sub_entries.value.get(sub_index)
}

// It goes by the sub-entries that are there, and adds one for each sub-entry zero.
spec fn sub_entry_count(dictionary: Dictionary) -> Int {
  dictionary.entries.values().sum(entry => 1 + entry.sub_entries.value.size)
}

spec fn is_open_to_change(dictionary: Dictionary, index: u16) -> Bool {
  dictionary.entries.get(index) is some(entry) and entry.rights is :read_write | :write_only
}

spec fn is_allowed(dictionary: Dictionary, write: Write) -> Bool {
  is_open_to_change(dictionary, write.index)
    and write.sub_index != 0
    and sub_entry_at(dictionary, write.index, write.sub_index) is some(target)
    and values.device_can_hold(target.declared, write.sent.value)
}

// What a write that isn't allowed is told.
spec fn refusal_of(dictionary: Dictionary, write: Write) -> Refusal {
  reason: Reason = if not dictionary.entries.has(write.index) {
    :no_such_entry
  } else if not is_open_to_change(dictionary, write.index) {
    :not_writable
  } else if write.sub_index == 0 {
    :sub_index_zero
  } else if sub_entry_at(dictionary, write.index, write.sub_index) is none {
    :no_such_sub_entry
  } else {
    :does_not_fit
  }

  Refusal { index: write.index, sub_index: write.sub_index, reason }
}

spec fn keeps_rights(before: Dictionary, after: Dictionary) -> Bool {
  every index: Int {
    after.entries.get(index)?.rights == before.entries.get(index)?.rights
      and (before.entries.get(index)?.rights is not some(:constant | :read_only)
        or identical(after.entries.get(index), before.entries.get(index)))
  }
}

spec fn keeps_names(before: Dictionary, after: Dictionary) -> Bool {
  after.device == before.device and every index: Int {
    after.entries.get(index)?.name == before.entries.get(index)?.name
  }
}

spec fn keeps_other_entries(before: Dictionary, after: Dictionary, changed: u16) -> Bool {
  every index: Int {
    index == changed or identical(after.entries.get(index), before.entries.get(index))
  }
}

spec fn is_secret_at(dictionary: Dictionary, index: u16) -> Bool {
  dictionary.entries.get(index)?.rights == Rights.write_only
}

spec fn times_written(sub_entry: SubEntry?) -> Int { sub_entry?.times_written else 0 }

// It keeps its name and type, and a write-only one counts the write.
spec fn with_value(before: SubEntry, value: Value, is_secret: Bool) -> SubEntry {
  count = if is_secret { Int.of(times_written(before) + 1) } else { before.times_written }
  SubEntry { ..before, times_written: count, value }
}

// What's at this address once the writes have been made, in order.
spec fn after_writes(before: Dictionary, index: u16, sub_index: u8, writes: [Write]) -> SubEntry? {
  last = writes.last() else return sub_entry_at(before, index, sub_index)
  earlier = after_writes(before, index, sub_index, writes[..writes.size - 1])
  if last.index != index or last.sub_index != sub_index { return earlier }
  with_value(try earlier, last.sent.value, is_secret_at(before, index))
}

// A write-only sub-entry is either untouched, or has a higher count.
spec fn counts_writes(before: Dictionary, after: Dictionary) -> Bool {
  every index: u16, sub_index: u8 {
    not is_secret_at(before, index)
      or sub_entry_at(after, index, sub_index) == sub_entry_at(before, index, sub_index)
      or times_written(sub_entry_at(after, index, sub_index))
        > times_written(sub_entry_at(before, index, sub_index))
  }
}
