// A device's whole dictionary, as one value.
import json { Json }
import sql { Row }
import ./entries { Entry, Name, Reason, Rights, SubEntry }
import ./values { Type, Value }

// Every change loads the whole dictionary, so its size has a limit. Each sub-entry zero counts.
const max_sub_entries = 50_000

pub data Device is Row { name: Name }

// The entries are by index. Before its import, a dictionary has no device.
pub data Dictionary { device: Device? = none, entries: Map<Int, Entry> = Map() }

pub fn Dictionary.is_valid(self) -> Bool {
  every _, entry in @entries { entry.is_valid() }
}

pub data Refusal { index: u16, sub_index: u8? = none, reason: Reason }

// ## Importing

pub data NewSubEntry { sub_index: u8, name: Name, declared: Type, value: Value }
pub NewSubEntry is Json { declared as "type" }

pub data NewEntry is Json { index: u16, name: Name, rights: Rights, sub_entries: List<NewSubEntry> }
pub data NewDevice is Json { name: Name, entries: List<NewEntry> }

fn NewSubEntry.content(self) -> SubEntry {
  SubEntry { name: @name, declared: @declared, value: @value }
}

fn NewEntry.build(self) -> Entry {
  claim if succeeds { result.is_valid() }

  var entry = Entry { name: @name, rights: @rights }
  for new in @sub_entries {
    invariant entry.is_valid()

    entry.insert(new.sub_index, new.content()) catch reason {
      fail Refusal { index: @index, sub_index: new.sub_index, reason }
    }
  }

  entry
}

pub fn NewDevice.build(self) -> Dictionary {
  claim if succeeds { result.is_valid() }

  var dictionary = Dictionary { device: Device { name: @name } }, size = 0
  for new in @entries {
    invariant dictionary.is_valid()

    if dictionary.entries.has(new.index) { fail Refusal { index: new.index, reason: :index_taken } }
    size += 1 + new.sub_entries.size
    if size > max_sub_entries { fail Refusal { index: new.index, reason: :dictionary_full } }
    dictionary.entries[new.index] = new.build()
  }

  dictionary
}
