// A baseline is a copy of a dictionary's read-write entries, to compare with and to go back to.
part of dictionaries

// The sub-entries of each read-write entry, by index and then sub-index. An entry's name and rights
// never change, and its sub-entry zero is the count, so those aren't kept.
pub data Baseline { entries: Map<Int, Map<u8, SubEntry>> = Map() }
pub Baseline is Json { is_saved = true }

pub fn Dictionary.baseline(self) -> Baseline {
  var baseline = Baseline {}
  for index, entry in @entries {
    if entry.rights == :read_write { baseline.entries[index] = entry.sub_entries.value }
  }

  baseline
}
