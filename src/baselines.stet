// A baseline is a copy of a dictionary's read-write entries, to compare with and to go back to.
part of dictionaries

// The sub-entries of each read-write entry, by index and then sub-index. An entry's name and rights
// never change, and its sub-entry zero is the count, so those aren't kept.
pub data Baseline { entries: Map<Int, Map<u8, SubEntry>> = Map() }
pub Baseline is Json { is_saved = true }

pub fn Dictionary.baseline(self) -> Baseline {
  var baseline = Baseline {}
  for index, entry in @entries {
    if entry.rights == :read_write { baseline.entries[index] = entry.sub_entries.value }
  }

  baseline
}

// Whether it has just the dictionary's read-write entries, and they're valid. A device's own
// baselines always do, unless another program has written to the database.
fn Baseline.suits(self, dictionary: Dictionary) -> Bool {
  every index, entry in dictionary.entries { @entries.has(index) == (entry.rights == :read_write) }
    and every index, sub_entries in @entries {
      dictionary.entries.has(index)
        and not sub_entries.has(0)
        and every _, sub_entry in sub_entries { sub_entry.value.fits(sub_entry.declared) }
    }
}

// Makes each read-write entry as it is in the baseline, or fails and changes nothing.
pub fn Dictionary.restore(edit self, baseline: Baseline) {
  require baseline.suits(self)

  var staged = copy self
  for index, saved in baseline.entries {
    edit entry = staged.entries[index]
    entry.sub_entries.value = saved
    entry.sub_zero = u8(saved.size)
  }

  // Write-only entries may have grown since the baseline was saved.
  if staged.size() > max_sub_entries { fail Refusal { reason: :dictionary_full } }
  self = staged
}
