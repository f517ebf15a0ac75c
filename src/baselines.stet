// A baseline is a copy of a dictionary's read-write entries, to compare with and to go back to.
part of dictionaries

// The sub-entries of each read-write entry, by index and then sub-index. An entry's name and rights
// never change, and its sub-entry zero is the count, so those aren't kept.
pub data Baseline { entries: Map<Int, Map<u8, SubEntry>> = Map() }
pub Baseline is Json { is_saved = true }

pub fn Dictionary.baseline(self) -> Baseline {
  // It has each read-write entry's sub-entries, and nothing of any other entry.
  claim every index: Int {
    if @entries.get(index) is some(entry) and entry.rights == :read_write {
      result.entries.get(index) == entry.sub_entries.value
    } else {
      not result.entries.has(index)
    }
  }

  claim if @is_valid() { result.suits(self) }

  var baseline = Baseline {}
  for index, entry in @entries {
    if entry.rights == :read_write { baseline.entries[index] = entry.sub_entries.value }
  }

  baseline
}

// Whether it has just the dictionary's read-write entries, and they're valid. A device's own
// baselines always do, unless another program has written to the database.
fn Baseline.suits(self, dictionary: Dictionary) -> Bool {
  every index, entry in dictionary.entries { @entries.has(index) == (entry.rights == :read_write) }
    and every index, sub_entries in @entries {
      dictionary.entries.has(index)
        and not sub_entries.has(0)
        and every _, sub_entry in sub_entries { sub_entry.value.fits(sub_entry.declared) }
    }
}

// Every change keeps the entries' rights, so a baseline can be restored however long it's been.
pub proof fn baseline_still_suits(baseline: Baseline, before: Dictionary, after: Dictionary) {
  require baseline.suits(before), keeps_rights(before, after)

  claim baseline.suits(after)
}

// Makes each read-write entry as it is in the baseline, or fails and changes nothing.
pub fn Dictionary.restore(edit self, baseline: Baseline) {
  require baseline.suits(self)

  claim succeeds == (count_if_restored(old self, baseline) <= 20_000)
  claim if (old self).is_valid() and succeeds { @is_valid() and sub_entry_count(self) <= 20_000 }
  claim if fails refusal {
    refusal == Refusal { reason: :dictionary_full } and identical(self, old self)
  }

  claim keeps_rights(old self, self) and keeps_names(old self, self)
  claim @entries.keys() == (old @entries).keys()
  claim if succeeds { is_restored(old self, self, baseline) }
  claim if succeeds { @compare(baseline).differences.is_empty() }

  staged = @with_entries_of(baseline)
  prove staged.entries.values().map(entry => 1 + Int(entry.sub_zero))
    == @entries.keys().map(index => 1 + sub_zero_if_restored(self, baseline, index))

  // Write-only entries may have grown since the baseline was saved.
  if staged.size() > max_sub_entries { fail Refusal { reason: :dictionary_full } }
  self = staged
  prove every index: u16, sub_index: u8 {
    saved_at(baseline, index, sub_index) == present_at(self, index, sub_index)
  }
}

fn Dictionary.with_entries_of(self, baseline: Baseline) -> Dictionary {
  proved require baseline.suits(self)
  claim result.entries.keys() == @entries.keys()
  claim keeps_rights(self, result) and keeps_names(self, result)
  claim is_restored(self, result, baseline)

  var staged = copy self
  for index, edit entry in staged.entries {
    if baseline.entries.get(index) is some(saved) {
      entry.sub_entries.value = saved
      entry.sub_zero = u8(saved.size)
    }
  }

  staged
}

// ## Terms for the claims

// Each read-write entry is as it is in the baseline, and the others are untouched.
spec fn is_restored(before: Dictionary, after: Dictionary, baseline: Baseline) -> Bool {
  every index: Int {
    if before.entries.get(index)?.rights == Rights.read_write {
      baseline.entries.get(index) is some(saved)
        and after.entries.get(index) is some(entry)
        and identical(entry.sub_entries.value, saved)
        and entry.sub_zero == saved.size
    } else {
      identical(after.entries.get(index), before.entries.get(index))
    }
  }
}

spec fn sub_zero_if_restored(dictionary: Dictionary, baseline: Baseline, index: Int) -> Int {
  if baseline.entries.get(index) is some(saved) { return saved.size }
  if dictionary.entries.get(index) is some(entry) { entry.sub_zero } else { 0 }
}

// It adds one for each sub-entry zero.
spec fn count_if_restored(dictionary: Dictionary, baseline: Baseline) -> Int {
  dictionary.entries.keys().sum(index => 1 + sub_zero_if_restored(dictionary, baseline, index))
}
