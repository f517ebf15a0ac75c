// Proves that nothing a caller is told depends on a write-only value, by doing the same to two
// dictionaries that differ only in those values. They read the same, a change is refused in the
// same way, it leaves the same sub-entries to be saved, and they still differ only in those values
// afterward. Nothing calls this code.
part of dictionaries

// These don't ask `Rights.is_readable`, or a mistake there would change the rule with the code.
spec fn entries_are_alike(a: Entry, b: Entry) -> Bool {
  a.name == b.name and a.rights == b.rights and a.sub_zero == b.sub_zero and every sub_index: u8 {
    sub_entries_are_alike(
      a.sub_entries.value.get(sub_index),
      b.sub_entries.value.get(sub_index),
      is_secret: a.rights == :write_only,
    )
  }
}

spec fn sub_entries_are_alike(a: SubEntry?, b: SubEntry?, is_secret: Bool) -> Bool {
  if is_secret {
    a?.name == b?.name and a?.declared == b?.declared and a?.times_written == b?.times_written
  } else {
    a == b
  }
}

spec fn are_alike(a: Dictionary, b: Dictionary) -> Bool {
  a.device == b.device
    and a.entries.keys() == b.entries.keys()
    and every index, entry in a.entries {
      b.entries.get(index) is some(other) and entries_are_alike(entry, other)
    }
}

// Nothing has changed but what's at an address. A key that isn't a 16-bit index has no address.
spec fn keeps_outline(before: Dictionary, after: Dictionary) -> Bool {
  keeps_rights(before, after)
    and keeps_names(before, after)
    and after.entries.keys() == before.entries.keys()
    and every index: Int {
      after.entries.get(index)?.sub_zero == before.entries.get(index)?.sub_zero
        and (u16.of(index) is not none
          or identical(after.entries.get(index), before.entries.get(index)))
    }
}

// Storage only saves what a change leaves different, and a caller can time that.
spec fn differ_alike(was_a: Dictionary, a: Dictionary, was_b: Dictionary, b: Dictionary) -> Bool {
  every index: u16, sub_index: u8 {
    (sub_entry_at(a, index, sub_index) == sub_entry_at(was_a, index, sub_index))
      == (sub_entry_at(b, index, sub_index) == sub_entry_at(was_b, index, sub_index))
  }
}

// These two are all that storage gives a handler of an entry, for a reply or for the sheet.
pub proof fn reads_agree(a: Entry, b: Entry, index: u16, sub_index: u8) {
  require entries_are_alike(a, b)

  claim a.read(sub_index) == b.read(sub_index)
  claim a.listing(index) == b.listing(index)

  prove every at: u8 { a.sub_entries.value.has(at) == b.sub_entries.value.has(at) }
  prove every at: u8 {
    a.sub_entries.value.keys().sorted().has(at) == b.sub_entries.value.keys().sorted().has(at)
  }

  same_members_sorted(
    a.sub_entries.value.keys().sorted(),
    b.sub_entries.value.keys().sorted(),
    (x, y) => x < y,
  )
}

// These two are all that storage saves or gives a handler of a whole dictionary.
pub proof fn comparisons_agree(a: Dictionary, b: Dictionary, baseline: Baseline) {
  require are_alike(a, b)

  claim a.baseline() == b.baseline()
  claim a.compare(baseline) == b.compare(baseline)

  prove every index, entry in a.entries {
    entry.rights != :read_write
      or (b.entries.get(index) is some(other)
        and entry.sub_entries.value == other.sub_entries.value)
  }

  prove every index: Int {
    a.baseline().entries.get(index) == b.baseline().entries.get(index)
  }

  same_members_sorted(
    a.compare(baseline).not_compared,
    b.compare(baseline).not_compared,
    (x, y) => x < y,
  )
  prove every index: u16, sub_index: u8 {
    present_at(a, index, sub_index) == present_at(b, index, sub_index)
  }

  same_members_sorted(
    a.compare(baseline).differences,
    b.compare(baseline).differences,
    comes_before,
  )
}

// `apply` and `copy_from` are all that storage lets a handler do to an imported device.
pub fn changes_agree(edit a: Dictionary, edit b: Dictionary, change: Change) -> Bool fails nothing {
  proved require are_alike(a, b)
  claim result
  claim are_alike(a, b)
  claim differ_alike(old a, a, old b, b)

  // Without this, a new case could pass by doing nothing.
  claim answers_agree(change: change) returned true

  match change {
    :writes(writes) => batches_agree(edit a, edit b, writes)
    :add(index, new) => additions_agree(edit a, edit b, index, new)
    :remove(index, sub_index) => removals_agree(edit a, edit b, index, sub_index)
    :restore(baseline) => restores_agree(edit a, edit b, baseline)
  }
}

fn batches_agree(edit a: Dictionary, edit b: Dictionary, writes: List<Write>) -> Bool
    fails nothing {
  proved require are_alike(a, b)
  claim result
  claim are_alike(a, b)
  claim differ_alike(old a, a, old b, b)

  prove every write in writes {
    is_allowed(a, write) == is_allowed(b, write) and refusal_of(a, write) == refusal_of(b, write)
  }

  prove writes.find_where(write => not is_allowed(a, write))
    == writes.find_where(write => not is_allowed(b, write))
  prove every index: u16, sub_index: u8 {
    sub_entries_are_alike(
      after_writes(a, index, sub_index, writes),
      after_writes(b, index, sub_index, writes),
      is_secret_at(a, index),
    )
  } by {
    writes_keep_alike(a, b, index, sub_index, writes)
  }

  is_same = answers_agree(edit a, edit b, :writes(writes))
  proof addresses_show_likeness(old a, a, old b, b)
  proof counts_show_differences(old a, a, old b, b)
  is_same
}

// The claims of a batch and of a copy go by address, and `are_alike` goes by whole entries.
proof fn addresses_show_likeness(
  was_a: Dictionary,
  a: Dictionary,
  was_b: Dictionary,
  b: Dictionary,
) {
  require are_alike(was_a, was_b), keeps_outline(was_a, a), keeps_outline(was_b, b)
  require every index: u16, sub_index: u8 {
    sub_entries_are_alike(
      sub_entry_at(a, index, sub_index),
      sub_entry_at(b, index, sub_index),
      is_secret_at(a, index),
    )
  }

  claim are_alike(a, b)
}

// A secret differs just if its count does, and the counts are the same in both.
proof fn counts_show_differences(
  was_a: Dictionary,
  a: Dictionary,
  was_b: Dictionary,
  b: Dictionary,
) {
  require are_alike(was_a, was_b), are_alike(a, b), keeps_rights(was_a, a)
  require counts_writes(was_a, a), counts_writes(was_b, b)

  claim differ_alike(was_a, a, was_b, b)
}

proof fn writes_keep_alike(
  a: Dictionary,
  b: Dictionary,
  index: u16,
  sub_index: u8,
  writes: [Write],
) {
  require are_alike(a, b)

  claim sub_entries_are_alike(
    after_writes(a, index, sub_index, writes),
    after_writes(b, index, sub_index, writes),
    is_secret_at(a, index),
  )
}

fn additions_agree(edit a: Dictionary, edit b: Dictionary, index: u16, new: NewSubEntry) -> Bool
    fails nothing {
  proved require are_alike(a, b)
  claim result
  claim are_alike(a, b)
  claim differ_alike(old a, a, old b, b)

  // One is full only if the other is.
  prove a.entries.values().map(entry => entry.sub_zero)
    == b.entries.values().map(entry => entry.sub_zero)
  prove a.size() == b.size()

  // The entry that's named has the same rights and sub-indexes in both.
  prove a.entries.get(index)?.rights == b.entries.get(index)?.rights
  prove (sub_entry_at(a, index, new.sub_index) is none)
    == (sub_entry_at(b, index, new.sub_index) is none)

  is_same = answers_agree(edit a, edit b, :add(index, new))

  // Only that entry can have changed.
  prove a.entries.keys() == b.entries.keys()
  prove if a.entries.get(index) is some(entry) {
    b.entries.get(index) is some(other) and entries_are_alike(entry, other)
  }

  is_same
}

fn removals_agree(edit a: Dictionary, edit b: Dictionary, index: u16, sub_index: u8) -> Bool
    fails nothing {
  proved require are_alike(a, b)
  claim result
  claim are_alike(a, b)
  claim differ_alike(old a, a, old b, b)

  is_same = answers_agree(edit a, edit b, :remove(index, sub_index))

  // Only the entry that's named can have changed.
  prove a.entries.keys() == b.entries.keys()
  prove if a.entries.get(index) is some(entry) {
    b.entries.get(index) is some(other) and entries_are_alike(entry, other)
  }

  is_same
}

fn restores_agree(edit a: Dictionary, edit b: Dictionary, baseline: Baseline) -> Bool
    fails nothing {
  proved require are_alike(a, b)
  claim result
  claim are_alike(a, b)
  claim differ_alike(old a, a, old b, b)

  // One would be too large only if the other would.
  prove a.entries.keys().map(index => 1 + sub_zero_if_restored(a, baseline, index))
    == b.entries.keys().map(index => 1 + sub_zero_if_restored(b, baseline, index))
  prove count_if_restored(a, baseline) == count_if_restored(b, baseline)

  is_same = answers_agree(edit a, edit b, :restore(baseline))
  prove keeps_rights(old a, a)
  prove counts_writes(old a, a) and counts_writes(old b, b)
  prove are_alike(a, b)
  proof counts_show_differences(old a, a, old b, b)
  is_same
}

// A copy carries write-only values of its own, so here the two sources differ in those too.
pub fn copies_agree(
  edit a: Dictionary,
  edit b: Dictionary,
  from_a: Dictionary,
  from_b: Dictionary,
) -> Bool fails nothing {
  proved require are_alike(a, b), are_alike(from_a, from_b)
  claim result
  claim are_alike(a, b)
  claim differ_alike(old a, a, old b, b)

  prove every index: u16, sub_index: u8 {
    is_setting(from_a, index, sub_index) == is_setting(from_b, index, sub_index)
      and obstacle(a, from_a, index, sub_index) == obstacle(b, from_b, index, sub_index)
  }

  // Each copy makes its list too, so this leaves out no call that returns.
  (settings_a, settings_b) = (from_a.settings(), from_b.settings())
  prove every at: Address { settings_a.has(at) == settings_b.has(at) }

  proof same_members_sorted(settings_a, settings_b, comes_before)

  prove every index: u16, sub_index: u8 {
    sub_entries_are_alike(
      after_copy(a, from_a, index, sub_index),
      after_copy(b, from_b, index, sub_index),
      is_secret_at(a, index),
    )
  }

  is_same = a.copy_from(from_a) == b.copy_from(from_b)

  proof addresses_show_likeness(old a, a, old b, b)
  is_same
}

// Makes the change to each, and returns whether they got the same answer.
fn answers_agree(edit a: Dictionary, edit b: Dictionary, change: Change) -> Bool {
  refusal_from(edit a, change) == refusal_from(edit b, change)
}

fn refusal_from(edit dictionary: Dictionary, change: Change) -> Refusal? {
  dictionary.apply(change) catch refusal { return refusal }
  none
}
