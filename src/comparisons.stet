// What differs between a baseline and a dictionary.
part of dictionaries

pub type DifferenceKind = added | removed | changed

pub data Difference {
  index: u16,
  sub_index: u8,
  change: DifferenceKind,
  before: SubEntry?,
  now: SubEntry?,
}

Difference is Addressed {
  fn address(self) -> Address { Address { index: @index, sub_index: @sub_index } }
}

pub data Comparison {
  differences: List<Difference>,
  not_compared: List<u16>,              // The indexes of the write-only entries.
  entry_names: Map<Int, Text> = Map(),  // By index, for the sheet.
}

pub Comparison is Json { skip entry_names }

pub fn Dictionary.compare(self, baseline: Baseline) -> Comparison {
  // Each item is a real difference, with both of its sides as they are.
  claim every found in result.differences {
    found.before == saved_at(baseline, found.index, found.sub_index)
      and found.now == present_at(self, found.index, found.sub_index)
      and is_rightly_named(found)
  }

  // None is left out.
  claim every index: u16, sub_index: u8 {
    if saved_at(baseline, index, sub_index) != present_at(self, index, sub_index) {
      any found in result.differences { found.index == index and found.sub_index == sub_index }
    }
  }

  claim is_in_order(result.differences)

  claim every index: u16 { result.not_compared.has(index) == is_secret_at(self, index) }
  claim result.not_compared.strictly_sorted((a, b) => a < b)
  claim every index: Int { result.entry_names.get(index) == @entries.get(index)?.name }

  var entry_names = Map<Int, Text>()
  for index, entry in @entries { entry_names[index] = entry.name }
  Comparison {
    differences: differences(baseline, @baseline()),
    not_compared: @write_only_indexes(),
    entry_names,
  }
}

fn differences(before: Baseline, now: Baseline) -> List<Difference> {
  claim every item in result { is_difference(item, before, now) }
  claim every index: u16, sub_index: u8 {
    if saved_at(before, index, sub_index) != saved_at(now, index, sub_index) {
      any item in result { item.index == index and item.sub_index == sub_index }
    }
  }

  claim is_in_order(result)

  var found = List<Difference>()
  for index in 0..0x1_0000 {
    invariant every item in found { item.index < index }
    invariant every done: u16, sub_index: u8 {
      if done < index and saved_at(before, done, sub_index) != saved_at(now, done, sub_index) {
        any item in found { item.index == done and item.sub_index == sub_index }
      }
    }

    if before.entries.get(index) != now.entries.get(index) {
      found.append(differences_in_entry(before, now, u16(index)))
    }
  }

  found
}

fn differences_in_entry(before: Baseline, now: Baseline, index: u16) -> List<Difference> {
  claim every item in result { item.index == index and is_difference(item, before, now) }
  claim every sub_index: u8 {
    if saved_at(before, index, sub_index) != saved_at(now, index, sub_index) {
      any item in result { item.sub_index == sub_index }
    }
  }

  claim is_in_order(result)

  var found = List<Difference>()
  for position in 0..0x100 {
    sub_index = u8(position)
    (was, is_now) = (before.sub_entry(index, sub_index), now.sub_entry(index, sub_index))
    if was != is_now {
      change: DifferenceKind = if was is none {
        :added
      } else if is_now is none {
        :removed
      } else {
        :changed
      }

      found.push(Difference { index, sub_index, change, before: was, now: is_now })
    }
  }

  found
}

fn Baseline.sub_entry(self, index: u16, sub_index: u8) -> SubEntry? {
  sub_entries = try @entries.get(index)
  if sub_index != 0 { return sub_entries.get(sub_index) }
  SubEntry { name: entries.sub_zero_name, declared: :uint8, value: :integer(sub_entries.size) }
}

fn Dictionary.write_only_indexes(self) -> List<u16> {
  claim every index: u16 { result.has(index) == is_secret_at(self, index) }
  claim result.strictly_sorted((a, b) => a < b)

  var found = List<u16>()
  for index in 0..0x1_0000 {
    invariant every done: u16 {
      found.has(done) == (done < index and is_secret_at(self, done))
    }

    if @entries.get(index)?.rights == Rights.write_only { found.push(u16(index)) }
  }

  found
}

// ## Terms for the claims

spec fn within_entry(sub_entries: Map<u8, SubEntry>, sub_index: u8) -> SubEntry? {
  if sub_index == 0 {
    SubEntry { name: "Number of sub-entries", declared: :uint8, value: :integer(sub_entries.size) }
  } else {
    sub_entries.get(sub_index)
  }
}

spec fn saved_at(baseline: Baseline, index: u16, sub_index: u8) -> SubEntry? {
  within_entry(try baseline.entries.get(index), sub_index)
}

// Only a read-write entry has anything to compare.
spec fn present_at(dictionary: Dictionary, index: u16, sub_index: u8) -> SubEntry? {
  entry = try dictionary.entries.get(index)
  if entry.rights == :read_write { within_entry(entry.sub_entries.value, sub_index) } else { none }
}

spec fn is_rightly_named(item: Difference) -> Bool {
  match item.change {
    :added => item.before is none and item.now is not none
    :removed => item.before is not none and item.now is none
    :changed => item.before is not none and item.now is not none and item.before != item.now
  }
}

spec fn is_difference(item: Difference, before: Baseline, now: Baseline) -> Bool {
  item.before == saved_at(before, item.index, item.sub_index)
    and item.now == saved_at(now, item.index, item.sub_index)
    and is_rightly_named(item)
}

// So no address is repeated.
spec fn is_in_order(items: [Difference]) -> Bool { items.strictly_sorted(comes_before) }
