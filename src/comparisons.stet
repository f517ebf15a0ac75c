// What differs between a baseline and a dictionary.
part of dictionaries

pub type DifferenceKind = added | removed | changed

pub data Difference {
  index: u16,
  sub_index: u8,
  change: DifferenceKind,
  before: SubEntry?,
  now: SubEntry?,
}

pub data Comparison {
  differences: List<Difference>,
  not_compared: List<u16>,              // The indexes of the write-only entries.
  entry_names: Map<Int, Text> = Map(),  // By index, for the sheet.
}

pub Comparison is Json { skip entry_names }

pub fn Dictionary.compare(self, baseline: Baseline) -> Comparison {
  var entry_names = Map<Int, Text>()
  for index, entry in @entries { entry_names[index] = entry.name }
  Comparison {
    differences: differences(baseline, @baseline()),
    not_compared: @write_only_indexes(),
    entry_names,
  }
}

fn differences(before: Baseline, now: Baseline) -> List<Difference> {
  var found = List<Difference>()
  for index in 0..0x1_0000 {
    if before.entries.get(index) != now.entries.get(index) {
      found.append(differences_in_entry(before, now, u16(index)))
    }
  }

  found
}

fn differences_in_entry(before: Baseline, now: Baseline, index: u16) -> List<Difference> {
  var found = List<Difference>()
  for position in 0..0x100 {
    sub_index = u8(position)
    (was, is_now) = (before.sub_entry(index, sub_index), now.sub_entry(index, sub_index))
    if was != is_now {
      change: DifferenceKind = if was is none {
        :added
      } else if is_now is none {
        :removed
      } else {
        :changed
      }

      found.push(Difference { index, sub_index, change, before: was, now: is_now })
    }
  }

  found
}

fn Baseline.sub_entry(self, index: u16, sub_index: u8) -> SubEntry? {
  sub_entries = try @entries.get(index)
  if sub_index != 0 { return sub_entries.get(sub_index) }
  SubEntry { name: entries.sub_zero_name, declared: :uint8, value: :integer(sub_entries.size) }
}

fn Dictionary.write_only_indexes(self) -> List<u16> {
  var found = List<u16>()
  for index in 0..0x1_0000 {
    if @entries.get(index)?.rights == Rights.write_only { found.push(u16(index)) }
  }

  found
}
