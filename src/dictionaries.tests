fn byte(sub_index: u8, n: Int) -> NewSubEntry {
  NewSubEntry { sub_index, name: "Gain", declared: :uint8, value: :integer(n) }
}

fn entry(index: u16, rights: Rights, sub_entries: List<NewSubEntry>) -> NewEntry {
  NewEntry { index, name: "Gains", rights, sub_entries }
}

fn imported(new_entries: List<NewEntry>) -> Dictionary {
  NewDevice { name: "Drive", entries: new_entries }.build()
}

test "an import keeps each entry, and counts its sub-entries" {
  drive = imported([entry(0xffff, :constant, [byte(9, 1), byte(2, 5)]), entry(0, :write_only, [])])
  expect drive.entries.size == 2
  expect drive.entries[0] == Entry { name: "Gains", rights: :write_only }
  expect drive.entries[0xffff].rights == :constant and drive.entries[0xffff].sub_zero == 2
  expect drive.entries[0xffff].read(2)?.value == Value.integer(5)
}

test "an import is refused for a repeat, a sub-entry zero or a value that doesn't fit" {
  expect imported([entry(1, :constant, []), entry(1, :read_write, [])]) fails Refusal {
    index: 1,
    sub_index: none,
    reason: :index_taken,
  }

  expect imported([entry(1, :constant, [byte(4, 0), byte(4, 0)])]) fails Refusal {
    index: 1,
    sub_index: some(4),
    reason: :sub_index_taken,
  }

  expect imported([entry(1, :constant, [byte(0, 0)])]) fails Refusal {
    index: 1,
    sub_index: some(0),
    reason: :sub_index_zero,
  }

  expect imported([entry(1, :constant, [byte(4, -1)])]) fails Refusal {
    index: 1,
    sub_index: some(4),
    reason: :does_not_fit,
  }
}

// It has exactly as many sub-entries as a dictionary may.
fn most_entries() -> List<NewEntry> {
  List.filled_by(25_000, index => entry(u16(index), :read_write, [byte(1, 0)]))
}

test "an import may reach the limit on size, and not pass it" {
  expect imported(most_entries()).entries.size == 25_000
  expect imported(most_entries() + [entry(0xffff, :constant, [])]) fails Refusal {
    reason: :dictionary_full,
    ..,
  }
}
