fn byte(n: Int) -> SubEntry {
  SubEntry { name: "Gain", declared: :uint8, value: :integer(n) }
}

test "sub-entry zero is the count, and not the highest sub-index" {
  var entry = Entry { name: "Gains", rights: :read_write }
  expect entry.read(0)?.value == Value.integer(0)
  entry.insert(200, byte(7))
  entry.insert(3, byte(8))
  expect entry.read_all().map(reading => (reading.sub_index, reading.value))
    == [(0, Value.integer(2)), (3, Value.integer(8)), (200, Value.integer(7))]
  expect entry.read(1) is none
}

test "an entry holds all 255 sub-entries" {
  var entry = Entry { name: "Gains", rights: :constant }
  for sub_index in 1..=255 { entry.insert(u8(sub_index), byte(sub_index)) }
  expect entry.is_valid() and entry.read(0)?.value == Value.integer(255)
  expect entry.insert(255, byte(1)) fails :sub_index_taken
  expect entry.insert(0, byte(1)) fails :sub_index_zero
}

test "a sub-entry whose value doesn't fit isn't added" {
  var entry = Entry { name: "Gains", rights: :read_write }
  expect entry.insert(1, byte(256)) fails :does_not_fit
  expect entry == Entry { name: "Gains", rights: :read_write }
}

test "a write-only entry shows its count, and no other value" {
  var entry = Entry { name: "Unlock", rights: :write_only }
  entry.insert(1, byte(42))
  expect entry.read_all().map(reading => reading.value) == [Value.integer(1), none]
}
