import ./values { Value }

fn byte(sub_index: u8, n: Int) -> NewSubEntry {
  NewSubEntry { sub_index, name: "Gain", declared: :uint8, sent: SentValue { value: :integer(n) } }
}

fn entry(index: u16, rights: Rights, sub_entries: List<NewSubEntry>) -> NewEntry {
  NewEntry { index, name: "Gains", rights, sub_entries }
}

fn imported(new_entries: List<NewEntry>) -> Dictionary {
  NewDevice { name: "Drive", entries: new_entries }.build()
}

test "an import keeps each entry, and counts its sub-entries" {
  drive = imported([entry(0xffff, :constant, [byte(9, 1), byte(2, 5)]), entry(0, :write_only, [])])
  expect drive.entries.size == 2
  expect drive.entries[0] == Entry { name: "Gains", rights: :write_only }
  expect drive.entries[0xffff].rights == :constant and drive.entries[0xffff].sub_zero == 2
  expect drive.entries[0xffff].read(2)?.value == Value.integer(5)
}

test "an import is refused for a repeat, a sub-entry zero or a value that doesn't fit" {
  expect imported([entry(1, :constant, []), entry(1, :read_write, [])]) fails Refusal {
    index: some(1),
    sub_index: none,
    reason: :index_taken,
  }

  expect imported([entry(1, :constant, [byte(4, 0), byte(4, 0)])]) fails Refusal {
    index: some(1),
    sub_index: some(4),
    reason: :sub_index_taken,
  }

  expect imported([entry(1, :constant, [byte(0, 0)])]) fails Refusal {
    index: some(1),
    sub_index: some(0),
    reason: :sub_index_zero,
  }

  expect imported([entry(1, :constant, [byte(4, -1)])]) fails Refusal {
    index: some(1),
    sub_index: some(4),
    reason: :does_not_fit,
  }
}

// It has exactly as many sub-entries as a dictionary may.
fn most_entries() -> List<NewEntry> {
  List.filled_by(10_000, index => entry(u16(index), :read_write, [byte(1, 0)]))
}

test "an import may reach the limit on size, and not pass it" {
  expect imported(most_entries()).entries.size == 10_000
  expect imported(most_entries() + [entry(0xffff, :constant, [])]) fails Refusal {
    reason: :dictionary_full,
    ..,
  }
}

fn write(index: u16, sub_index: u8, n: Int) -> Write {
  Write { index, sub_index, sent: SentValue { value: :integer(n) } }
}

fn one_of_each() -> Dictionary {
  imported([
    entry(1, :constant, [byte(1, 10)]),
    entry(2, :read_only, [byte(1, 20)]),
    entry(3, :read_write, [byte(1, 30), byte(2, 31)]),
    entry(4, :write_only, [byte(1, 40)]),
  ])
}

// It's as if the write-only sub-entry 1 at this index had been written once.
fn Dictionary.written_at(take self, index: Int) -> Dictionary {
  @entries[index].sub_entries.value[1].times_written = 1
  self
}

test "a batch changes what it names, and the last write to an address wins" {
  var drive = one_of_each()
  drive.write_all([write(3, 2, 1), write(4, 1, 255), write(3, 2, 0)])
  expect drive
    == imported([
      entry(1, :constant, [byte(1, 10)]),
      entry(2, :read_only, [byte(1, 20)]),
      entry(3, :read_write, [byte(1, 30), byte(2, 0)]),
      entry(4, :write_only, [byte(1, 255)]),
    ]).written_at(4)
}

test "one refused write, wherever it comes, stops the whole batch" {
  refused: List<(Write, Reason)> = [
    (write(1, 1, 11), :not_writable),
    (write(2, 1, 20), :not_writable),  // That's the value that it already has.
    (write(3, 0, 2), :sub_index_zero),
    (write(3, 1, 256), :does_not_fit),
    (write(4, 1, -1), :does_not_fit),
    (write(3, 3, 0), :no_such_sub_entry),
    (write(5, 1, 0), :no_such_entry),
  ]

  (bad, reason) = refused[each(0..refused.size)]
  var drive = one_of_each(), writes: List<Write> = [write(3, 1, 1), write(4, 1, 2)]
  writes.insert(each(0..=2), bad)
  expect drive.write_all(writes) fails Refusal {
    index: bad.index,
    sub_index: bad.sub_index,
    reason,
  }

  expect drive == one_of_each()
}

test "adding and removing keep sub-entry zero, and renumber nothing" {
  var drive = one_of_each()
  drive.add_sub_entry(3, byte(9, 39))
  expect drive.entries[3].sub_zero == 3
  drive.remove_sub_entry(3, 1)
  expect drive.entries[3] == entry(3, :read_write, [byte(2, 31), byte(9, 39)]).build()
  drive.remove_sub_entry(4, 1)
  expect drive.entries[4].sub_zero == 0
}

test "a constant or read-only entry gains and loses no sub-entry" {
  var drive = one_of_each()
  index = u16(each(1, 2))
  expect drive.add_sub_entry(index, byte(2, 0)) fails Refusal { reason: :not_writable, .. }
  expect drive.remove_sub_entry(index, 1) fails Refusal { reason: :not_writable, .. }
  expect drive == one_of_each()
}

test "a full dictionary takes a sub-entry only once another is removed" {
  var drive = imported(most_entries())
  expect drive.add_sub_entry(7, byte(2, 0)) fails Refusal { reason: :dictionary_full, .. }
  drive.remove_sub_entry(8, 1)
  drive.add_sub_entry(7, byte(2, 0))
}

// Each is an index, a sub-index and a kind.
fn addresses(comparison: Comparison) -> List<Text> {
  comparison.differences.map(found => "{found.index}/{found.sub_index} {found.change}")
}

test "differences are in order, from the lowest address to the highest" {
  var drive = imported([
    entry(0xffff, :read_write, [byte(255, 1), byte(3, 1)]),
    entry(9, :write_only, []),
    entry(0, :read_write, []),
    entry(2, :write_only, [byte(1, 1)]),
  ])
  baseline = drive.baseline()
  drive.write_all([write(0xffff, 255, 2), write(2, 1, 2)])
  drive.remove_sub_entry(0xffff, 3)
  drive.add_sub_entry(0xffff, byte(1, 1))
  drive.add_sub_entry(0, byte(7, 1))
  drive.add_sub_entry(9, byte(7, 1))
  expect addresses(drive.compare(baseline))
    == ["0/0 changed", "0/7 added", "65535/1 added", "65535/3 removed", "65535/255 changed"]
  expect drive.compare(baseline).not_compared == [2, 9]
}

test "a sub-entry that's put back differs only if its name, type or value does" {
  var drive = one_of_each()
  baseline = drive.baseline()
  same = byte(1, 30)
  for new in [
    NewSubEntry { ..same, name: "gain" },
    NewSubEntry { ..same, declared: :int8 },
    byte(1, 0),
    same,
  ] {
    drive.remove_sub_entry(3, 1)
    drive.add_sub_entry(3, new)
    expected: List<Text> = if new == same { [] } else { ["3/1 changed"] }
    expect addresses(drive.compare(baseline)) == expected
  }
}

test "a restore goes by its final size, and changes nothing if that's too large" {
  var entries = most_entries()
  entries[0].rights = :write_only
  var drive = imported(entries)
  baseline = drive.baseline()
  drive.remove_sub_entry(1, 1)
  drive.add_sub_entry(2, byte(2, 0))
  drive.restore(baseline)
  expect drive == imported(entries)

  drive.remove_sub_entry(1, 1)
  drive.add_sub_entry(0, byte(2, 0))
  before = copy drive
  expect drive.restore(baseline) fails Refusal { index: none, reason: :dictionary_full, .. }
  expect drive == before
}

fn skipped(report: CopyReport) -> List<Text> {
  report.skipped.map(item => "{item.index}/{item.sub_index} {item.code}")
}

test "a copy takes the writable values, and leaves the constant and read-only ones" {
  var spare = one_of_each()
  source = imported([
    entry(1, :constant, [byte(1, 11)]),
    entry(2, :read_only, [byte(1, 21)]),
    entry(3, :read_write, [byte(1, 30), byte(2, 32)]),
    entry(4, :write_only, [byte(1, 41)]),
  ])
  expect spare.copy_from(source) == CopyReport { copied: 3 }
  expect spare
    == imported([
      entry(1, :constant, [byte(1, 10)]),
      entry(2, :read_only, [byte(1, 20)]),
      entry(3, :read_write, [byte(1, 30), byte(2, 32)]),
      entry(4, :write_only, [byte(1, 41)]),
    ]).written_at(4)
}

test "skipped settings are in order, from the lowest address to the highest" {
  var spare = one_of_each()
  rights: Rights = each(:read_write, :write_only)
  report = spare.copy_from(imported([
    entry(0xffff, rights, [byte(255, 1), byte(1, 1)]),
    entry(4, rights, [byte(9, 1), byte(1, 1)]),
    entry(0, rights, [byte(1, 1)]),
    entry(7, rights, []),
    entry(2, rights, [byte(2, 1), byte(1, 20)]),
  ]))
  expected = imported([entry(4, :write_only, [byte(1, 1)])]).written_at(4)
  expect report.copied == 1 and spare.entries[4] == expected.entries[4]
  expect skipped(report) == [
    "0/1 no_such_entry",
    "2/1 not_writable",
    "2/2 not_writable",
    "4/9 no_such_sub_entry",
    "65535/1 no_such_entry",
    "65535/255 no_such_entry",
  ]
}

fn with_one(rights: Rights, declared: Type, value: Value) -> Dictionary {
  only = NewSubEntry { sub_index: 1, name: "PIN", declared, sent: SentValue { value } }
  imported([entry(1, rights, [only])])
}

test "a write-only setting is only copied where it stays secret, whatever its value is" {
  pin = Value.integer(each(7, 4711, 65535))
  zero = Value.integer(0)
  cases: List<(Rights, Type, Value, Reason?)> = [
    (:write_only, :uint16, zero, none),
    (:write_only, :int32, zero, none),
    (:write_only, :uint8, zero, :write_only),
    (:write_only, :int16, zero, :write_only),
    (:write_only, :string, :string(""), :does_not_fit),
    (:read_write, :uint16, zero, :write_only),
    (:read_write, :uint8, zero, :write_only),
    (:read_write, :boolean, :boolean(true), :does_not_fit),
    (:read_only, :uint16, zero, :not_writable),
  ]

  for (rights, declared, before, code) in cases {
    var spare = with_one(rights, declared, before)
    report = spare.copy_from(with_one(:write_only, :uint16, pin))
    expect report.skipped.first()?.code == code and report.copied + report.skipped.size == 1
    expect spare
      == if code is none {
        with_one(rights, declared, pin).written_at(1)
      } else {
        with_one(rights, declared, before)
      }
  }
}
