import ./dictionaries { Dictionary }
import ./entries { Entry, Rights, SubEntry }
import ./values { Type }

// Returns the row of a sub-entry that has this name and value.
fn row_for(name: Str, declared: Type, value: Value) -> List<Text> {
  var entry = Entry { name, rights: :read_write }, sheet = start()
  entry.insert(1, SubEntry { name, declared, value })
  add_entry(edit sheet, entry.listing(0xab))
  csv.rows(sheet.take_text(), ',')[2]
}

test "a spreadsheet can't run a name or a value as a formula" {
  expect row_for("=A1", :string, :string("@SUM(A1)"))
    == ["0x00AB", "'=A1", "read_write", "1", "'=A1", "string", "'@SUM(A1)"]
}

test "a value that a spreadsheet would change is marked as text, and no other number is" {
  expect row_for("a", :int32, :integer(-2_147_483_648))[6] == "-2147483648"
  expect row_for("a", :uint32, :integer(4_294_967_295))[6] == "4294967295"
  expect row_for("a", :int64, :integer(100_000_000_001))[6] == "'100000000001"
  expect row_for("a", :string, :string("007"))[6] == "'007"
}

test "commas, quotes and line breaks stay inside their cell" {
  expect row_for("a", :string, :string("a,\"b\"\nc"))[6] == "a,\"b\"\nc"
}

fn dictionary_with(name: Str, sub_entry: SubEntry) -> Dictionary {
  var entry = Entry { name, rights: :read_write }
  entry.insert(1, sub_entry)
  Dictionary { entries: Map.of_pairs([(0xab, entry)]) }
}

test "both sides of a difference are written and marked as on the review sheet" {
  name: Str = each("Speed 1", "=A1", "007", "true", "a,=b")
  samples: List<(Type, Value)> = [
    (:int32, :integer(-2_147_483_648)),
    (:int64, :integer(100_000_000_001)),
    (:boolean, :boolean(true)),
    (:string, :string("DEC1")),
    (:string, :string("true")),
    (:string, :string("@SUM(A1)")),
    (:string, :string("a,\"b\"\n=c")),
  ]
  (declared, value) = samples[each(0..samples.size)]
  sample = dictionary_with(name, SubEntry { name, declared, value })
  plain = dictionary_with(name, SubEntry { name: "Gain", declared: :uint8, value: :integer(0) })
  var from = of_differences(plain.compare(sample.baseline()))
  var to = of_differences(sample.compare(plain.baseline()))

  reviewed = row_for(name, declared, value)
  place = reviewed[..2] + ["1", "changed"]
  expect csv.rows(from.take_text(), ',')[1] == place + reviewed[4..] + ["Gain", "uint8", "0"]
  expect csv.rows(to.take_text(), ',')[1] == place + ["Gain", "uint8", "0"] + reviewed[4..]
}

// There are few addresses, so that two dictionaries share some.
type Place = Int where 0 <= it <= 3
data DrawnEntry { index: Place, rights: Rights, bytes: List<(Place, u8)> }

fn dictionary_of(drawn: [DrawnEntry]) -> Dictionary {
  var dictionary = Dictionary {}
  for DrawnEntry { index, rights, bytes } in drawn {
    var entry = Entry { name: "Entry {index}", rights }
    for place, n in Map.of_pairs(bytes) {
      entry.insert(u8(1 + place), SubEntry { name: "Gain", declared: :uint8, value: :integer(n) })
    }

    dictionary.entries[index] = entry
  }

  dictionary
}

// Another program may have done anything to the device since its baseline was saved.
test "the sheet has a row for each item of any comparison" (
  saved: List<DrawnEntry>,
  present: List<DrawnEntry>,
) {
  comparison = dictionary_of(present).compare(dictionary_of(saved).baseline())
  items = comparison.differences.map(item => (item.index, "{item.sub_index}|{item.change}"))
    + comparison.not_compared.map(index => (index, "|not_compared"))
  expected = items.map(((index, rest)) => {
    name = if present.any(entry => entry.index == index) { "Entry {index}" } else { "" }
    "0x000{index}|{name}|{rest}"
  })

  var sheet = of_differences(comparison)
  expect csv.rows(sheet.take_text(), ',')[1..].map(cells => cells[..4].join("|")) == expected
}
