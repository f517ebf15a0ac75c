import ./entries { Entry, SubEntry }
import ./values { Type }

// Returns the row of a sub-entry that has this name and value.
fn row_for(name: Str, declared: Type, value: Value) -> List<Text> {
  var entry = Entry { name, rights: :read_write }, sheet = start()
  entry.insert(1, SubEntry { name, declared, value })
  add_entry(edit sheet, entry.listing(0xab))
  csv.rows(sheet.take_text(), ',')[2]
}

test "a spreadsheet can't run a name or a value as a formula" {
  expect row_for("=A1", :string, :string("@SUM(A1)"))
    == ["0x00AB", "'=A1", "read_write", "1", "'=A1", "string", "'@SUM(A1)"]
}

test "a value that a spreadsheet would change is marked as text, and no other number is" {
  expect row_for("a", :int32, :integer(-2_147_483_648))[6] == "-2147483648"
  expect row_for("a", :uint32, :integer(4_294_967_295))[6] == "4294967295"
  expect row_for("a", :int64, :integer(100_000_000_001))[6] == "'100000000001"
  expect row_for("a", :string, :string("007"))[6] == "'007"
}

test "commas, quotes and line breaks stay inside their cell" {
  expect row_for("a", :string, :string("a,\"b\"\nc"))[6] == "a,\"b\"\nc"
}
