// A plain model of one device, for scenes/against_model.tests to compare the server with. It's
// written from SPEC.md and NOTES.md, and shares no code with the server. It has few addresses, so
// that steps overlap.

pub type Index = Int where 0 <= it <= 4
pub type SubIndex = Int where 0 <= it <= 3

// The rights of the entry at each index. There's no entry at the last index.
pub const rights: [Str] = ["read_write", "write_only", "constant", "read_only"]

// Each value has its JSON, its cell in the sheet, and the types that it fits.
pub table Sample | json: Str              | cell: Str               | types: [Str] {
  zero           | "0"                    | "0"                     | ["uint8", "int8", "uint64"]
  negative       | "-128"                 | "-128"                  | ["int8"]
  byte           | "255"                  | "255"                   | ["uint8", "uint64"]
  widest         | "18446744073709551615" | "'18446744073709551615" | ["uint64"]
  yes            | "true"                 | "true"                  | ["boolean"]
  no             | "false"                | "false"                 | ["boolean"]
  word           | `"té"`                 | "té"                    | ["string"]
  formula        | `"=1"`                 | "'=1"                   | ["string"]
}

// A sub-entry other than zero. It has the type that suits `like` best.
pub data Row { index: Index, sub_index: SubIndex, like: Sample, value: Sample }

pub fn Row.declared(self) -> Str { @like.types[0] }
pub fn Row.name(self) -> Text { "Step {@index}.{@sub_index}" }

// The row as it's sent, or without its value, as a write-only one is shown.
pub fn Row.json(self, has_value: Bool = true) -> Text {
  value = if has_value { ",\"value\":{@value.json}" } else { "" }
  "\{\"sub_index\":{@sub_index},\"name\":\"{@name()}\",\"type\":\"{@declared()}\"{value}}"
}

pub data Write { index: Index, sub_index: SubIndex, value: Sample }

pub type OtherName = pump | valve

pub type BaselineName = week | trial

// It has the rows of entry 0, which is the read-write one.
pub data Baseline { name: Text, rows: List<Row> }

// There are four devices to copy from. They have the same rows, and an entry at every index, but
// each gives it other rights.
pub type Source = Int where 0 <= it <= 3

fn rights_in(source: Source, index: Int) -> Str { rights[(index + source) % rights.size] }

// The rows and baselines are in the order that they were added. Of the other devices, it knows only
// the names and the sources' rows.
pub data Device {
  rows: List<Row> = [],
  baselines: List<Baseline> = [],
  others: List<OtherName> = [],
  source_rows: List<Row> = [],
}

fn Device.find(self, index: Int, sub_index: Int) -> Int? {
  @rows.find_where(row => row.index == index and row.sub_index == sub_index)
}

fn Device.rows_of(self, index: Int) -> List<Row> {
  @rows.filter(row => row.index == index).sorted_by(row => row.sub_index)
}

// Makes a device that can be imported, of the addresses that can be in one. The sources have the
// values in `offered`, at one address after another.
pub fn Device.at(addresses: [Write], offered: [Sample]) -> Device {
  var device = Device {}
  for at, value in offered.first_items(15) {
    device.source_rows.push(Row { index: at / 3, sub_index: 1 + at % 3, like: value, value })
  }

  for Write { index, sub_index, value } in addresses {
    if index < rights.size and sub_index != 0 and device.find(index, sub_index) is none {
      device.rows.push(Row { index, sub_index, like: value, value })
    }
  }

  device.baselines.push(Baseline { name: "As imported", rows: device.rows_of(0) })
  device
}

// ## Changes
// Each fails with the status and the code that the server has to refuse it with.

data Refused { answer: Text }

fn check_address(index: Int, sub_index: Int) {
  if index >= rights.size { fail Refused { answer: "404 no_such_entry" } }
  if rights[index] is "constant" | "read_only" { fail Refused { answer: "409 not_writable" } }
  if sub_index == 0 { fail Refused { answer: "422 sub_index_zero" } }
}

fn check_fit(row: Row) {
  if not row.value.types.has(row.declared()) { fail Refused { answer: "422 does_not_fit" } }
}

fn Device.existing(self, index: Int, sub_index: Int) -> Int {
  check_address(index, sub_index)
  @find(index, sub_index) else fail Refused { answer: "404 no_such_sub_entry" }
}

fn Device.write_all(edit self, writes: [Write]) {
  var rows = copy @rows
  for write in writes {
    edit row = rows[@existing(write.index, write.sub_index)]
    row.value = write.value
    check_fit(row)
  }

  @rows = rows
}

fn Device.add(edit self, row: Row) {
  check_address(row.index, row.sub_index)
  if @find(row.index, row.sub_index) is not none { fail Refused { answer: "409 sub_index_taken" } }
  check_fit(row)
  @rows.push(row)
}

fn Device.remove(edit self, index: Int, sub_index: Int) {
  _ = @rows.remove(@existing(index, sub_index))
}

fn Device.import_other(edit self, name: OtherName) {
  if @others.has(name) { fail Refused { answer: "409 name_taken" } }
  @others.push(name)
}

fn Device.save(edit self, name: Str) {
  if @baselines.any(saved => saved.name == name) { fail Refused { answer: "409 name_taken" } }
  @baselines.push(Baseline { name, rows: @rows_of(0) })
}

fn Device.restore(edit self, position: Int) {
  @rows = @rows.filter(row => row.index != 0) + @baselines[position].rows
}

// Returns the code that a single write would be refused with.
fn Device.code_for(self, row: Row, value: Sample) -> Text? {
  var trial = copy self
  trial.write_all([Write { index: row.index, sub_index: row.sub_index, value }]) catch refused {
    return refused.answer[4..]
  }

  none
}

// A secret is told only what every value of its type would be, and can't go where it's readable.
fn Device.code_for_secret(self, row: Row) -> Text? {
  of_its_type = Sample.all.filter(sample => sample.types.has(row.declared()))
  codes = of_its_type.map(sample => @code_for(row, sample))
  if codes.any(code => code != codes[0]) { return "write_only" }
  if codes[0] is none and rights[row.index] != "write_only" { "write_only" } else { codes[0] }
}

// Returns the reply's body.
fn Device.copy_from(edit self, source: Source) -> Text {
  var writes = List<Write>(), skipped = List<Text>()
  for row in @source_rows {
    code = match rights_in(source, row.index) {
      "read_write" => @code_for(row, row.value)
      "write_only" => @code_for_secret(row)
      else => continue
    }

    if code is some(why) {
      skipped.push("\{\"index\":{row.index},\"sub_index\":{row.sub_index},\"code\":\"{why}\"}")
    } else {
      writes.push(Write { index: row.index, sub_index: row.sub_index, value: row.value })
    }
  }

  @write_all(writes)
  "\{\"copied\":{writes.size},\"skipped\":[{skipped.join(",")}]}"
}

pub type Change =
  | batch(List<Write>)
  | write(Write)
  | add(Row)
  | remove(Index, SubIndex)
  | import_other(OtherName)
  | save(BaselineName)
  | restore(position: Int)
  | copy_from(Source)

// Makes the change if it's allowed, and returns the status, with the code if it's refused, or with
// a copy's reply.
pub fn Device.answer(edit self, change: Change) -> Text {
  {
    match change {
      :batch(writes) => @write_all(writes)
      :write(write) => @write_all([write])
      :add(row) => @add(row)
      :remove(index, sub_index) => @remove(index, sub_index)
      :import_other(name) => @import_other(name)
      :save(name) => @save(name.name)
      :restore(position) => @restore(position)
      :copy_from(source) => return "200 {@copy_from(source)}"
    }
  } catch refused {
    return refused.answer
  }

  if change is :import_other(_) | :save(_) { "201" } else { "204" }
}

// Aims each write at a writable row that its value fits, and leaves it out if there's none.
pub fn Device.allowed(self, writes: [Write]) -> List<Write> {
  writes.filter_map(write => {
    rows = @rows.filter(row => row.index <= 1 and write.value.types.has(row.declared()))
    if rows.is_empty() { return none }
    row = rows[(write.index + write.sub_index) % rows.size]
    Write { index: row.index, sub_index: row.sub_index, value: write.value }
  })
}

// ## What's sent and shown

fn entry_json(index: Int, its_rights: Str, sub_entries: [Text]) -> Text {
  "\{\"index\":{index},\"name\":\"Entry {index}\",\"rights\":\"{its_rights}\",\"sub_entries\":[{sub_entries.join(",")}]}"
}

// The entries and their rows are out of order.
pub fn Device.import_body(self) -> Text {
  entries = List.filled_by(rights.size, index => {
    entry_json(index, rights[index], @rows.filter(row => row.index == index).map(row => row.json()))
  })

  "\{\"name\":\"Model\",\"entries\":[{entries.reversed().join(",")}]}"
}

pub fn Device.source_body(self, source: Source) -> Text {
  entries = List.filled_by(5, index => {
    rows = @source_rows.filter(row => row.index == index).map(row => row.json())
    entry_json(index, rights_in(source, index), rows.reversed())
  })

  "\{\"name\":\"Source {source}\",\"entries\":[{entries.reversed().join(",")}]}"
}

fn Device.entry_reply(self, index: Int) -> Text {
  rows = @rows_of(index)
  zero =
    "\{\"sub_index\":0,\"name\":\"Number of sub-entries\",\"type\":\"uint8\",\"value\":{rows.size}}"
  entry_json(
    index,
    rights[index],
    [zero] + rows.map(row => row.json(has_value: rights[index] != "write_only")),
  )
}

// The rows below the headings, with a bar between the cells.
fn Device.sheet_rows(self) -> List<Text> {
  var lines = List<Text>()
  for index, its_rights in rights {
    (entry, rows) = ("0x000{index}|Entry {index}|{its_rights}", @rows_of(index))
    lines.push("{entry}|0|Number of sub-entries|uint8|{rows.size}")
    for row in rows {
      cell = if its_rights == "write_only" { "" } else { row.value.cell }
      lines.push("{entry}|{row.sub_index}|{row.name()}|{row.declared()}|{cell}")
    }
  }

  lines
}

// One side of a difference, as JSON and as cells.
data Side { json: Text, cells: Text }

fn Side.of(name: Str, declared: Str, json: Str, cell: Str) -> Side {
  Side {
    json: "\{\"name\":\"{name}\",\"type\":\"{declared}\",\"value\":{json}}",
    cells: "{name}|{declared}|{cell}",
  }
}

fn side_at(rows: [Row], sub_index: Int) -> Side? {
  if sub_index == 0 {
    return Side.of("Number of sub-entries", "uint8", "{rows.size}", "{rows.size}")
  }

  row = try rows.first_where(each => each.sub_index == sub_index)
  Side.of(row.name(), row.declared(), row.value.json, row.value.cell)
}

// A baseline's name, and the two replies that compare it with the device.
pub data Compared { name: Text, reply: Text, sheet_rows: List<Text> }

fn Device.compared(self, baseline: Baseline) -> Compared {
  var items = List<Text>(), lines = List<Text>()
  for sub_index in 0..=3 {
    (before, now) = (side_at(baseline.rows, sub_index), side_at(@rows_of(0), sub_index))
    if before == now { continue }
    (change, sides) = match (before, now) {
      (some(old_side), some(new_side)) =>
        ("changed", "\"before\":{old_side.json},\"now\":{new_side.json}")
      (some(old_side), none) => ("removed", "\"before\":{old_side.json}")
      (none, some(new_side)) => ("added", "\"now\":{new_side.json}")
      (none, none) => panic("they differ")
    }

    items.push("\{\"index\":0,\"sub_index\":{sub_index},\"change\":\"{change}\",{sides}}")
    lines.push(
      "0x0000|Entry 0|{sub_index}|{change}|{before?.cells else "||"}|{now?.cells else "||"}"
    )
  }

  Compared {
    name: baseline.name,
    reply: "\{\"differences\":[{items.join(",")}],\"not_compared\":[1]}",
    sheet_rows: lines + ["0x0001|Entry 1||not_compared||||||"],
  }
}

// All that can be seen of the server. The names of its devices are sorted.
pub data State {
  entries: List<Text>,
  sheet_rows: List<Text>,
  secrets: List<Text>,
  names: List<Text>,
  baselines: List<Compared>,
}

pub fn Device.state(self) -> State {
  State {
    entries: List.filled_by(rights.size, index => @entry_reply(index)),
    sheet_rows: @sheet_rows(),
    secrets: @rows_of(1).map(row => "{row.value.json}"),
    names: (
      ["Model"]
        + List.filled_by(4, source => "Source {source}")
        + @others.map(other => "{other.name}")
    ).sorted(),
    baselines: @baselines.map(baseline => @compared(baseline)),
  }
}
