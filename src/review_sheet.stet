// The sheets that engineers review before a line restarts. One has a row for each sub-entry, and
// the other has one for each difference from a baseline. Both build their rows with a Row, so they
// mark a cell alike.
import csv
import ./dictionaries { Comparison }
import ./entries { Listing, SubEntry }
import ./values { Value }

// Returns a review sheet that has only its headings.
pub fn start() -> csv.Writer {
  with_headings(["Index", "Entry", "Rights", "Sub-index", "Sub-entry", "Type", "Value"])
}

pub fn add_entry(edit sheet: csv.Writer, entry: Listing) {
  var row = Row {}
  hex_index = index_text(entry.index)
  for reading in entry.sub_entries {
    row.add_plain(hex_index)
    row.add_name(entry.name)
    row.add_plain(entry.rights.name)
    row.add_plain("{reading.sub_index}")
    row.add_name(reading.name)
    row.add_plain(reading.declared.name)
    row.add_value(reading.value)
    row.move_to(edit sheet)
  }
}

pub fn of_differences(comparison: Comparison) -> csv.Writer {
  var row = Row {}
  var sheet = with_headings([
    "Index", "Entry", "Sub-index", "Change", "Sub-entry before", "Type before", "Value before",
    "Sub-entry now", "Type now", "Value now",
  ])

  for found in comparison.differences {
    row.add_place(comparison, found.index, "{found.sub_index}", found.change.name)
    row.add_side(found.before)
    row.add_side(found.now)
    row.move_to(edit sheet)
  }

  for index in comparison.not_compared {
    row.add_place(comparison, index, "", "not_compared")
    row.add_side(none)
    row.add_side(none)
    row.move_to(edit sheet)
  }

  sheet
}

// An entry that another program has deleted has no name, since a baseline doesn't keep those.
fn Row.add_place(edit self, comparison: Comparison, index: u16, sub_index: Str, change: Str) {
  @add_plain(index_text(index))
  @add_name(comparison.entry_names.get(index) else "")
  @add_plain(sub_index)
  @add_plain(change)
}

// A side that's missing is blank.
fn Row.add_side(edit self, side: SubEntry?) {
  sub_entry = side else {
    for _ in 0..3 { @add_plain("") }
    return
  }

  @add_name(sub_entry.name)
  @add_plain(sub_entry.declared.name)
  @add_value(sub_entry.value)
}

fn index_text(index: u16) -> Text { "0x{Int(index).hex(4).upper_ascii()}" }

// ## Marking cells

// A format says when a cell gets a ', so that a spreadsheet won't run or alter it. Each cell has
// its own, and the columns have none, since a value's format depends on the value.
type Row { cells: List<Text> = [], formats: List<csv.ColumnFormat> = [] }

fn with_headings(headings: [Text]) -> csv.Writer {
  var sheet = csv.Writer.for_people(',')
  sheet.write_row(headings)
  sheet
}

fn Row.add(edit self, take cell: Text, format: csv.ColumnFormat) {
  @cells.push(cell)
  @formats.push(format)
}

// This is for the service's own words and numbers.
fn Row.add_plain(edit self, take cell: Text) { @add(cell, :general) }

fn Row.add_name(edit self, take name: Text) { @add(name, :words) }

// Excel rounds a longer number when it shows it.
const widest_shown_number = 11

// A spreadsheet mustn't show anything but the value that's stored. A write-only one is blank.
fn Row.add_value(edit self, shown: Value?) {
  value = shown else return @add_plain("")
  match value {
    :integer(n) => {
      digits = n.text()
      format: csv.ColumnFormat = if digits.size <= widest_shown_number { :general } else { :codes }
      @add(digits, format)
    }
    :boolean(is_on) => @add_plain("{is_on}")
    :string(text) => @add(text, :codes)
  }
}

// Writes the row, and leaves it empty for the next. Only the call for nulls takes a format for each
// cell, and none of these is null.
fn Row.move_to(edit self, edit sheet: csv.Writer) {
  sheet.write_row_with_nulls(@cells, List.filled(@cells.size, false), @formats)
  @cells.clear()
  @formats.clear()
}
