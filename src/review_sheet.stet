// The sheets that engineers review before a line restarts. One has a row for each sub-entry, and
// the other has one for each difference from a baseline.
import csv
import ./dictionaries { Comparison }
import ./entries { Listing, SubEntry }
import ./values { Value }

// Returns a sheet that has only its headings. The last column's format is chosen for each value.
pub fn start() -> csv.Writer {
  var sheet = csv.Writer.for_people(',', [:general, :words, :general, :general, :words, :general])
  sheet.write_row(["Index", "Entry", "Rights", "Sub-index", "Sub-entry", "Type", "Value"])
  sheet
}

pub fn add_entry(edit sheet: csv.Writer, entry: Listing) {
  hex_index = index_cell(entry.index)
  for reading in entry.sub_entries {
    (value, format) = value_cell(reading.value)
    cells: List<Text> = [
      hex_index,
      entry.name,
      entry.rights.name,
      "{reading.sub_index}",
      reading.name,
      reading.declared.name,
      value,
    ]
    sheet.write_row_with_nulls(
      cells,
      List.filled(cells.size, false),
      List.filled(cells.size, format),
    )
  }
}

type Cell = (Text, csv.ColumnFormat)

pub fn of_differences(comparison: Comparison) -> csv.Writer {
  var sheet = csv.Writer.for_people(',')
  sheet.write_row([
    "Index", "Entry", "Sub-index", "Change", "Sub-entry before", "Type before", "Value before",
    "Sub-entry now", "Type now", "Value now",
  ])

  for found in comparison.differences {
    place = place_cells(comparison, found.index, "{found.sub_index}", found.change.name)
    add_row(edit sheet, place + side_cells(found.before) + side_cells(found.now))
  }

  for index in comparison.not_compared {
    place = place_cells(comparison, index, "", "not_compared")
    add_row(edit sheet, place + side_cells(none) + side_cells(none))
  }

  sheet
}

// An entry that another program has deleted has no name, since a baseline doesn't keep those.
fn place_cells(comparison: Comparison, index: u16, sub_index: Str, change: Str) -> List<Cell> {
  [
    (index_cell(index), :general),
    (comparison.entry_names.get(index) else "", :words),
    (sub_index, :general),
    (change, :general),
  ]
}

// A side that's missing is blank.
fn side_cells(side: SubEntry?) -> List<Cell> {
  sub_entry = side else return List.filled(3, value_cell(none))
  [(sub_entry.name, :words), (sub_entry.declared.name, :general), value_cell(sub_entry.value)]
}

fn add_row(edit sheet: csv.Writer, cells: [Cell]) {
  sheet.write_row_with_nulls(
    cells.map(cell => cell.0),
    List.filled(cells.size, false),
    cells.map(cell => cell.1),
  )
}

fn index_cell(index: u16) -> Text { "0x{Int(index).hex(4).upper_ascii()}" }

// Excel rounds a longer number when it shows it.
const widest_shown_number = 11

// The format keeps a spreadsheet from showing anything but the value that's stored.
fn value_cell(shown: Value?) -> Cell {
  value = shown else return ("", :general)
  match value {
    :integer(n) => (n.text(), if n.text().size <= widest_shown_number { :general } else { :codes })
    :boolean(is_on) => ("{is_on}", :general)
    :string(text) => (text, :codes)
  }
}
