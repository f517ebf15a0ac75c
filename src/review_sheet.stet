// The sheet that engineers review before a line restarts. It has a row for each sub-entry.
import csv
import ./entries { Listing }
import ./values { Value }

// Returns a sheet that has only its headings. The last column's format is chosen for each value.
pub fn start() -> csv.Writer {
  var sheet = csv.Writer.for_people(',', [:general, :words, :general, :general, :words, :general])
  sheet.write_row(["Index", "Entry", "Rights", "Sub-index", "Sub-entry", "Type", "Value"])
  sheet
}

pub fn add_entry(edit sheet: csv.Writer, entry: Listing) {
  hex_index = "0x{Int(entry.index).hex(4).upper_ascii()}"
  for reading in entry.sub_entries {
    (value, format) = value_cell(reading.value)
    cells: List<Text> = [
      hex_index,
      entry.name,
      entry.rights.name,
      "{reading.sub_index}",
      reading.name,
      reading.declared.name,
      value,
    ]
    sheet.write_row_with_nulls(
      cells,
      List.filled(cells.size, false),
      List.filled(cells.size, format),
    )
  }
}

// Excel rounds a longer number when it shows it.
const widest_shown_number = 11

// The format keeps a spreadsheet from showing anything but the value that's stored.
fn value_cell(shown: Value?) -> (Text, csv.ColumnFormat) {
  value = shown else return ("", :general)
  match value {
    :integer(n) => (n.text(), if n.text().size <= widest_shown_number { :general } else { :codes })
    :boolean(is_on) => ("{is_on}", :general)
    :string(text) => (text, :codes)
  }
}
